// What each job has to do to the meadow. Only claims use these, and they're kept apart from
// jobs.stet so that a slip in one can't be in both.
part of meadow

pub spec fn Meadow.can_divide(self, from: Plot) -> Bool {
  @clumps.get(from) is some(parent) and parent.shoots >= fewest_to_divide
}

pub spec fn Meadow.is_planted(self, earlier: Meadow, variety: Variety, to: Plot) -> Bool {
  @clumps.get(to) is some(plug)
    and plug.traits == variety.traits()
    and plug.is_new(:inherited)
    and @differs_only_at(earlier, to, to)
}

pub spec fn Meadow.has_gained(self, earlier: Meadow, clump: Clump, to: Plot) -> Bool {
  @clumps.get(to) == clump and @differs_only_at(earlier, to, to)
}

// The parent stays where it was, and has lost only the shoots that its piece has.
pub spec fn Meadow.is_divided(self, earlier: Meadow, from: Plot, to: Plot) -> Bool {
  earlier.clumps.get(from) is some(parent)
    and @clumps.get(from) is some(rest)
    and @clumps.get(to) is some(piece)
    and parent.splits_into(rest, piece)
    and piece.origin == :division
    and @differs_only_at(earlier, from, to)
}

pub spec fn Meadow.is_moved(self, earlier: Meadow, from: Plot, to: Plot) -> Bool {
  earlier.clumps.get(from) is some(lifted)
    and @clumps.get(to) is some(planted)
    and planted.traits == lifted.traits
    and planted.shoots == lifted.shoots
    and planted.vigor == lifted.vigor
    and planted.origin == lifted.origin
    and planted.cover == 0
    and not @clumps.has(from)
    and @differs_only_at(earlier, from, to)
}

// The parent is left as dividing would leave it.
pub spec fn Meadow.is_cut(self, earlier: Meadow, from: Plot, piece: Clump) -> Bool {
  earlier.clumps.get(from) is some(parent)
    and @clumps.get(from) is some(rest)
    and parent.splits_into(rest, piece)
    and piece.origin == :cutting
    and @differs_only_at(earlier, from, from)
}
