// What a season has to do to the meadow. Only claims use these, and they're kept apart from
// season.stet so that a slip in one can't be in both.
part of meadow

pub spec fn fresh_sand(plot: Plot, before: Sand, after: Sand) -> Int {
  after.depth(plot) - before.depth(plot)
}

pub spec fn Meadow.survives_at(self, plot: Plot, before: Sand, after: Sand) -> Bool {
  @clumps.get(plot) is some(clump) and clump.survives(fresh_sand(plot, before, after))
}

pub spec fn Meadow.surviving_variety(self, plot: Plot, before: Sand, after: Sand) -> Variety? {
  if @survives_at(plot, before, after) { @clumps.get(plot)?.traits.variety } else { none }
}

// Each clump that survives has climbed and spread by the sand that fell on its own plot.
pub spec fn Meadow.has_grown(
  self,
  earlier: Meadow,
  season: Season,
  before: Sand,
  after: Sand,
) -> Bool {
  every plot, clump in earlier.clumps {
    fresh = fresh_sand(plot, before, after)
    if clump.survives(fresh) {
      @clumps.get(plot) is some(later)
        and clump.grows_into(later, fresh)
        and (later.shoots == clump.shoots_after(fresh)
          or (season == :spring
            and any to: Plot { @has_runner_since_start(earlier, plot, to, before, after) }))
    }
  }
}

// Every other clump is a spring's runner or an autumn's seedling, so the dead are gone.
pub spec fn Meadow.has_no_strangers(
  self,
  earlier: Meadow,
  season: Season,
  before: Sand,
  after: Sand,
) -> Bool {
  every plot, _ in @clumps {
    earlier.survives_at(plot, before, after)
      or (season == :spring
        and any from: Plot { @has_runner_since_start(earlier, from, plot, before, after) })
      or (season == :autumn and any from: Plot {
        @has_seedling_since_start(earlier, from, plot, before, after)
      })
  }
}

pub spec fn Meadow.is_hemmed_in(self, plot: Plot) -> Bool {
  every next: Plot { not plot.touches(next) or not @has_room(next) }
}

// A keen spreader that's still full had nowhere to root a runner.
pub spec fn Meadow.has_sent_all_runners(self) -> Bool {
  every plot, clump in @clumps {
    if clump.shoots == most_shoots and clump.traits.spread >= 6 { @is_hemmed_in(plot) }
  }
}

// The fortunes count each death by its cause, and account for every other change in numbers.
pub spec fn Fortunes.are_true(
  self,
  earlier: Meadow,
  later: Meadow,
  season: Season,
  before: Sand,
  after: Sand,
) -> Bool {
  @smothered == earlier.clumps.count(
    (plot, clump) => clump.is_smothered_by(fresh_sand(plot, before, after))
  )
    and earlier.clumps.size - @starved - @smothered
      == earlier.clumps.count((plot, clump) => clump.survives(fresh_sand(plot, before, after)))
    and later.clumps.size == earlier.clumps.size - @starved - @smothered + @runners + @seedlings
    and (@runners == 0 or season == :spring)
    and (@seedlings == 0 or season == :autumn)
    and @seedlings <= seedlings_a_year
}

// A runner and a seedling are each described twice. `_since_start` compares with the meadow as the
// season began, which is all that a caller knows. `_since_growth` compares with the survivors once
// they've grown, which is all that `send_runners` and `set_seed` are given. `live_through` proves
// the first from the second.

// The clump at `from` grew full this season, and has rooted half of itself at `to`.
pub spec fn Meadow.has_runner_since_start(
  self,
  earlier: Meadow,
  from: Plot,
  to: Plot,
  before: Sand,
  after: Sand,
) -> Bool {
  earlier.clumps.get(from) is some(parent)
    and parent.survives(fresh_sand(from, before, after))
    and parent.shoots_after(fresh_sand(from, before, after)) == most_shoots
    and parent.traits.spread >= 6
    and from.touches(to)
    and not earlier.survives_at(to, before, after)
    and @clumps.get(from)?.shoots == most_shoots / 2
    and @clumps.get(to) is some(piece)
    and piece.origin == :runner
    and piece.traits == parent.traits
    and piece.shoots == most_shoots / 2
    and piece.last_growth is none
}

// The clump at `from` was full once it had grown, and has rooted half of itself at `to`.
spec fn Meadow.has_runner_since_growth(self, grown: Meadow, from: Plot, to: Plot) -> Bool {
  grown.clumps.get(from) is some(parent)
    and parent.is_ready_to_run()
    and from.touches(to)
    and not grown.clumps.has(to)
    and @clumps.get(from) is some(rest)
    and @clumps.get(to) is some(piece)
    and parent.splits_into(rest, piece)
    and piece.origin == :runner
}

// The clump at `from` grew strong enough this season, and its seedling has come up at `to`.
pub spec fn Meadow.has_seedling_since_start(
  self,
  earlier: Meadow,
  from: Plot,
  to: Plot,
  before: Sand,
  after: Sand,
) -> Bool {
  earlier.clumps.get(from) is some(parent)
    and parent.survives(fresh_sand(from, before, after))
    and parent.vigor_after(fresh_sand(from, before, after)) >= vigor_to_seed
    and from.is_within(to, 2)
    and @clumps.get(to) is some(seedling)
    and seedling.is_new(:seedling)
    and seedling.traits.takes_after(parent.traits)
}

// The clump at `from` was strong enough once it had grown, and its seedling has come up at `to`.
spec fn Meadow.has_seedling_since_growth(self, grown: Meadow, from: Plot, to: Plot) -> Bool {
  grown.clumps.get(from) is some(parent)
    and parent.vigor >= vigor_to_seed
    and from.is_within(to, 2)
    and @clumps.get(to) is some(seedling)
    and seedling.is_new(:seedling)
    and seedling.traits.takes_after(parent.traits)
}
