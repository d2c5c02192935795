// All the living grass: where it may go, how it's transplanted, and how it spreads by itself.
import json { Json }
import random { Rng }
import ./calendar { Season }
import ./clump { Clump, fewest_to_divide, leaf_height, most_shoots }
import ./cutting { Cutting }
import ./market { is_paved }
import ./plot { Plot, plot_count }
import ./refusal { Refusal }
import ./sand { Sand }
import ./traits { Variety }
import ./wind { Percent }

// In autumn, a few of the clumps that have this much vigor set seed.
pub const vigor_to_seed = 85
const seedlings_a_year = 3

// What became of the grass in a season.
pub data Fortunes { starved: Size = 0, smothered: Size = 0, runners: Size = 0, seedlings: Size = 0 }
pub Fortunes is Json

pub type Meadow { pub readonly clumps: Map<Plot, Clump> = Map() }
  claim every plot, _ in @clumps { not is_paved(plot) }
  claim every _, clump in @clumps { clump.vigor > 0 and clump.cover <= leaf_height }

pub Meadow is Json

pub fn Meadow.new() -> Meadow { Meadow {} }

// Why nothing can be planted here, or none if something can.
pub fn Meadow.obstacle(self, plot: Plot) -> Refusal? {
  if is_paved(plot) { :paved } else if @clumps.has(plot) { :taken } else { none }
}

pub spec fn Meadow.has_room(self, plot: Plot) -> Bool {
  not is_paved(plot) and not @clumps.has(plot)
}

pub spec fn Meadow.can_divide(self, from: Plot) -> Bool {
  @clumps.get(from) is some(parent) and parent.shoots >= fewest_to_divide
}

pub spec fn Meadow.shoots(self) -> Int { @clumps.values().sum(clump => clump.shoots) }

spec fn Meadow.differs_only_at(self, earlier: Meadow, one: Plot, other: Plot) -> Bool {
  every plot: Plot {
    plot == one or plot == other or @clumps.get(plot) == earlier.clumps.get(plot)
  }
}

pub spec fn Meadow.is_planted(self, earlier: Meadow, variety: Variety, to: Plot) -> Bool {
  @clumps.get(to) is some(plug)
    and plug.traits == variety.traits()
    and plug.is_new(:inherited)
    and @differs_only_at(earlier, to, to)
}

// The parent stays where it was, and has lost only the shoots that its piece has.
pub spec fn Meadow.is_divided(self, earlier: Meadow, from: Plot, to: Plot) -> Bool {
  earlier.clumps.get(from) is some(parent)
    and @clumps.get(from) is some(rest)
    and @clumps.get(to) is some(piece)
    and parent.splits_into(rest, piece)
    and piece.origin == :division
    and @differs_only_at(earlier, from, to)
}

pub spec fn Meadow.is_moved(self, earlier: Meadow, from: Plot, to: Plot) -> Bool {
  earlier.clumps.get(from) is some(lifted)
    and @clumps.get(to) is some(planted)
    and planted.traits == lifted.traits
    and planted.shoots == lifted.shoots
    and planted.vigor == lifted.vigor
    and planted.origin == lifted.origin
    and planted.cover == 0
    and not @clumps.has(from)
    and @differs_only_at(earlier, from, to)
}

// The parent is left as dividing would leave it.
pub spec fn Meadow.is_cut(self, earlier: Meadow, from: Plot, piece: Clump) -> Bool {
  earlier.clumps.get(from) is some(parent)
    and @clumps.get(from) is some(rest)
    and parent.splits_into(rest, piece)
    and piece.origin == :cutting
    and @differs_only_at(earlier, from, from)
}

pub spec fn Meadow.has_gained(self, earlier: Meadow, clump: Clump, to: Plot) -> Bool {
  @clumps.get(to) == clump and @differs_only_at(earlier, to, to)
}

pub fn Meadow.plant(edit self, variety: Variety, to: Plot) {
  proved require @has_room(to)
  claim @is_planted(old self, variety, to)

  @clumps[to] = Clump(variety.traits(), :inherited)
}

pub fn Meadow.plant_cutting(edit self, cutting: Cutting, to: Plot) {
  proved require @has_room(to)
  claim @has_gained(old self, cutting.clump, to)

  @clumps[to] = cutting.clump
}

pub fn Meadow.divide(edit self, from: Plot, to: Plot) {
  proved require @can_divide(from) and @has_room(to)
  claim @is_divided(old self, from, to)

  piece = @clumps[from].split(:division)
  @clumps[to] = piece
}

pub fn Meadow.move(edit self, from: Plot, to: Plot) {
  proved require @clumps.has(from) and @has_room(to)
  claim @is_moved(old self, from, to)

  lifted = @clumps[from].lifted()
  _ = @clumps.swap_remove(from)
  @clumps[to] = lifted
}

pub fn Meadow.cut(edit self, from: Plot) -> Clump {
  proved require @can_divide(from)
  claim @is_cut(old self, from, result)

  @clumps[from].split(:cutting)
}

// How much the grass slows the wind on each plot. Leaves lean over the plots on either side.
pub fn Meadow.drag(self) -> List<Percent> {
  var drag: List<Percent> = List.filled(plot_count, 0)
  for plot, clump in @clumps {
    for south in -1..=1 {
      index = (plot.shifted(0, south) else continue).index()
      drag[index] = max(drag[index], if south == 0 { clump.drag() } else { clump.drag() / 2 })
    }
  }

  drag
}

pub spec fn fresh_sand(plot: Plot, before: Sand, after: Sand) -> Int {
  after.depth(plot) - before.depth(plot)
}

pub spec fn Meadow.survives_at(self, plot: Plot, before: Sand, after: Sand) -> Bool {
  @clumps.get(plot) is some(clump) and clump.survives(fresh_sand(plot, before, after))
}

pub spec fn Meadow.surviving_variety(self, plot: Plot, before: Sand, after: Sand) -> Variety? {
  if @survives_at(plot, before, after) { @clumps.get(plot)?.traits.variety } else { none }
}

// The clump at `from` grew full this season, and has rooted half of itself at `to`.
pub spec fn Meadow.has_rooted(
  self,
  earlier: Meadow,
  from: Plot,
  to: Plot,
  before: Sand,
  after: Sand,
) -> Bool {
  earlier.clumps.get(from) is some(parent)
    and parent.survives(fresh_sand(from, before, after))
    and parent.shoots_after(fresh_sand(from, before, after)) == most_shoots
    and parent.traits.spread >= 6
    and from.touches(to)
    and not earlier.survives_at(to, before, after)
    and @clumps.get(from)?.shoots == most_shoots / 2
    and @clumps.get(to) is some(piece)
    and piece.origin == :runner
    and piece.traits == parent.traits
    and piece.shoots == most_shoots / 2
    and piece.last_growth is none
}

pub spec fn Meadow.has_seeded(
  self,
  earlier: Meadow,
  from: Plot,
  to: Plot,
  before: Sand,
  after: Sand,
) -> Bool {
  earlier.clumps.get(from) is some(parent)
    and parent.survives(fresh_sand(from, before, after))
    and parent.vigor_after(fresh_sand(from, before, after)) >= vigor_to_seed
    and from.is_within(to, 2)
    and @clumps.get(to) is some(seedling)
    and seedling.is_new(:seedling)
    and seedling.traits.takes_after(parent.traits)
}

// Each clump that survives has climbed and spread by the sand that fell on its own plot.
pub spec fn Meadow.has_grown(
  self,
  earlier: Meadow,
  season: Season,
  before: Sand,
  after: Sand,
) -> Bool {
  every plot, clump in earlier.clumps {
    fresh = fresh_sand(plot, before, after)
    if clump.survives(fresh) {
      @clumps.get(plot) is some(later)
        and clump.grows_into(later, fresh)
        and (later.shoots == clump.shoots_after(fresh)
          or (season == :spring and any to: Plot { @has_rooted(earlier, plot, to, before, after) }))
    }
  }
}

// Every other clump is a spring's runner or an autumn's seedling, so the dead are gone.
pub spec fn Meadow.has_no_strangers(
  self,
  earlier: Meadow,
  season: Season,
  before: Sand,
  after: Sand,
) -> Bool {
  every plot, _ in @clumps {
    earlier.survives_at(plot, before, after)
      or (season == :spring and any from: Plot { @has_rooted(earlier, from, plot, before, after) })
      or (season == :autumn and any from: Plot { @has_seeded(earlier, from, plot, before, after) })
  }
}

pub spec fn Meadow.is_hemmed_in(self, plot: Plot) -> Bool {
  every next: Plot { not plot.touches(next) or not @has_room(next) }
}

// A keen spreader that's still full had nowhere to root a runner.
pub spec fn Meadow.has_sent_all_runners(self) -> Bool {
  every plot, clump in @clumps {
    if clump.shoots == most_shoots and clump.traits.spread >= 6 { @is_hemmed_in(plot) }
  }
}

// The fortunes count each death by its cause, and account for every other change in numbers.
pub spec fn Fortunes.are_true(
  self,
  earlier: Meadow,
  later: Meadow,
  season: Season,
  before: Sand,
  after: Sand,
) -> Bool {
  @smothered == earlier.clumps.count(
    (plot, clump) => clump.is_smothered_by(fresh_sand(plot, before, after))
  )
    and earlier.clumps.size - @starved - @smothered
      == earlier.clumps.count((plot, clump) => clump.survives(fresh_sand(plot, before, after)))
    and later.clumps.size == earlier.clumps.size - @starved - @smothered + @runners + @seedlings
    and (@runners == 0 or season == :spring)
    and (@seedlings == 0 or season == :autumn)
    and @seedlings <= seedlings_a_year
}

// Lives through a season that has turned the sand from `before` to `after`.
pub fn Meadow.live_through(
  edit self,
  season: Season,
  before: Sand,
  after: Sand,
  edit rng: Rng,
) -> Fortunes {
  claim @has_grown(old self, season, before, after)
  claim @has_no_strangers(old self, season, before, after)
  claim if season == :spring { @has_sent_all_runners() }
  claim result.are_true(old self, self, season, before, after)

  grow_all(edit @clumps, before, after)
  var fortunes = clear_dead(edit @clumps)

  // The helpers below speak of the survivors, so these steps tie those to the season's start.
  spec survivors = self
  prove every plot: Plot {
    @clumps.has(plot) == (old self).survives_at(plot, before, after)
  }

  prove every plot, later in @clumps {
    old @clumps.get(plot) is some(clump)
      and clump.grows_into(later, fresh_sand(plot, before, after))
      and later.shoots == clump.shoots_after(fresh_sand(plot, before, after))
  }

  if season == :spring {
    fortunes.runners = @send_runners(edit rng)
    prove every from: Plot {
      every to: Plot {
        if @has_run(survivors, from, to) { @has_rooted(old self, from, to, before, after) }
      }
    }
  }

  if season == :autumn {
    fortunes.seedlings = @set_seed(edit rng)
    prove every from: Plot {
      every to: Plot {
        if @has_sown(survivors, from, to) { @has_seeded(old self, from, to, before, after) }
      }
    }
  }

  fortunes
}

fn grow_all(edit clumps: Map<Plot, Clump>, before: Sand, after: Sand) {
  claim every plot: Plot { clumps.has(plot) == old clumps.has(plot) }
  claim every plot, clump in old clumps {
    fresh = fresh_sand(plot, before, after)
    clumps.get(plot) is some(later)
      and clump.grows_into(later, fresh)
      and later.shoots == clump.shoots_after(fresh)
      and later.is_alive() == clump.survives(fresh)
  }

  claim clumps.size == old clumps.size
  claim clumps.count((_, clump) => clump.is_smothered())
    == old clumps.count((plot, clump) => clump.is_smothered_by(fresh_sand(plot, before, after)))
  claim clumps.count((_, clump) => clump.is_alive())
    == old clumps.count((plot, clump) => clump.survives(fresh_sand(plot, before, after)))

  for plot, edit clump in clumps { clump.grow(after.depth(plot) - before.depth(plot)) }
}

fn clear_dead(edit clumps: Map<Plot, Clump>) -> Fortunes {
  claim every plot, clump in old clumps { clumps.has(plot) == clump.is_alive() }
  claim every plot, clump in clumps { old clumps.get(plot) == clump }
  claim clumps.size == old clumps.count((_, clump) => clump.is_alive())
  claim result.smothered == old clumps.count((_, clump) => clump.is_smothered())
  claim result.starved + result.smothered == old clumps.size - clumps.size
  claim result.runners == 0 and result.seedlings == 0

  smothered = clumps.count((_, clump) => clump.is_smothered())
  size_before = clumps.size
  clumps.retain((_, clump) => clump.is_alive())
  Fortunes { starved: size_before - clumps.size - smothered, smothered }
}

spec fn Meadow.has_run(self, earlier: Meadow, from: Plot, to: Plot) -> Bool {
  earlier.clumps.get(from) is some(parent)
    and parent.is_ready_to_run()
    and from.touches(to)
    and not earlier.clumps.has(to)
    and @clumps.get(from) is some(rest)
    and @clumps.get(to) is some(piece)
    and parent.splits_into(rest, piece)
    and piece.origin == :runner
}

fn Meadow.send_runners(edit self, edit rng: Rng) -> Size {
  claim every plot, clump in old @clumps {
    @clumps.get(plot) == clump or any to: Plot { @has_run(old self, plot, to) }
  }

  claim every plot, _ in @clumps {
    old @clumps.has(plot) or any from: Plot { @has_run(old self, from, plot) }
  }

  claim @has_sent_all_runners()
  claim @clumps.size == old @clumps.size + result
  claim @shoots() == old @shoots()

  var rooted = 0
  plots = @clumps.keys()
  for at, from in plots {
    invariant every plot, clump in @clumps {
      not clump.is_ready_to_run() or @is_hemmed_in(plot) or plots[at..].has(plot)
    }

    if @send_runner(from, edit rng) { rooted += 1 }
  }

  rooted
}

spec fn Meadow.has_sown(self, earlier: Meadow, from: Plot, to: Plot) -> Bool {
  earlier.clumps.get(from) is some(parent)
    and parent.vigor >= vigor_to_seed
    and from.is_within(to, 2)
    and @clumps.get(to) is some(seedling)
    and seedling.is_new(:seedling)
    and seedling.traits.takes_after(parent.traits)
}

fn Meadow.set_seed(edit self, edit rng: Rng) -> Size {
  claim every plot, clump in old @clumps { @clumps.get(plot) == clump }
  claim every plot, _ in @clumps {
    old @clumps.has(plot) or any from: Plot { @has_sown(old self, from, plot) }
  }

  claim @clumps.size == old @clumps.size + result and result <= seedlings_a_year

  var sprouted = 0
  strong = @clumps.filter((_, clump) => clump.vigor >= vigor_to_seed).keys()
  for from in rng.sample(strong, seedlings_a_year) {
    if @sow(from, edit rng) { sprouted += 1 }
  }

  sprouted
}

// A runner roots half of its clump in the next plot.
fn Meadow.send_runner(edit self, from: Plot, edit rng: Rng) -> Bool {
  claim if result {
    any to: Plot {
      @has_run(old self, from, to) and @differs_only_at(old self, from, to)
    }
  } else {
    identical(self, old self)
  }

  claim result == (old @clumps.get(from)?.is_ready_to_run() == true and not old @is_hemmed_in(from))
  claim @clumps.size == old @clumps.size + if result { 1 } else { 0 }
  claim @shoots() == old @shoots()

  if @clumps.get(from)?.is_ready_to_run() != true { return false }
  to = rng.choice(@free_plots_near(from, 1)) else return false
  edit parent = @clumps.get(from) else return false
  piece = parent.split(:runner)
  @clumps[to] = piece
  true
}

fn Meadow.sow(edit self, from: Plot, edit rng: Rng) -> Bool {
  proved require @clumps.get(from) is some(parent) and parent.vigor >= vigor_to_seed
  claim every plot, clump in old @clumps { @clumps.get(plot) == clump }
  claim every plot, _ in @clumps { old @clumps.has(plot) or @has_sown(old self, from, plot) }
  claim @clumps.size == old @clumps.size + if result { 1 } else { 0 }

  parent = @clumps.get(from) else return false
  to = rng.choice(@free_plots_near(from, 2)) else return false
  @clumps[to] = Clump(parent.traits.of_seedling(edit rng), :seedling)
  true
}

fn Meadow.free_plots_near(self, center: Plot, reach: Int) -> List<Plot> {
  claim every plot in result { @has_room(plot) and center.is_within(plot, reach) }
  claim every plot: Plot {
    if @has_room(plot) and center.is_within(plot, reach) { result.has(plot) }
  }

  var found = List<Plot>()
  for south in -reach..reach + 1 {
    for east in -reach..reach + 1 {
      invariant every plot: Plot {
        is_passed = plot.row < center.row + south
          or (plot.row == center.row + south and plot.column < center.column + east)
        if @has_room(plot) and center.is_within(plot, reach) and is_passed { found.has(plot) }
      }

      if center.shifted(east, south) is some(plot) and @obstacle(plot) is none { found.push(plot) }
    }
  }

  found
}
