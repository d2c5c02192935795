// What a season does to the grass. Each clump grows, the dead are cleared, and then the survivors
// send runners in spring or set seed in autumn.
part of meadow

// Lives through a season that has turned the sand from `before` to `after`.
pub fn Meadow.live_through(
  edit self,
  season: Season,
  before: Sand,
  after: Sand,
  edit rng: Rng,
) -> Fortunes {
  claim @has_grown(old self, season, before, after)
  claim @has_no_strangers(old self, season, before, after)
  claim if season == :spring { @has_sent_all_runners() }
  claim result.are_true(old self, self, season, before, after)

  grow_all(edit @clumps, before, after)
  var fortunes = clear_dead(edit @clumps)

  // Runners and seedlings come from the grown survivors, and these steps tie those to the start.
  spec grown = self
  prove every plot: Plot {
    @clumps.has(plot) == (old self).survives_at(plot, before, after)
  }

  prove every plot, later in @clumps {
    old @clumps.get(plot) is some(clump)
      and clump.grows_into(later, fresh_sand(plot, before, after))
      and later.shoots == clump.shoots_after(fresh_sand(plot, before, after))
  }

  if season == :spring {
    fortunes.runners = @send_runners(edit rng)
    prove every from: Plot {
      every to: Plot {
        if @has_runner_since_growth(grown, from, to) {
          @has_runner_since_start(old self, from, to, before, after)
        }
      }
    }
  }

  if season == :autumn {
    fortunes.seedlings = @set_seed(edit rng)
    prove every from: Plot {
      every to: Plot {
        if @has_seedling_since_growth(grown, from, to) {
          @has_seedling_since_start(old self, from, to, before, after)
        }
      }
    }
  }

  fortunes
}

fn grow_all(edit clumps: Map<Plot, Clump>, before: Sand, after: Sand) {
  claim every plot: Plot { clumps.has(plot) == old clumps.has(plot) }
  claim every plot, clump in old clumps {
    fresh = fresh_sand(plot, before, after)
    clumps.get(plot) is some(later)
      and clump.grows_into(later, fresh)
      and later.shoots == clump.shoots_after(fresh)
      and later.is_alive() == clump.survives(fresh)
  }

  claim clumps.size == old clumps.size
  claim clumps.count((_, clump) => clump.is_smothered())
    == old clumps.count((plot, clump) => clump.is_smothered_by(fresh_sand(plot, before, after)))
  claim clumps.count((_, clump) => clump.is_alive())
    == old clumps.count((plot, clump) => clump.survives(fresh_sand(plot, before, after)))

  for plot, edit clump in clumps { clump.grow(after.depth(plot) - before.depth(plot)) }
}

fn clear_dead(edit clumps: Map<Plot, Clump>) -> Fortunes {
  claim every plot, clump in old clumps { clumps.has(plot) == clump.is_alive() }
  claim every plot, clump in clumps { old clumps.get(plot) == clump }
  claim clumps.size == old clumps.count((_, clump) => clump.is_alive())
  claim result.smothered == old clumps.count((_, clump) => clump.is_smothered())
  claim result.starved + result.smothered == old clumps.size - clumps.size
  claim result.runners == 0 and result.seedlings == 0

  smothered = clumps.count((_, clump) => clump.is_smothered())
  size_before = clumps.size
  clumps.retain((_, clump) => clump.is_alive())
  Fortunes { starved: size_before - clumps.size - smothered, smothered }
}

fn Meadow.send_runners(edit self, edit rng: Rng) -> Size {
  claim every plot, clump in old @clumps {
    @clumps.get(plot) == clump or any to: Plot { @has_runner_since_growth(old self, plot, to) }
  }

  claim every plot, _ in @clumps {
    old @clumps.has(plot) or any from: Plot { @has_runner_since_growth(old self, from, plot) }
  }

  claim @has_sent_all_runners()
  claim @clumps.size == old @clumps.size + result
  claim @shoots() == old @shoots()

  var rooted = 0
  plots = @clumps.keys()
  for at, from in plots {
    invariant every plot, clump in @clumps {
      not clump.is_ready_to_run() or @is_hemmed_in(plot) or plots[at..].has(plot)
    }

    if @send_runner(from, edit rng) { rooted += 1 }
  }

  rooted
}

// A runner roots half of its clump in the next plot.
fn Meadow.send_runner(edit self, from: Plot, edit rng: Rng) -> Bool {
  claim if result {
    any to: Plot {
      @has_runner_since_growth(old self, from, to) and @differs_only_at(old self, from, to)
    }
  } else {
    identical(self, old self)
  }

  claim result == (old @clumps.get(from)?.is_ready_to_run() == true and not old @is_hemmed_in(from))
  claim @clumps.size == old @clumps.size + if result { 1 } else { 0 }
  claim @shoots() == old @shoots()

  if @clumps.get(from)?.is_ready_to_run() != true { return false }
  to = rng.choice(@free_plots_near(from, 1)) else return false
  edit parent = @clumps.get(from) else return false
  piece = parent.split(:runner)
  @clumps[to] = piece
  true
}

fn Meadow.set_seed(edit self, edit rng: Rng) -> Size {
  claim every plot, clump in old @clumps { @clumps.get(plot) == clump }
  claim every plot, _ in @clumps {
    old @clumps.has(plot) or any from: Plot { @has_seedling_since_growth(old self, from, plot) }
  }

  claim @clumps.size == old @clumps.size + result and result <= seedlings_a_year

  var sprouted = 0
  strong = @clumps.filter((_, clump) => clump.vigor >= vigor_to_seed).keys()
  for from in rng.sample(strong, seedlings_a_year) {
    if @sow(from, edit rng) { sprouted += 1 }
  }

  sprouted
}

fn Meadow.sow(edit self, from: Plot, edit rng: Rng) -> Bool {
  proved require @clumps.get(from) is some(parent) and parent.vigor >= vigor_to_seed
  claim every plot, clump in old @clumps { @clumps.get(plot) == clump }
  claim every plot, _ in @clumps {
    old @clumps.has(plot) or @has_seedling_since_growth(old self, from, plot)
  }

  claim @clumps.size == old @clumps.size + if result { 1 } else { 0 }

  parent = @clumps.get(from) else return false
  to = rng.choice(@free_plots_near(from, 2)) else return false
  @clumps[to] = Clump(parent.traits.of_seedling(edit rng), :seedling)
  true
}

fn Meadow.free_plots_near(self, center: Plot, reach: Int) -> List<Plot> {
  claim every plot in result { @has_room(plot) and center.is_within(plot, reach) }
  claim every plot: Plot {
    if @has_room(plot) and center.is_within(plot, reach) { result.has(plot) }
  }

  var found = List<Plot>()
  for south in -reach..reach + 1 {
    for east in -reach..reach + 1 {
      invariant every plot: Plot {
        is_passed = plot.row < center.row + south
          or (plot.row == center.row + south and plot.column < center.column + east)
        if @has_room(plot) and center.is_within(plot, reach) and is_passed { found.has(plot) }
      }

      if center.shifted(east, south) is some(plot) and @obstacle(plot) is none { found.push(plot) }
    }
  }

  found
}
