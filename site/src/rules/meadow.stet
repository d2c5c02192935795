// All the living grass, where it may go, and how it slows the wind. The parts in meadow/ have what
// the caretaker and the seasons do to it.
part meadow/jobs, meadow/job_specs, meadow/season, meadow/season_specs

import json { Json }
import random { Rng }
import ./calendar { Season }
import ./clump { Clump, fewest_to_divide, leaf_height, most_shoots }
import ./cutting { Cutting }
import ./market { is_paved }
import ./plot { Plot, plot_count }
import ./refusal { Refusal }
import ./sand { Sand }
import ./traits { Variety }
import ./wind { Percent }

// In autumn, a few of the clumps that have this much vigor set seed.
pub const vigor_to_seed = 85
const seedlings_a_year = 3

// What became of the grass in a season.
pub data Fortunes { starved: Size = 0, smothered: Size = 0, runners: Size = 0, seedlings: Size = 0 }
pub Fortunes is Json

pub type Meadow { pub readonly clumps: Map<Plot, Clump> = Map() }
  claim every plot, _ in @clumps { not is_paved(plot) }
  claim every _, clump in @clumps { clump.vigor > 0 and clump.cover <= leaf_height }

pub Meadow is Json

pub fn Meadow.new() -> Meadow { Meadow {} }

// Why nothing can be planted here, or none if something can.
pub fn Meadow.obstacle(self, plot: Plot) -> Refusal? {
  if is_paved(plot) { :paved } else if @clumps.has(plot) { :taken } else { none }
}

// Both the jobs and the seasons are checked by these three.
pub spec fn Meadow.has_room(self, plot: Plot) -> Bool {
  not is_paved(plot) and not @clumps.has(plot)
}

pub spec fn Meadow.shoots(self) -> Int { @clumps.values().sum(clump => clump.shoots) }

spec fn Meadow.differs_only_at(self, earlier: Meadow, one: Plot, other: Plot) -> Bool {
  every plot: Plot {
    plot == one or plot == other or @clumps.get(plot) == earlier.clumps.get(plot)
  }
}

// How much the grass slows the wind on each plot. Leaves lean over the plots on either side.
pub fn Meadow.drag(self) -> List<Percent> {
  var drag: List<Percent> = List.filled(plot_count, 0)
  for plot, clump in @clumps {
    for south in -1..=1 {
      index = (plot.shifted(0, south) else continue).index()
      drag[index] = max(drag[index], if south == 0 { clump.drag() } else { clump.drag() / 2 })
    }
  }

  drag
}
