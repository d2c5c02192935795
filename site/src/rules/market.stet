// The old marketplace, and the desert that has buried it.
import json { Json }
import random { Rng }
import ./plot { Plot, all_plots }
import ./sand { Grains, Sand }
import ./wind { desert_depth }

// The paving runs from this column to the east edge, and no grass can root in it.
pub const first_paved_column = 22

// A landmark is clear when no plot of it has more sand than this.
pub const ankle_depth = 60

pub table Landmark | title: Str         | middle: Plot {
  gate             | "West Gate"        | Plot(26, 10)
  spices           | "Spice Stall"      | Plot(28, 6)
  cloth            | "Dyer's Stall"     | Plot(28, 14)
  swallow_fountain | "Swallow Fountain" | Plot(30, 10)
  lamps            | "Lamp Stall"       | Plot(32, 5)
  pots             | "Potter's Stall"   | Plot(32, 15)
  great_fountain   | "Great Fountain"   | Plot(34, 10)
  fruit            | "Fruit Stall"      | Plot(36, 6)
  tea              | "Tea Stall"        | Plot(36, 14)
}

pub Landmark is Json

pub fn is_paved(plot: Plot) -> Bool { plot.column >= first_paved_column }

// A landmark is three plots wide.
pub fn Landmark.plots(self) -> List<Plot> {
  [-1, 0, 1].filter_map(east => @middle.shifted(east, 0))
}

// How many grains have still to blow off its deepest plot.
pub fn Landmark.sand_to_go(self, sand: Sand) -> Grains {
  claim (result == 0) == every plot in @plots() { sand.depth(plot) <= ankle_depth }

  var most = 0
  for plot in @plots() { most = max(most, sand.depth(plot) - ankle_depth) }
  most
}

pub spec fn Landmark.is_uncovered(self, sand: Sand) -> Bool {
  every column in @middle.column - 1..=@middle.column + 1 {
    sand.depth(Plot(column, @middle.row)) <= ankle_depth
  }
}

pub fn Landmark.is_clear(self, sand: Sand) -> Bool {
  claim result == @is_uncovered(sand)

  @sand_to_go(sand) == 0
}

// Low, wandering ridges, which thin out by the gate so that it's the first thing to be found.
pub fn buried(edit rng: Rng) -> Sand {
  (ridge_phase, bend_phase) = (rng.float() * 7.0, rng.float() * 7.0)
  Sand(all_plots.map(plot => {
    (x, y) = (F64(plot.column), F64(plot.row))
    ridge = (x * 0.62 + 1.3 * (y * 0.33 + bend_phase).sin() + ridge_phase).sin()
    hollow = bump((x - 27.0) / 5.0, (y - 10.0) / 8.0)
    height = (F64(desert_depth) + 60.0 * ridge) * (1.0 - hollow) + 165.0 * hollow
    height.to_int_clamped(0, 2 * desert_depth)
  }))
}

fn bump(x: F64, y: F64) -> F64 { (-x * x - y * y).exp() }

test "everything starts well buried, on the paving" (seed: u8) {
  var rng = random.new(seed)
  sand = buried(edit rng)
  for landmark in Landmark.all {
    expect landmark.sand_to_go(sand) > 100
    expect landmark.plots().count(is_paved) == 3
  }
}

test "one deep plot keeps a landmark buried" {
  depths: List<Grains> = all_plots.map(plot => if plot == Plot(27, 10) { 61 } else { 60 })
  sand = Sand(depths)
  expect Landmark.all.filter(landmark => not landmark.is_clear(sand)) == [:gate]
}
