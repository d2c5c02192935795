// A smooth, sunlit surface through the plots' depths, with a margin of desert round the map.
import ../rules/place { Place }
import ../rules/plot { Plot, columns, rows }
import ./camera { Point }
import ./color { mix }

const margin = 8
const samples_a_plot = 4
const across = (columns + 2 * margin) * samples_a_plot
const down = (rows + 2 * margin) * samples_a_plot

// Each list has a sample for every point of a fine grid. Light runs from 0 to 1, and a ripple's
// phase counts whole ripples.
pub type Relief { depths: List<F64>, lights: List<F64>, phases: List<F64> }

// The samples along one line from west to east.
pub data Transect { depths: List<F64>, lights: List<F64>, phases: List<F64> }

pub fn Relief.new(plot_depths: [F64], place: Place) -> Relief {
  (wide, tall) = (columns + 2 * margin, rows + 2 * margin)
  coarse = List.filled_by(
    wide * tall,
    i => extended(plot_depths, place, i % wide - margin, i / wide - margin),
  )
  depths = refine_and_turn(refine_and_turn(coarse, wide), tall)
  phases = List.filled_by(depths.size, i => ripples[i] + depths[i] * 0.007)
  Relief { lights: sunlight(depths), depths, phases }
}

// Beyond the edge, the map's sand gives way to dunes that are only scenery.
fn extended(plot_depths: [F64], place: Place, column: Int, row: Int) -> F64 {
  (near_column, near_row) = (column.clamp(0, columns - 1), row.clamp(0, rows - 1))
  beyond = max((column - near_column).abs(), (row - near_row).abs())
  swell = (F64(column) * 0.5 + 1.6 * (F64(row) * 0.4).sin()).sin()
  scenery = F64(place.desert_depth) * (1.0 + 0.25 * swell)
  mix(plot_depths[near_row * columns + near_column], scenery, min(F64(beyond) / 4.0, 1.0))
}

// Adds samples along each line of a grid, and swaps its axes, so that two calls refine it both
// ways.
fn refine_and_turn(grid: [F64], length: Int) -> List<F64> {
  var refined = List<F64>()
  for sample in 0..length * samples_a_plot {
    position = F64(sample) / F64(samples_a_plot)
    for line in 0..grid.size / length {
      refined.push(curve_through(grid[line * length..(line + 1) * length], position))
    }
  }

  refined
}

// A Catmull-Rom spline, which passes through each value at its index.
pub fn curve_through(values: [F64], position: F64) -> F64 {
  last = values.size - 1
  i = position.to_int_clamped(0, last)
  t = position - F64(i)
  (a, b, c, d) =
    (values[max(i - 1, 0)], values[i], values[min(i + 1, last)], values[min(i + 2, last)])
  b + 0.5 * t * (c - a + t * (2.0 * a - 5.0 * b + 4.0 * c - d + t * (3.0 * (b - c) + d - a)))
}

// The sun is low in the west, so dunes throw their shadows toward the market.
fn sunlight(depths: [F64]) -> List<F64> {
  var lights = List.filled(depths.size, 0.7)
  for line in 1..down - 1 {
    var shadow_top = 0.0
    for i in line * across + 1..(line + 1) * across - 1 {
      shadow_top = max(shadow_top - 21.0, depths[i])
      facing =
        (depths[i + 1] - depths[i - 1]) / 52.0 + (depths[i - across] - depths[i + across]) / 150.0
      shade = min((shadow_top - depths[i]) / 50.0, 1.0)
      lights[i] = 0.72 + 0.52 * facing / (1.0 + facing.abs()) - 0.17 * shade
    }
  }

  lights
}

const ripples: List<F64> = List.filled_by(across * down, i => {
  (x, y) = (F64(i % across), F64(i / across))
  x * 0.72 + 0.9 * (y * 0.21 + 1.7 * (x * 0.09).sin()).sin() + 0.3 * (y * 0.63 + x * 0.31).sin()
})

// Where a map coordinate falls among the samples.
pub fn sample_position(coordinate: F64) -> F64 {
  (coordinate - 0.5 + F64(margin)) * F64(samples_a_plot)
}

pub fn Relief.transect(self, y: F64) -> Transect {
  Transect { depths: line_at(@depths, y), lights: line_at(@lights, y), phases: line_at(@phases, y) }
}

fn line_at(grid: [F64], y: F64) -> List<F64> {
  line = sample_position(y).to_int_clamped(0, down - 2)
  part = sample_position(y) - F64(line)
  List.filled_by(across, i => mix(grid[line * across + i], grid[(line + 1) * across + i], part))
}

// Reads one of a transect's lists between its samples.
pub fn between(samples: [F64], position: F64) -> F64 {
  i = position.to_int_clamped(0, across - 2)
  mix(samples[i], samples[i + 1], position - F64(i))
}

pub fn Relief.depth_at(self, x: F64, y: F64) -> F64 {
  line = sample_position(y).to_int_clamped(0, down - 2)
  north = between(@depths[line * across..], sample_position(x))
  south = between(@depths[(line + 1) * across..], sample_position(x))
  max(mix(north, south, sample_position(y) - F64(line)), 0.0)
}

// Where the surface at this place on the map is drawn.
pub fn Relief.point(self, x: F64, y: F64) -> Point { camera.project(x, y, @depth_at(x, y)) }

pub fn Relief.center(self, plot: Plot) -> Point {
  @point(F64(plot.column) + 0.5, F64(plot.row) + 0.5)
}

test "the surface passes through the middle of each plot at its depth" {
  relief = Relief(List.filled_by(columns * rows, i => F64(i * 37 % 500)), :old_market)
  (column, row) = (each(0, 7, 39), each(0, 12, 19))
  expect relief.depth_at(F64(column) + 0.5, F64(row) + 0.5) == F64((row * 40 + column) * 37 % 500)
}
