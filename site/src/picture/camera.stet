// Where things on the map fall in the picture, which looks north from a height. On the map, x and y
// count plots from the northwest corner.
import ../rules/plot { Plot, all_plots, columns, rows }
import ../rules/sand { Sand }

pub const width = 1200.0
pub const height = 590.0

// These sizes hold at the south edge, and shrink with distance.
pub const plot_width = 29.5
pub const grain_height = 0.115

pub data Point { x: F64, y: F64 }

pub fn scale_at(y: F64) -> F64 { 1.0 / (1.0 + 0.011 * (F64(rows) - y)) }

// Sand is drawn to scale up to this depth, and all the rest is squeezed into the headroom, so that
// no dune grows out of the picture.
const depth_to_scale = 1200.0
const headroom = 500.0

// How far above the floor sand of this depth is drawn, at the south edge.
pub fn rise(depth: F64) -> F64 {
  excess = depth - depth_to_scale
  if excess <= 0.0 { return depth * grain_height }
  (depth_to_scale + headroom * excess / (headroom + excess)) * grain_height
}

pub fn project(x: F64, y: F64, depth: F64) -> Point {
  scale = scale_at(y)
  Point {
    x: width / 2.0 + (x - F64(columns) / 2.0) * plot_width * scale,
    y: height + 10.0 - 2200.0 * (1.0 - scale) - rise(depth) * scale,
  }
}

// The x on the map that's seen at `picture_x`, along the line `y`.
pub fn map_x(picture_x: F64, y: F64) -> F64 {
  (picture_x - width / 2.0) / (plot_width * scale_at(y)) + F64(columns) / 2.0
}

pub fn center(plot: Plot, depth: F64) -> Point {
  project(F64(plot.column) + 0.5, F64(plot.row) + 0.5, depth)
}

// The plot whose surface is nearest to a point of the picture, unless that's well off the map.
pub fn plot_at(point: Point, sand: Sand) -> Plot? {
  nearest = try all_plots.min_by(plot => distance(point, plot, sand))
  if distance(point, nearest, sand) < plot_width { nearest } else { none }
}

// Of these plots, the one whose grass would be drawn over the point.
pub fn leaves_at(point: Point, plots: [Plot], sand: Sand) -> Plot? {
  crown = Point { x: point.x, y: point.y + 7.0 }
  nearest = try plots.min_by(plot => distance(crown, plot, sand))
  if distance(crown, nearest, sand) < 19.0 { nearest } else { none }
}

fn distance(point: Point, plot: Plot, sand: Sand) -> F64 {
  middle = center(plot, F64(sand.depth(plot)))
  (middle.x - point.x).hypot(middle.y - point.y)
}

test "each plot is found where it's drawn, and none is found in the sky" {
  sand = Sand(all_plots.map(plot => 1400 - 130 * (plot.row - 10).abs()))
  plot = Plot(each(0, 20, 39), each(0..rows))
  expect plot_at(center(plot, F64(sand.depth(plot))), sand) == plot
  expect plot_at(Point { x: 600.0, y: 20.0 }, sand) is none
}
