// Draws a section: a band of sand for each year, and the roots that have climbed through them.
import browser
import ../rules/market { first_paved_column }
import ../rules/place { Place }
import ../rules/plot { columns }
import ./buildings { draw_building }
import ./camera { Point, plot_width, width }
import ./color { hex }
import ./cutaway_labels { label_column }
import ./cutaway_scale { grain_height_in }
import ./drawing { Pen, fill, placed, stroke, trace_line }
import ./ground { speckle }
import ./relief { curve_through }
import ./section { Core, Section }
import ./tuft { leaf_color }

pub const height = 240.0
const floor_y = 228.0
const west_edge = 10.0

table old_sand(place: Place) -> Str {
  :old_market => "#c9a47a"
  :gale_gap   => "#bd7c58"
  :salt_wells => "#c2bac4"
}

const bands = ["#f6dfac", "#dfa768", "#fbeccb", "#d4916a", "#eec57f", "#e3cdb0"]

fn band_color(place: Place, year: Int) -> Str {
  if year == 0 { old_sand(place) } else { bands[(year - 1) % bands.size] }
}

pub fn column_at(x: F64) -> Int {
  ((x - west_edge) / plot_width).to_int_clamped(0, columns - 1)
}

fn x_of(column: F64) -> F64 { west_edge + (column + 0.5) * plot_width }

type Cutaway { pen: Pen, grain_height: F64 }

fn Cutaway.point(self, column: Int, depth: Int) -> Point {
  Point { x: x_of(F64(column)), y: floor_y - F64(depth) * @grain_height }
}

pub fn draw_cutaway(pen: Pen, section: Section, chosen_column: Int) {
  cutaway = Cutaway { pen, grain_height: grain_height_in(section) }

  pen.fill_style = section.daylight.haze.toward(hex(0xc4e2ee), 0.75).css()
  pen.fill_rect(0, 0, width, height)
  years = section.years()
  for year in years.reversed() { cutaway.draw_band(section, year) }
  cutaway.draw_buildings(section)
  draw_floor(pen)
  for column, core in section.cores { cutaway.draw_grass(core, column) }
  for year in years { cutaway.label(section, year) }

  pen.fill_style = "#fffaf0"
  pen.fill(Path2D("M{x_of(F64(chosen_column))} {floor_y + 1.0} l7 10 h-14 z"))
}

fn Cutaway.draw_band(self, section: Section, year: Int) {
  tops = section.cores.map(core => F64(core.top_of(year)))
  trace_line(@pen, List.filled_by(4 * columns + 5, i => {
    column = F64(i) / 4.0 - 1.0
    depth = curve_through(tops, column.clamp(0.0, F64(columns - 1)))
    Point { x: x_of(column), y: floor_y - depth * @grain_height }
  }))

  @pen.line_to(width, height)
  @pen.line_to(0, height)
  stroke(@pen, "#7a4a2a70", 1.4)
  fill(@pen, band_color(section.place, year))
}

fn Cutaway.draw_buildings(self, section: Section) {
  scale = @grain_height / camera.grain_height * 0.8
  for building in section.buildings {
    foot = @point(building.landmark.middle.column, 0)
    life = if building.is_clear { 1.0 } else { 0.0 }
    placed(@pen, foot, scale, () => draw_building(@pen, building.landmark, life))
  }
}

fn draw_floor(pen: Pen) {
  pen.fill_style = "#5d4636"
  pen.fill_rect(0, floor_y, width, height)
  pen.fill_style = "#9d968c"
  for column in first_paved_column..=columns {
    pen.fill_rect(x_of(F64(column) - 0.5), floor_y, plot_width - 1.5, 5)
  }
}

fn Cutaway.draw_grass(self, core: Core, column: Int) {
  var depth = 0
  for i, layer in core.strata.layers {
    if layer.roots is some(variety) {
      color = if core.has_living_roots(i) { leaf_color(variety) } else { hex(0x96714d) }
      (foot, top) = (@point(column, depth), @point(column, depth + layer.grains))
      draw_stem(@pen, foot, top, 4.0 + 1.5 * F64(variety.spread), color.css())
    }

    depth += layer.grains
  }

  if core.tuft is some(tuft) {
    placed(@pen, @point(column, depth), 0.8, () => tuft.draw(@pen, F64(column), 0.15))
  }
}

// A year's stem ends in a knot where its crown was, and has rootlets all the way up.
fn draw_stem(pen: Pen, foot: Point, top: Point, reach: F64, color: Str) {
  pen.begin_path()
  for joint in 0..=((foot.y - top.y) / 7.0).to_int_clamped(0, 40) {
    y = top.y + 7.0 * F64(joint)
    for side in [-1.0, 1.0] {
      length = side * reach * (1.0 + 0.9 * speckle(top.x + side, y))
      pen.move_to(top.x, y)
      pen.quadratic_curve_to(top.x + length * 0.7, y, top.x + length, y + 6.0)
    }
  }

  stroke(pen, color, 0.7)
  trace_line(pen, [foot, top])
  stroke(pen, color, 2.4)
  trace_line(pen, [Point { x: top.x - 1.5, y: top.y }, Point { x: top.x + 1.5, y: top.y }])
  stroke(pen, color, 3.2)
}

fn Cutaway.label(self, section: Section, year: Int) {
  column = label_column(section, year) else return
  core = section.cores[column]
  middle = @point(column, core.top_of(year) - core.thickness_of(year) / 2)
  @pen.font = "italic 13px Georgia, serif"
  @pen.text_align = :center
  @pen.text_baseline = :middle
  name = if year == 0 { "old sand" } else { "yr {year}" }
  if core.has_roots_in(year) {
    @pen.stroke_style = band_color(section.place, year)
    @pen.line_width = 6
    @pen.stroke_text(name, middle.x, middle.y)
  }

  @pen.fill_style = "#4a2f20"
  @pen.fill_text(name, middle.x, middle.y)
}
