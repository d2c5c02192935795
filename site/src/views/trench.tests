import test_tabs { BrowserTab, css, wait }
import ../picture/camera { Point }
import ../picture/cutaway_labels { label_column }
import ../picture/cutaway_scale { grain_height_in }
import ../rules/caretakers { neglected, played }
import ../rules/game { Game }
import ../rules/samples { cutting_with, journey_to, level_desert, lone_plot, with_lone_clump }
import ../visitor { click_here, color_at, open_journey, open_page }

with test_tabs

// The lone clump's stem is at x = 319.75, and a grain is 0.16 high.
fn color(tab: BrowserTab, x: F64, depth: Int) -> Text {
  wait(1s)
  found = color_at(tab, "#cutaway", Point { x, y: 228.0 - 0.16 * F64(depth) })
  "#{found.r.hex(2)}{found.g.hex(2)}{found.b.hex(2)}"
}

test "each year's band lies at the depth that its sand reached, with the stem through it" {
  first = neglected(with_lone_clump(:ladder), 4)
  second = neglected(first, 4)
  (low, high) = (first.sand.depth(lone_plot), second.sand.depth(lone_plot))
  tab = open_page(second)
  beside = [200, (300 + low) / 2, (low + high) / 2 - 20].map(depth => color(tab, 332.0, depth))
  expect beside == ["#c9a47a", "#f6dfac", "#dfa768"]
  on_stem = [200, 350, high - 40].map(depth => color(tab, 319.75, depth))
  expect on_stem == ["#c9a47a", "#24705f", "#24705f"]

  tab.type("Row to cut along", "1")
  expect tab.is_visible("Cutaway along row 1")
  expect color(tab, 319.75, 400) == color(tab, 319.75, 1300)
}

test "a clump that has gone leaves brown roots" {
  var game = neglected(with_lone_clump(:ladder), 4)
  game.work(:move(lone_plot), Plot(0, 0))
  expect color(open_page(game), 319.75, 350) == "#96714d"
}

test "a click in the cutaway chooses that plot" {
  tab = open_page()
  tab.point_at(css("#cutaway"), tab.bounding_box(css("#cutaway")).width * 0.1, 50.0)
  click_here(tab)
  expect tab.texts(css(".inspector h2 small")) == ["Row 11, plot 4"]
}

fn open_salt_wells(take game: Game) -> BrowserTab {
  game.close_letter()
  open_journey(journey_to(game))
}

fn cut_along(tab: BrowserTab, row: Int) {
  tab.type("Row to cut along", "{row + 1}")
  wait(250ms)
}

fn x_of(column: Int) -> F64 { 24.75 + 29.5 * F64(column) }

fn is_sky(tab: BrowserTab, x: F64, y: F64) -> Bool {
  color_at(tab, "#cutaway", Point { x, y }) == color_at(tab, "#cutaway", Point { x: 4.0, y: 4.0 })
}

// Nothing else in the picture is as dark a brown as a label.
fn shows_label(tab: BrowserTab, section: Section, year: Int) -> Bool {
  column = label_column(section, year) else return false
  core = section.cores[column]
  y = 228.0 - grain_height_in(section) * F64(core.top_of(year) - core.thickness_of(year) / 2)
  for i in 0..60 {
    point = Point { x: x_of(column) + F64(i / 3 - 10), y: y + F64(i % 3 - 1) }
    found = color_at(tab, "#cutaway", point)
    if found.g < found.r < 120 { return true }
  }

  false
}

test "a winning dune at Salt Wells fills half of the cutaway, with labels, and the buildings fit" {
  set_time_limit(3m)
  game = played(:salt_wells, :fine, 16, 17)
  peak = Plot.at(game.sand.depths.find(566) else panic("that's its tallest dune"))
  expect game.market_day is not none and game.sand.depths.max() == 566
  tab = open_salt_wells(game)
  cut_along(tab, peak.row)
  expect [-8.0, -4.0, 4.0, 8.0].any(east => {
    found = color_at(tab, "#cutaway", Point { x: x_of(peak.column) + east, y: 228.0 - 120.0 })
    found.r > max(found.b, 200)
  })

  section = Section(game, peak.row)
  expect section.years().count(year => year > 0 and shows_label(tab, section, year)) >= 3

  for landmark in game.landmarks() {
    cut_along(tab, landmark.middle.row)
    x = x_of(landmark.middle.column)
    expect not is_sky(tab, x, 185.0)
    for i in -12..=12 { expect is_sky(tab, x + 8.0 * F64(i), 2.0) }
  }
}

test "however deep the sand at Salt Wells, the tallest grass on it is all in the cutaway" {
  set_time_limit(2m)
  depth = each(600, 1100, 3000)
  var game = level_desert(:salt_wells, depth)
  game.work(:plant_cutting(cutting_with(60, vigor: 100)), lone_plot)
  tab = open_salt_wells(game)
  cut_along(tab, lone_plot.row)
  expect not is_sky(
    tab,
    x_of(lone_plot.column),
    220.0 - grain_height_in(Section(game, 10)) * F64(depth),
  )
  for east in -20..=20 { expect is_sky(tab, x_of(lone_plot.column) + F64(east), 2.0) }
}
