import test_tabs { BrowserTab, css, wait }
import ../picture/camera { Point }
import ../rules/caretakers { lone_plot, neglected, with_lone_clump }
import ../visitor { color_at, open_page }

with test_tabs

// The lone clump's stem is at x = 319.75, and a grain is 0.16 high.
fn color(tab: BrowserTab, x: F64, depth: Int) -> Text {
  wait(1s)
  found = color_at(tab, "#cutaway", Point { x, y: 228.0 - 0.16 * F64(depth) })
  "#{found.r.hex(2)}{found.g.hex(2)}{found.b.hex(2)}"
}

test "each year's band lies at the depth that its sand reached, with the stem through it" {
  first = neglected(with_lone_clump(:ladder), 4)
  second = neglected(first, 4)
  (low, high) = (first.sand.depth(lone_plot), second.sand.depth(lone_plot))
  tab = open_page(second)
  beside = [200, (300 + low) / 2, (low + high) / 2 - 20].map(depth => color(tab, 332.0, depth))
  expect beside == ["#c9a47a", "#f6dfac", "#dfa768"]
  on_stem = [200, 350, high - 40].map(depth => color(tab, 319.75, depth))
  expect on_stem == ["#c9a47a", "#24705f", "#24705f"]

  tab.type("Row to cut along", "1")
  expect tab.is_visible("Cutaway along row 1")
  expect color(tab, 319.75, 400) == color(tab, 319.75, 1300)
}

test "a clump that has gone leaves brown roots" {
  var game = neglected(with_lone_clump(:ladder), 4)
  game.work(:move(lone_plot), Plot(0, 0))
  expect color(open_page(game), 319.75, 350) == "#96714d"
}

test "a click in the cutaway chooses that plot" {
  tab = open_page()
  tab.point_at(css("#cutaway"), tab.bounding_box(css("#cutaway")).width * 0.1, 50.0)
  tab.pointer_down()
  tab.pointer_up()
  expect tab.texts(css(".inspector h2 small")) == ["Row 11, plot 4"]
}
