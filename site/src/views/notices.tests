import test_tabs { BrowserTab, css, wait }
import ../picture/camera { Point }
import ../rules/caretakers { neglected, stages_of_the_road, tended, with_belt }
import ../rules/game { Game }
import ../rules/journey { Journey }
import ../rules/plot { Plot }
import ../rules/samples { level_desert, lone_plot, with_lone_clump }
import ../visitor { aim_at, click_plot, color_at, open_page, store_journey }

with test_tabs

fn hint_in(tab: BrowserTab) -> Text { tab.texts(css(".hint p")).join("") }

test "aiming a plug says what it would get, and plants nothing" {
  tab = open_page(level_desert())
  tab.click("Plant Widow's Ladder")
  expect hint_in(tab) == "Choose a plot inside the stakes for Widow's Ladder."
  aim_at(tab, lone_plot)
  expect hint_in(tab) == "This season's wind will leave 134 grains here, and the clump will thrive."
  tab.click("Put it down")
  click_plot(tab, lone_plot)
  expect hint_in(tab).starts_with("A market sleeps")
}

test "aiming too near the market brings a warning beside the outlook, and doesn't stop the job" {
  tab = open_page(with_lone_clump(:ladder))
  map = tab.bounding_box(css("#dunes"))
  aim_at(tab, Plot(17, 4))
  expect tab.count(css(".cautions p")) == 0
  tab.press("2")
  expect tab.has_text(css(".cautions"), "Too near the market")
  expect hint_in(tab).starts_with("This season's wind") and tab.bounding_box(css("#dunes")) == map
  for _ in 0..3 { tab.press("right") }
  expect tab.count(css(".cautions p")) == 0
  tab.press("right")
  expect tab.is_visible("Row 11, plot 18") and tab.has_text(css(".cautions"), "Too near the market")
  tab.press("enter")
  expect tab.texts(css(".inspector h2")) == ["Camel Lace Inherited"]
}

test "the account agrees with a count of the sand" {
  tab = open_page(with_lone_clump(:ladder))
  tab.click("Let the wind blow")
  gained = neglected(with_lone_clump(:ladder), 1).sand.depths.sum() - 800 * 300
  expect gained > 0 and tab.has_text(css(".account"), "so the map kept {gained}.")
}

test "the forecast marks where sand will settle" {
  tab = open_page(with_lone_clump(:ladder))
  lee = camera.center(Plot(11, 10), 300.0)
  for is_on in [true, false] {
    tab.click("Forecast")
    wait(2s)
    color = color_at(tab, "#dunes", lee)
    expect (color.b > color.r) == is_on
  }
}

test "a spreader that the gale will smother is marked, and then mourned" {
  var game = neglected(level_desert(), 3)
  game.work(:plant(:lace), lone_plot)
  tab = open_page(game)
  wait(2s)
  crown = camera.center(lone_plot, F64(game.sand.depth(lone_plot)))
  mark = color_at(tab, "#dunes", Point { x: crown.x + 3.5, y: crown.y + 2.0 })
  expect (mark.r, mark.g, mark.b) == (0xd0, 0x2a, 0x1e)
  expect hint_in(tab).starts_with("1 clump marked in red")
  tab.click("Let the wind blow")
  expect tab.has_text(css(".account"), " 1 clump was smothered.")
}

// The least room that the hint has above or below it, in pixels.
fn room_for_hint(tab: BrowserTab) -> F64 {
  (bar, text) = (tab.bounding_box(css(".hint")), tab.bounding_box(css(".hint p")))
  min(text.y - bar.y, bar.y + bar.height - text.y - text.height)
}

test "in a small laptop's window, the opening hint has room, and the map stays put as it changes" {
  tab = open_page()
  tab.resize(1280, 650)
  map = tab.bounding_box(css("#dunes"))
  expect hint_in(tab).starts_with("A market sleeps") and room_for_hint(tab) >= 6.0
  tab.click("Plant Camel Lace")
  expect hint_in(tab).starts_with("Choose a plot") and tab.bounding_box(css("#dunes")) == map
}

test "at any width, each hint has room, and its bar keeps one height" {
  set_time_limit(3m)
  var heights = Map<Int, F64>()
  tab = open_page()
  for game in [
    Game(1), with_lone_clump(:ladder), neglected(with_belt(1), 2), tended(with_belt(1), 12),
  ] {
    store_journey(tab, Journey(game))
    expect_steady_hint(tab, edit heights)
  }

  for journey in stages_of_the_road() {
    store_journey(tab, journey)
    expect_steady_hint(tab, edit heights)
  }

  for button in ["Satchel", "Plant cutting 1"] { tab.click(button) }
  expect_steady_hint(tab, edit heights)

  // A job's instructions and its preview share the bar with a button.
  store_journey(tab, Journey(with_lone_clump(:ladder)))
  tab.press("c")
  tab.press_in("Row 11, plot 11", "enter")
  for key in ["m", "1", "left"] {
    tab.press(key)
    expect tab.is_visible("Put it down")
    expect_steady_hint(tab, edit heights)
  }
}

// The widths include both sides of each one at which the layout changes.
fn expect_steady_hint(tab: BrowserTab, edit heights: Map<Int, F64>) {
  for width in [320, 368, 369, 390, 600, 992, 993, 1280, 1920] {
    tab.resize(width, 650)
    height = tab.bounding_box(css(".hint")).height
    expect room_for_hint(tab) >= 4.0
    expect heights.get_or_insert(width, height) == height
  }
}
