import random
import test_tabs { BrowserTab, css }
import ../picture/camera
import ../rules/game { Game }
import ../rules/journey { Journey }
import ../rules/plot { Plot }
import ../rules/samples { level_desert, lone_plot, with_lone_clump, with_seedling, won_game }
import ../visitor { aim_at, click_here, is_green, open_page, open_phone, store_journey, tap_plot }

with test_tabs

test "Enter plants on the plot that the pointer is previewing" {
  tab = open_page(with_lone_clump(:ladder))
  tab.click("Plant Camel Lace")
  aim_at(tab, Plot(4, 4))
  for key in ["enter", "escape"] { tab.press(key) }
  expect is_green(tab, Plot(4, 4)) and not is_green(tab, Plot(13, 10))
}

test "the keyboard's preview follows the chosen plot to another row" {
  tab = open_page(with_lone_clump(:ladder))
  tab.press_in(css("#dunes"), "left")
  tab.type("Row to cut along", "3")
  tab.press("2")
  expect is_green(tab, Plot(12, 2)) and not is_green(tab, Plot(12, 10))
}

type Stir = point | leave | arrow | slider | list | wind | undo

fn stir(tab: BrowserTab, how: Stir, row: Int) {
  match how {
    :point => aim_at(tab, Plot(13, row))
    :leave => tab.hover(css("h1"))
    :arrow => tab.press_in(css("#dunes"), if row > 10 { "up" } else { "left" })
    :slider => tab.type("Row to cut along", "{row}")
    :list => tab.press_in(css(".finds li:first-child button"), "enter")
    :wind => tab.press("w")
    :undo => tab.press("ctrl+z")
  }
}

test "whatever came before, a plug fares as its preview said" {
  set_time_limit(3m)
  var game = Game(1), rng = random.new(1), previews = 0
  for row in 9..12 { game.work(:plant(:ladder), Plot(12, row)) }
  tab = open_page()
  for _ in 0..30 {
    store_journey(tab, Journey(game))
    tab.press("c")
    tab.click("Row 11, plot 13")

    var is_pointing = false
    for _ in 0..3 {
      how = Stir.all[rng.below(Stir.all.size)]
      stir(tab, how, rng.between(7, 13))
      is_pointing = how == :point or (is_pointing and how is :wind | :undo)
    }

    tab.press("3")
    preview = tab.texts(css(".hint p"))
    if not preview[0].starts_with("This season's wind") { continue }
    if is_pointing { click_here(tab) } else { tab.press("enter") }
    expect tab.texts(css(".inspector h2")) == ["Red Patience Inherited"]
    expect tab.texts(css(".outlook")) == preview
    previews += 1
  }

  expect previews >= 10
}

fn open_narrow_page(game: Game) -> BrowserTab {
  tab = open_page(game)
  tab.resize(390, 800)
  tab.reload()
  tab
}

fn is_in_view(tab: BrowserTab, plot: Plot) -> Bool {
  (map, frame) = (tab.bounding_box(css("#dunes")), tab.bounding_box(css("#pictures")))
  x = map.x + camera.center(plot, 300.0).x * map.width / camera.width
  frame.x + 8.0 < x < frame.x + frame.width - 8.0
}

test "in a narrow window, the arrow keys scroll the map" {
  tab = open_narrow_page(with_lone_clump(:ladder))
  expect not is_in_view(tab, Plot(0, 10))
  for _ in 0..13 { tab.press_in(css("#dunes"), "left") }
  expect is_in_view(tab, Plot(0, 10))
}

test "a narrow window opens on the ground upwind, and does so again after a journey" {
  tab = open_narrow_page(won_game(:old_market))
  expect is_in_view(tab, Plot(2, 10)) and is_in_view(tab, Plot(16, 10))
  tab.click(css(".finds li:last-child button"))
  expect not is_in_view(tab, Plot(12, 10))
  for button in ["Road map", "Travel to Gale Gap", "Plant Camel Lace"] { tab.click(button) }
  expect is_in_view(tab, Plot(2, 10)) and is_in_view(tab, Plot(16, 10))
}

test "in a narrow window, whichever plot the keyboard chooses comes into view" {
  set_time_limit(3m)
  var game = with_lone_clump(:ladder)
  game.work(:plant(:lace), Plot(0, 19))
  tab = open_narrow_page(game)
  for i, landmark in game.landmarks() {
    tab.press_in(css(".finds li:nth-child({i + 1}) button"), "enter")
    expect is_in_view(tab, landmark.middle)
  }

  tab.press("c")
  tab.press_in("Row 20, plot 1", "enter")
  var plot = Plot(0, 19)
  for (key, east, south) in [("up", 0, -1), ("right", 1, 0), ("down", 0, 1), ("left", -1, 0)] {
    loop {
      expect is_in_view(tab, plot)
      plot = plot.shifted(east, south) else break
      tab.press_in(css("#dunes"), key)
    }
  }
}

test "every job takes two taps, and a tap for an earlier job doesn't count" {
  job = each("Plant Camel Lace", "Divide", "Move")
  tab = open_phone(Journey(with_seedling(level_desert(), 40)))
  tap_plot(tab, lone_plot)
  tab.tap("Plant Red Patience")
  tap_plot(tab, Plot(14, 4))
  tab.tap(job)
  tap_plot(tab, Plot(14, 4))
  expect tab.is_disabled("Undo")
  tap_plot(tab, lone_plot)
  expect tab.is_visible("A clump already grows there.") and tab.count(css(".cautions p")) == 0
  tap_plot(tab, Plot(14, 4))
  expect tab.is_disabled("Undo") and tab.bounding_box(css(".hint")).y >= 0.0
  tap_plot(tab, Plot(14, 4))
  expect not tab.is_disabled("Undo")
}
