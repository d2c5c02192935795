import test_tabs { BrowserTab, css, wait }
import ../rules/journey { Journey }
import ../rules/plot { Plot }
import ../rules/samples {
  cutting_with, cuttings_with, journey_to, level_desert, lone_plot, with_seedling,
}
import ../visitor {
  aim_at, click_plot, gauges, hold, listed, listed_shoots, open_journey, open_phone, saved_journey,
  tap_plot,
}

with test_tabs

// A seedling on level desert, and a satchel whose cuttings have 10 shoots, 11, 12 and so on.
fn sample(shoots: Int, carried: Size = 0) -> Journey {
  satchel = List.filled_by(carried, i => cutting_with(10 + i))
  journey_to(with_seedling(level_desert(), shoots), satchel)
}

// The same journey, once the season's chores have gone on moving the seedling there and back.
fn tired(take journey: Journey) -> Journey {
  for _ in 0..2 {
    journey.work(:move(lone_plot), Plot(0, 0))
    journey.work(:move(Plot(0, 0)), lone_plot)
  }

  journey
}

fn open_on_seedling(journey: Journey) -> BrowserTab {
  tab = open_journey(journey)
  click_plot(tab, lone_plot)
  tab
}

test "a cutting is listed as it was taken, and is planted so after eight seasons, with no chores" {
  set_time_limit(2m)
  tab = open_on_seedling(sample(41))
  tab.click("Take a cutting")
  expect gauges(tab) == "9 3 2 85 21" and tab.is_visible("3 chores left")
  for _ in 0..8 { tab.press("w") }
  expect listed(tab) == "Widow's Ladder|Old Market, row 11, plot 11|9|3|2|85|20"

  for _ in 0..4 {
    for key in ["m", "left", "enter"] { tab.press(key) }
  }

  expect tab.is_visible("0 chores left")
  tab.press("s")
  tab.press_in("Plant cutting 1", "enter")
  for key in ["left", "enter"] { tab.press(key) }
  expect tab.texts(css(".inspector h2")) == ["Widow's Ladder Cutting"]
  expect gauges(tab) == "9 3 2 85 20" and tab.texts(css("#carried")) == ["0 of 6"]
}

test "a clump of 15 shoots gives no cutting, and one of 16 gives a cutting of 8" {
  shoots = each(15, 16)
  tab = open_on_seedling(sample(shoots))
  tab.click("Take a cutting")
  expect tab.is_visible("A clump needs 16 shoots to give a cutting.") == (shoots == 15)
  expect listed_shoots(tab) == if shoots == 15 { "" } else { "8" }
}

test "with a full satchel or no chores, the page says why not, and nothing changes" {
  (journey, excuse) = each(
    (sample(41, carried: 6), "The satchel is full. Plant a cutting, or throw one away."),
    (tired(sample(41)), "That's all you can do this season. Let the wind blow."),
  )
  tab = open_on_seedling(journey)
  tab.click("Take a cutting")
  expect tab.is_visible(excuse) and tab.is_disabled("Undo") and saved_journey(tab) == journey
}

test "a full satchel is named before a missing clump, that before chores, and those before size" {
  set_time_limit(2m)
  (carried, plot, key, excuse) = each(
    (6, Plot(4, 4), "t", "The satchel is full. Plant a cutting, or throw one away."),
    (0, Plot(4, 4), "t", "Choose a clump first."),
    (0, Plot(4, 4), "d", "Choose a clump first."),
    (0, lone_plot, "t", "That's all you can do this season. Let the wind blow."),
    (0, lone_plot, "d", "That's all you can do this season. Let the wind blow."),
  )
  tab = open_journey(tired(sample(15, carried)))
  click_plot(tab, plot)
  tab.press(key)
  expect tab.count(css(".toast")) == 1 and tab.is_visible(excuse)
}

test "taking a cutting puts down the plug in hand, unless it's refused" {
  tab = open_journey(sample(40))
  tab.click("Plant Camel Lace")
  tab.press("t")
  expect tab.is_visible("Choose a clump first.")
  expect tab.is_visible("Put it down") and tab.is_disabled("Undo")
  for key in ["left", "left", "left", "t"] { tab.press(key) }
  expect not tab.is_visible("Put it down") and listed_shoots(tab) == "20"
}

test "a sorted satchel throws away the cutting in the row that's pressed, and stays open" {
  tab = open_journey(journey_to(level_desert(), cuttings_with([20, 10, 30])))
  for button in ["Satchel", "Shoots"] { tab.click(button) }
  shoots = css(".satchel td:nth-child(7)")
  expect tab.texts(shoots) == ["10", "20", "30"]

  // The heading is the first row.
  tab.click(css(`.satchel tr[aria-rowindex="2"] .ghost`))
  expect tab.texts(shoots) == ["20", "30"]
  expect saved_journey(tab).satchel == cuttings_with([20, 30])
}

test "a cutting that's thrown away is gone from the hand too, and Undo brings back the same six" {
  tab = open_journey(sample(41, carried: 6))
  for button in ["Satchel", "Plant cutting 3", "Satchel"] { tab.click(button) }
  tab.double_click("Throw away cutting 3")
  tab.click("Close")
  expect listed_shoots(tab) == "10|11|13|14|15" and not tab.is_visible("Put it down")
  tab.click("Undo")
  expect listed_shoots(tab) == "10|11|12|13|14|15" and tab.is_disabled("Undo")
}

test "a cutting is aimed and refused like a plug, and planting it is one step" {
  journey = sample(41, carried: 3)
  tab = open_journey(journey)
  for button in ["Satchel", "Plant cutting 2"] { tab.click(button) }
  for plot in [Plot(30, 2), lone_plot] { click_plot(tab, plot) }
  expect tab.is_visible("There's paving under there. Plant inside the stakes.")
  expect tab.is_visible("A clump already grows there.") and saved_journey(tab) == journey

  aim_at(tab, Plot(4, 4))
  preview = tab.texts(css(".hint p"))
  click_plot(tab, Plot(4, 4))
  expect tab.texts(css(".outlook")) == preview
  expect gauges(tab) == "9 3 2 85 11" and listed_shoots(tab) == "10|12"
  tab.click("Undo")
  expect saved_journey(tab) == journey and tab.is_disabled("Undo")
}

test "a held T takes one cutting, which is one step" {
  tab = open_on_seedling(sample(60))
  hold(tab, "t", 3)
  expect listed_shoots(tab) == "30"
  tab.click("Undo")
  expect saved_journey(tab) == sample(60) and tab.is_disabled("Undo")
}

test "three cuttings in two seconds leave one notice, which is the latest, and leave other news" {
  var game = level_desert()
  for column in 11..=13 { game = with_seedling(game, 30, Plot(column, 10)) }
  tab = open_journey(Journey(game))
  for key in ["right", "t"] { tab.press_in(css("#dunes"), key) }
  for _ in 0..3 {
    for key in ["left", "t"] { tab.press(key) }
    wait(500ms)
  }

  expect tab.count(css(".toast")) == 2 and tab.is_visible("Choose a clump first.")
  expect tab.is_visible("The satchel now holds 3 cuttings.")
  wait(5s)
  expect tab.count(css(".toast")) == 0
}

test "a held Enter throws away one cutting" {
  tab = open_journey(sample(41, carried: 3))
  tab.press("s")
  tab.focus("Throw away cutting 1")
  hold(tab, "enter", 3)
  expect saved_journey(tab).satchel.size == 2
}

test "a held Enter takes a cutting in hand, and doesn't plant it unaimed" {
  tab = open_journey(sample(41, carried: 1))
  tab.press("s")
  tab.focus("Plant cutting 1")
  hold(tab, "enter", 3)
  expect tab.is_visible("Put it down") and saved_journey(tab).satchel.size == 1
}

test "a double click plants nothing unaimed, though the dunes lie under the button" {
  tab = open_journey(sample(41, carried: 6))
  tab.resize(390, 1800)
  tab.press("s")
  (button, map) = (tab.bounding_box("Plant cutting 2"), tab.bounding_box(css("#dunes")))
  expect map.y + 120.0 < button.y < map.y + map.height - 40.0
  tab.double_click("Plant cutting 2")
  expect tab.is_visible("Put it down") and saved_journey(tab).satchel.size == 6
}

test "two tabs that hold the same cutting plant it once" {
  (first, second) = (open_journey(sample(41, carried: 1)), open_journey(sample(41, carried: 1)))
  for button in ["Satchel", "Plant cutting 1"] {
    first.click(button)
    second.click(button)
  }

  click_plot(first, Plot(4, 4))
  click_plot(second, Plot(4, 14))
  expect saved_journey(second).game().meadow.clumps.keys() == [lone_plot, Plot(4, 4)]
  expect second.texts(css("#carried")) == ["0 of 6"]
}

test "each first tap shows a plot's outlook, and a second on the same plot plants the cutting" {
  journey = sample(41, carried: 1)
  tab = open_phone(journey)
  for button in ["Satchel", "Plant cutting 1"] { tab.tap(button) }
  wait(1s)
  previews = [Plot(12, 10), Plot(14, 4)].map(plot => {
    tap_plot(tab, plot)
    expect tab.has_text(css(".hint"), "This season's wind") and saved_journey(tab) == journey
    tab.texts(css(".hint p"))
  })

  expect previews[0] != previews[1] and tab.is_visible("Tap the same plot again to plant.")
  tap_plot(tab, Plot(14, 4))
  expect saved_journey(tab).game().meadow.clumps.keys() == [lone_plot, Plot(14, 4)]
  expect tab.texts(css(".outlook")) == previews[1] and tab.count(css(".cautions p")) == 0
}
