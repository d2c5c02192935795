// Beginning a place again, from the road map.
import json
import test_tabs { BrowserTab, css, wait }
import ../rules/caretakers { neglected, on_the_eve, overladen, plant_from, play_belt, tended }
import ../rules/game { Game }
import ../rules/journey { Journey }
import ../rules/place { Place }
import ../rules/plot { Plot }
import ../rules/samples {
  at_gale_gap, celebrated, cutting_with, cuttings_with, journey_of, journey_to, level_desert,
  lone_plot, swept, with_seedling, won_game,
}
import ../visitor {
  click_plot, hold, letter_comes, listed, listed_shoots, open_journey, open_page, open_phone,
  saved_journey, standings, store_journey, travel, whereabouts,
}

with test_tabs

const offer = "Begin this place again"

fn ask(tab: BrowserTab) {
  for button in ["Road map", offer] { tab.click(button) }
}

fn begin_again(tab: BrowserTab, promise: Str, thrown_away: Str = "No cuttings") {
  ask(tab)
  expect tab.has_text(css(".confirm"), " {promise} will come back to the satchel.")
  expect tab.has_text(css(".confirm"), " {thrown_away} will be thrown away.")
  tab.click("Begin again")
  expect tab.count(css("dialog")) == 0
}

fn is_offered(tab: BrowserTab) -> Bool {
  tab.click("Road map")
  is_there = tab.is_visible(offer)
  tab.click("Close")
  is_there
}

fn blow(tab: BrowserTab, seasons: Int) {
  for _ in 0..seasons { tab.press("w") }
}

// Plants the satchel's cutting of this number one plot to the left of the chosen one.
fn plant_cutting(tab: BrowserTab, number: Int) {
  for button in ["Satchel", "Plant cutting {number}"] { tab.click(button) }
  for key in ["left", "enter"] { tab.press(key) }
}

// Plants the nine plugs in a line on the chosen plot's column, and comes back to that plot.
fn plant_plugs(tab: BrowserTab) {
  tab.focus(css("#dunes"))
  for _ in 0..4 { tab.press("up") }
  for i in 0..9 {
    for key in ["{i % 3 + 1}", "enter", "escape", "down"] { tab.press(key) }
  }

  for _ in 0..5 { tab.press("up") }
}

test "after eight seasons, Gale Gap is as it was on arrival, and so is the satchel" {
  set_time_limit(2m)
  tab = open_journey(journey_of([celebrated(on_the_eve())], cuttings_with([11, 12, 13])))
  travel(tab, :gale_gap)
  (arrival, carried) = (saved_journey(tab), listed(tab))
  for _ in 0..3 { plant_cutting(tab, 1) }
  tab.press("left")
  plant_plugs(tab)
  expect saved_journey(tab).game().meadow.clumps.size == 12
  blow(tab, 8)

  begin_again(tab, "3 cuttings")
  expect whereabouts(tab) == "Gale Gap, Spring, year 1, 4 chores left"
  expect tab.texts(css(".plugs")) == ["3 plugs", "3 plugs", "3 plugs"]
  expect tab.is_visible("0 of 9 clear") and not tab.has_text(css(".land"), " blew ")
  expect saved_journey(tab) == arrival and listed(tab) == carried
  expect standings(tab) == "Won in 18 seasons, Open, Shut"
}

test "a cutting that starved at Salt Wells comes back as it was planted, after a reload" {
  set_time_limit(2m)
  won: List<Game> = [won_game(:old_market, 18), won_game(:gale_gap, 14)]
  tab = open_journey(journey_of(won, [cutting_with(20)]))
  travel(tab, :salt_wells)
  plant_cutting(tab, 1)
  while not saved_journey(tab).game().meadow.clumps.is_empty() { blow(tab, 1) }
  expect tab.has_text(css(".account"), "1 clump starved.")

  tab.reload()
  begin_again(tab, "1 cutting")
  expect listed(tab) == "Widow's Ladder|Old Market, row 11, plot 11|9|3|2|85|20"
  expect not letter_comes(tab) and standings(tab) == "Won in 18 seasons, Won in 14 seasons, Open"
}

test "of four cuttings, the one that was thrown away stays gone" {
  tab = open_journey(at_gale_gap([11, 12, 13, 14]))
  for number in [1, 2] { plant_cutting(tab, number) }
  for button in ["Satchel", "Throw away cutting 1", "Close"] { tab.click(button) }
  begin_again(tab, "2 cuttings")
  expect listed_shoots(tab) == "11|13|14"
}

test "cancelling changes nothing, and accepting is one step that a second tab follows" {
  set_time_limit(2m)
  var journey = at_gale_gap([11, 12])
  _ = plant_from(edit journey, 0)
  play_belt(edit journey, 10)
  (first, second) = (open_journey(journey), open_page())
  for tab in [first, second] { tab.click("Plant Camel Lace") }
  ask(first)
  for button in ["Cancel", "Close"] { first.click(button) }
  expect saved_journey(first) == journey and first.is_disabled("Undo")
  expect first.is_visible("Put it down")

  begin_again(first, "1 cutting")
  for tab in [first, second] {
    expect whereabouts(tab).starts_with("Gale Gap, Spring, year 1") and tab.is_visible("2 of 6")
    expect not tab.is_visible("Put it down")
  }

  first.click("Undo")
  expect saved_journey(first) == journey and first.is_disabled("Undo")
  expect whereabouts(second).starts_with("Gale Gap, Autumn, year 3")
}

test "the Old Market's second try turns out as its first did, and counts its own seasons" {
  set_time_limit(2m)
  tab = open_page(Game(190))
  tab.press_in(css("#dunes"), "left")
  plant_plugs(tab)
  blow(tab, 6)
  (first_try, account) = (saved_journey(tab), tab.texts(css(".account")))
  begin_again(tab, "No cuttings")
  plant_plugs(tab)
  blow(tab, 6)
  expect saved_journey(tab) == first_try and tab.texts(css(".account")) == account
  expect standings(tab) == "Open, Shut, Shut"

  store_journey(tab, Journey(tended(saved_journey(tab).game(), 12, column: 20)))
  expect not is_offered(tab)
  expect letter_comes(tab) and tab.has_text(css(".tally"), "It took 18 seasons.")
  tab.click("Keep tending")
  expect not is_offered(tab)
}

test "it's offered only for the place where the player is, and again if the win is undone" {
  tab = open_journey(journey_to(swept(:gale_gap)))
  blow(tab, 1)
  expect not is_offered(tab)
  tab.click("Undo")
  expect is_offered(tab)
  travel(tab, :old_market)
  expect not is_offered(tab)
}

test "cuttings that were already planted in an older save don't come back" {
  var journey = at_gale_gap([11, 12, 13])
  for _ in 0..2 { _ = plant_from(edit journey, 0) }
  older =
    json.fill(`{"games": ?, "here": "gale_gap", "satchel": ?}`, journey.games, journey.satchel)
  tab = open_page()
  tab.store(:local, "game", older)
  tab.reload()
  begin_again(tab, "No cuttings")
  expect listed_shoots(tab) == "13" and saved_journey(tab).game() == Game(1, :gale_gap)

  // One that was still in its satchel was brought, like any other.
  tab.store(:local, "game", older)
  plant_cutting(tab, 1)
  begin_again(tab, "1 cutting")
  expect listed_shoots(tab) == "13"
}

test "an overfull satchel lists all that it holds, and says when another can be taken" {
  tab = open_journey(overladen())
  begin_again(tab, "6 cuttings")
  expect listed_shoots(tab) == "11|12|13|14|15|16|30|30"
  tab.click("Satchel")
  expect tab.texts(css(".satchel h2 small")) == ["8 of 6"]
  expect tab.has_text(css(".satchel"), "You can take another once it holds fewer than 6.")
}

test "six cuttings come back to a satchel that holds two, and no more are taken until it has five" {
  set_time_limit(2m)
  (tab, second) = (open_journey(overladen([30, 30, 30, 30, 30, 30])), open_page())
  begin_again(tab, "6 cuttings")
  expect second.texts(css("#carried")) == ["8 of 6"]
  second.close()
  tab.reload()
  for place in [Place.old_market, Place.gale_gap] { travel(tab, place) }
  expect listed_shoots(tab) == "30|30|30|30|30|30|30|30"

  for carried in [7, 6] {
    plant_cutting(tab, 1)
    tab.click("Take a cutting")
    expect tab.has_text(css(".toast"), "The satchel is full.")
    expect tab.texts(css("#carried")) == ["{carried} of 6"] and tab.is_visible("4 chores left")
  }

  plant_cutting(tab, 1)
  tab.click("Take a cutting")
  expect listed_shoots(tab) == "30|30|30|30|30|15"
}

// Six cuttings are planted at Gale Gap, and a cutting has been taken from each of the first four.
fn with_four_taken() -> Journey {
  var journey = at_gale_gap([30, 29, 28, 27, 26, 25])
  for _ in 0..6 { _ = plant_from(edit journey, 0) }
  for plot in journey.game().meadow.clumps.keys()[..4] { journey.take_cutting(plot) }
  journey
}

test "the six that were brought come back, and the four that were taken from them are thrown away" {
  set_time_limit(2m)
  journey = with_four_taken()
  tab = open_journey(journey)
  ask(tab)
  for button in ["Cancel", "Close"] { tab.click(button) }
  expect saved_journey(tab) == journey and tab.is_disabled("Undo")

  begin_again(tab, "6 cuttings", thrown_away: "4 cuttings that were taken here")
  expect saved_journey(tab).satchel == cuttings_with([30, 29, 28, 27, 26, 25])
  tab.click("Undo")
  expect saved_journey(tab) == journey and listed_shoots(tab) == "15|14|14|13"
}

test "a cutting of a cutting is never kept for the next try, whatever trips are made" {
  set_time_limit(3m)
  tab = open_journey(at_gale_gap([30]))
  for _ in 0..5 {
    plant_cutting(tab, 1)
    tab.click("Take a cutting")
    begin_again(tab, "1 cutting", thrown_away: "1 cutting that was taken here")
    expect saved_journey(tab).satchel == cuttings_with([30])
  }

  plant_cutting(tab, 1)
  tab.click("Take a cutting")
  for place in [Place.old_market, Place.gale_gap] { travel(tab, place) }
  plant_cutting(tab, 1)
  expect saved_journey(tab).game().meadow.clumps.size == 2
  begin_again(tab, "1 cutting")
  expect listed_shoots(tab) == "30"
}

test "cuttings from two places come back in the order that they were planted, above the rest" {
  set_time_limit(2m)
  brought = [cutting_with(20), cutting_with(30, place: :gale_gap), cutting_with(10)]
  tab = open_journey(journey_to(Game(1, :salt_wells), brought))
  for number in [2, 1] { plant_cutting(tab, number) }
  for key in ["right", "t", "left"] { tab.press(key) }
  plant_cutting(tab, 2)
  for key in ["right", "t"] { tab.press(key) }
  expect saved_journey(tab).game().meadow.clumps.values().map(clump => clump.shoots) == [15, 10, 15]

  tab.reload()
  begin_again(tab, "2 cuttings", thrown_away: "1 cutting that was taken here")
  expect saved_journey(tab).satchel == [brought[1], brought[0], brought[2]]
}

test "the Old Market's own cuttings are thrown away too, and Undo brings them back" {
  tab = open_page(with_seedling(level_desert(), 40))
  click_plot(tab, lone_plot)
  for _ in 0..2 { tab.press("t") }
  begin_again(tab, "No cuttings", thrown_away: "2 cuttings that were taken here")
  expect saved_journey(tab).satchel.is_empty() and tab.texts(css("#carried")) == ["0 of 6"]
  tab.click("Undo")
  expect listed_shoots(tab) == "20|10"
}

test "a cutting can't be planted elsewhere until its own place is won" {
  set_time_limit(3m)
  var journey = journey_to(with_seedling(swept(:gale_gap), 30))
  journey.take_cutting(lone_plot)
  tab = open_journey(journey)
  travel(tab, :old_market)
  away = saved_journey(tab)
  for button in ["Satchel", "Plant cutting 1"] { tab.click(button) }
  click_plot(tab, Plot(5, 5), depth: 0)
  expect saved_journey(tab) == away and tab.has_text(css(".toast"), "Gale Gap must be won first")
  tab.click("Undo")
  expect saved_journey(tab) == journey and tab.is_disabled("Undo")

  blow(tab, 1)
  expect letter_comes(tab)
  tab.click("Keep tending")
  travel(tab, each(Place.old_market, Place.salt_wells))
  plant_cutting(tab, 1)
  expect saved_journey(tab).game().meadow.clumps.values() == [journey.satchel[0].clump]
  expect saved_journey(tab).satchel.is_empty()
}

test "an older save's waiting cuttings come back, and those from an earlier try are thrown away" {
  set_time_limit(2m)
  older = json.fill(
    `{"games": ?, "here": "gale_gap", "satchel": ?, "carried_in": 6, "planted": ?}`,
    at_gale_gap([]).games,
    cuttings_with([26, 25]) + with_four_taken().satchel,
    cuttings_with([30, 29, 28, 27]),
  )
  tab = open_page()
  tab.store(:local, "game", older)
  tab.reload()
  expect listed_shoots(tab) == "26|25|15|14|14|13"
  begin_again(tab, "4 cuttings", thrown_away: "4 cuttings that were taken here")
  expect saved_journey(tab).satchel == cuttings_with([30, 29, 28, 27, 26, 25])
}

test "the question is withdrawn if another tab plays on" {
  (first, second) = (open_journey(at_gale_gap([11])), open_page())
  ask(first)
  plant_cutting(second, 1)
  expect first.count(css(".confirm")) == 0
  first.click(offer)
  expect first.has_text(css(".confirm"), "1 cutting will come back")
}

test "the keyboard can begin again and play on, and a held Enter doesn't answer the question" {
  tab = open_page(neglected(Game(1), 2))
  for key in ["r", "shift+tab"] { tab.press(key) }
  expect tab.is_focused(offer)
  hold(tab, "enter", 3)
  expect tab.is_focused("Cancel")
  tab.press("escape")
  expect tab.is_focused(offer) and whereabouts(tab).contains("Autumn, year 1")
  for key in ["enter", "tab", "enter", "w"] { tab.press(key) }
  expect whereabouts(tab).contains("Summer, year 1")
}

test "a finger can begin again" {
  tab = open_phone(Journey(neglected(Game(1), 2)))
  for button in ["Road map", offer, "Begin again"] {
    wait(1s)
    tab.tap(button)
  }

  expect saved_journey(tab) == Journey(Game(1))
}
