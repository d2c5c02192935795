import test_tabs { css, wait }
import ../picture/camera { Point }
import ../rules/caretakers { on_the_eve, tended, with_belt }
import ../rules/game { Game }
import ../rules/journey { Journey }
import ../rules/plot { Plot }
import ../rules/sample_saves { save_of }
import ../rules/samples { celebrated, cutting_with, journey_of, journey_to, swept, won_game }
import ../visitor {
  color_at, letter_comes, open_journey, open_page, saved_journey, standings, travel, whereabouts,
}

with test_tabs

test "the road opens as the letter is closed, and shuts if the win is undone" {
  set_time_limit(2m)
  tab = open_page(on_the_eve())
  expect standings(tab) == "Open, Shut, Shut"
  tab.click("Let the wind blow")
  expect standings(tab) == "Won in 18 seasons, Shut, Shut" and letter_comes(tab)
  tab.click("Keep tending")
  expect standings(tab) == "Won in 18 seasons, Open, Shut"

  travel(tab, :gale_gap)
  first_visit = saved_journey(tab)
  expect whereabouts(tab) == "Gale Gap, Spring, year 1, 4 chores left"
  expect tab.texts(css(".plugs")) == ["3 plugs", "3 plugs", "3 plugs"]
  expect first_visit.game().meadow.clumps.is_empty() and tab.is_visible("Toll Arch")
  tab.click("Undo")
  expect whereabouts(tab).starts_with("Old Market") and not letter_comes(tab)
  travel(tab, :gale_gap)
  expect saved_journey(tab) == first_visit
  for _ in 0..2 { tab.click("Undo") }
  expect standings(tab) == "Open, Shut, Shut"
}

test "a place is found as it was left, even after a reload" {
  set_time_limit(2m)
  var home = celebrated(on_the_eve())
  for row, plot in home.meadow.clumps.keys()[..3] { home.work(:move(plot), Plot(2, row)) }
  tab = open_page(home)
  as_left = tab.texts(css(".account, aside"))
  travel(tab, :gale_gap)
  for _ in 0..6 { tab.click("Let the wind blow") }
  tab.reload()
  travel(tab, :old_market)
  expect whereabouts(tab) == "Old Market, Autumn, year 5, 1 chore left"
    and tab.texts(css(".account, aside")) == as_left
  expect saved_journey(tab).game() == home
    and saved_journey(tab).game().forecast() == home.forecast()
  travel(tab, :gale_gap)
  expect whereabouts(tab) == "Gale Gap, Autumn, year 2, 4 chores left"
}

test "each place has its own letter, and the last lists every win" {
  set_time_limit(2m)
  tab = open_journey(journey_of([celebrated(on_the_eve()), swept(:gale_gap, 14)]))
  tab.click("Let the wind blow")
  wait(1s)
  tab.reload()
  expect letter_comes(tab) and tab.has_text(css(".tally"), "It took 14 seasons.")
  expect tab.has_text(css(".letter"), "at Gale Gap") and tab.count(css(".wins")) == 0
  tab.click("Keep tending")
  travel(tab, :old_market)
  expect not letter_comes(tab) and standings(tab) == "Won in 18 seasons, Won in 14 seasons, Open"

  last = open_journey(journey_of(saved_journey(tab).games + [swept(:salt_wells, 30)]))
  tab.close()
  for _ in 0..2 { last.click("Let the wind blow") }
  expect letter_comes(last) and last.has_text(css(".letter"), "at Salt Wells")
  expect last.texts(css(".wins li"))
    == ["Old Market: 18 seasons", "Gale Gap: 14 seasons", "Salt Wells: 30 seasons"]
}

test "a letter stays closed when Undo goes back down the road to a step that owed it" {
  tab = open_page(swept(:old_market))
  for _ in 0..2 { tab.click("Let the wind blow") }
  expect letter_comes(tab)
  tab.click("Keep tending")
  travel(tab, :gale_gap)
  for _ in 0..2 { tab.click("Undo") }
  expect not letter_comes(tab) and standings(tab) == "Won in 1 season, Open, Shut"
}

test "travel is refused while a letter is on its way" {
  tab = open_journey(journey_to(swept(:gale_gap)))
  tab.click("Let the wind blow")
  travel(tab, :old_market)
  expect tab.is_visible("A letter is on its way. Read it before you go.")
  expect saved_journey(tab).here == :gale_gap and letter_comes(tab)
}

test "a trip that's refused leaves the road map open, and the plug in hand" {
  tab = open_journey(journey_to(swept(:gale_gap)))
  for button in ["Let the wind blow", "Plant Camel Lace"] { tab.click(button) }
  travel(tab, :old_market)
  expect tab.is_visible("A letter is on its way. Read it before you go.")
  expect tab.count(css("dialog.road")) == 1 and tab.texts(css(".hint button")) == ["Put it down"]
}

test "an older save has its road open, and starting over takes the whole journey until it's undone" {
  set_time_limit(2m)
  home = celebrated(on_the_eve())
  tab = open_page()
  tab.store(:local, "game", save_of(home, :roadless))
  tab.reload()
  expect whereabouts(tab) == "Old Market, Autumn, year 5, 4 chores left"
  expect tab.is_visible("0 of 6") and standings(tab) == "Won in 18 seasons, Open, Shut"

  tab.click("Clumps")
  tab.click(tab.texts(css(".roster .link"))[0])
  tab.click("Take a cutting")
  travel(tab, :gale_gap)
  tab.click("Start over")
  expect tab.has_text(css("dialog"), "The whole journey begins again.")
  tab.click("Bury it")
  expect whereabouts(tab) == "Old Market, Spring, year 1, 4 chores left"
  expect tab.is_visible("0 of 6") and standings(tab) == "Open, Shut, Shut"
  tab.click("Undo")
  expect whereabouts(tab).starts_with("Gale Gap") and tab.is_visible("1 of 6")
}

test "travelling puts down the job in hand, and a second tab follows" {
  (first, second) = (open_journey(Journey(won_game(:old_market))), open_page())
  first.click("Plant Camel Lace")
  second.click("Plant Camel Lace")
  expect first.is_visible("Put it down")
  travel(first, :gale_gap)
  expect not first.is_visible("Put it down") and not second.is_visible("Put it down")
  expect whereabouts(second).starts_with("Gale Gap")
}

test "the road map says what each place asks of a grass" {
  tab = open_page()
  tab.click("Road map")
  expect tab.has_text(css(".stop-old_market"), "You are here")
  expect tab.has_text(css(".stop-gale_gap"), "calls for climb")
  expect tab.has_text(css(".stop-salt_wells"), "calls for thrift")
}

test "the sand is gold at the Old Market, red at Gale Gap and white at Salt Wells" {
  place = each(Place.all)
  tab = open_journey(journey_to(Game(1, place)))
  wait(2s)
  sand = color_at(tab, "#dunes", Point { x: 300.0, y: 450.0 })
  expect (Int(sand.r) - Int(sand.g) > 50) == (place == :gale_gap)
  expect (Int(sand.r) - Int(sand.b) < 20) == (place == :salt_wells)
}

test "random clicks on the road break nothing" {
  set_time_limit(3m)
  satchel = List.filled(5, cutting_with(20))
  games: List<Game> = [celebrated(on_the_eve()), tended(with_belt(1, :gale_gap), 5)]
  open_journey(journey_of(games, satchel)).run_random_steps(60)
}
