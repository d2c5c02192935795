import test_tabs { BrowserTab, css, wait }
import ../rules/caretakers { neglected, tended, with_belt }
import ../rules/game { Game }
import ../visitor { open_page }

with test_tabs

// A game that will be won by letting the wind blow once more.
fn on_the_eve() -> Game {
  var game = with_belt(2)
  while neglected(game, 1).market_day is none { game = tended(game, 1) }
  game
}

fn letter_comes(tab: BrowserTab) -> Bool {
  wait(4s)
  tab.is_visible("Keep tending")
}

test "market day comes once, when the dust has settled" {
  eve = on_the_eve()
  won = neglected(eve, 1)
  tab = open_page(eve)
  tab.click("Let the wind blow")
  expect not tab.is_visible("Keep tending")
  wait(4s)
  expect tab.has_text(
    css(".tally"),
    "It took {eve.date.seasons_past + 1} seasons. You have {won.meadow.clumps.size} clumps",
  )
  tab.click("Keep tending")
  tab.click("Let the wind blow")
  wait(4s)
  expect not tab.is_visible("Keep tending")
}

test "a win that's undone at once isn't celebrated, and one that's hurried past still is" {
  eve = on_the_eve()
  tab = open_page(eve)
  tab.click("Let the wind blow")
  tab.click("Undo")
  wait(4s)
  expect not tab.is_visible("Keep tending")
  for _ in 0..2 { tab.click("Let the wind blow") }
  wait(4s)
  expect tab.has_text(css(".tally"), "It took {eve.date.seasons_past + 1} seasons.")
}

test "the letter outlasts a reload, until it has been closed" {
  set_time_limit(2m)
  tab = open_page(on_the_eve())
  tab.click("Let the wind blow")
  wait(1s)
  tab.reload()
  expect letter_comes(tab)
  tab.reload()
  expect letter_comes(tab)
  tab.click("Keep tending")
  tab.reload()
  expect not letter_comes(tab)
}

test "a letter that comes after a reload counts the seasons up to the win" {
  tab = open_page(on_the_eve())
  for _ in 0..2 { tab.click("Let the wind blow") }
  tab.reload()
  expect letter_comes(tab) and tab.has_text(css(".tally"), "It took 18 seasons.")
}

test "undoing a later step doesn't bring back a letter that was closed" {
  set_time_limit(2m)
  eve = on_the_eve()
  tab = open_page(eve)
  for _ in 0..2 { tab.click("Let the wind blow") }
  expect letter_comes(tab)
  tab.press("escape")
  tab.click("Undo")
  expect tab.is_visible(eve.date.next().title())
  tab.reload()
  expect not letter_comes(tab)
}

test "undoing the win takes its letter back, and winning again brings it again" {
  set_time_limit(2m)
  eve = on_the_eve()
  tab = open_page(eve)
  tab.click("Let the wind blow")
  expect letter_comes(tab)
  tab.click("Keep tending")
  tab.click("Undo")
  expect tab.is_visible(eve.date.title()) and not letter_comes(tab)
  tab.click("Let the wind blow")
  expect letter_comes(tab)
}
