import test_tabs { css, wait }
import ../rules/caretakers { neglected, tended, with_belt }
import ../rules/game { Game }
import ../visitor { open_page }

with test_tabs

// A game that will be won by letting the wind blow once more.
fn on_the_eve() -> Game {
  var game = with_belt(2)
  while neglected(game, 1).market_day is none { game = tended(game, 1) }
  game
}

test "market day comes once, when the dust has settled" {
  eve = on_the_eve()
  won = neglected(eve, 1)
  tab = open_page(eve)
  tab.click("Let the wind blow")
  expect not tab.is_visible("Keep tending")
  wait(4s)
  expect tab.has_text(
    css(".tally"),
    "It took {eve.date.seasons_past + 1} seasons. You have {won.meadow.clumps.size} clumps",
  )
  tab.click("Keep tending")
  tab.click("Let the wind blow")
  wait(4s)
  expect not tab.is_visible("Keep tending")
}

test "a win that's undone at once isn't celebrated, and one that's hurried past still is" {
  eve = on_the_eve()
  tab = open_page(eve)
  tab.click("Let the wind blow")
  tab.click("Undo")
  wait(4s)
  expect not tab.is_visible("Keep tending")
  for _ in 0..2 { tab.click("Let the wind blow") }
  wait(4s)
  expect tab.has_text(css(".tally"), "It took {eve.date.seasons_past + 1} seasons.")
}
