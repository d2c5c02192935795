import test_tabs { BrowserTab, css, wait }
import ./rules/caretakers { neglected }
import ./rules/sample_saves { Format, extreme_save, sample_save, save_of, with_number }
import ./rules/samples { with_lone_clump }
import ./visitor { click_plot, open_page }

with test_tabs

fn date(tab: BrowserTab) -> Text { tab.texts(css(".date strong")).join("") }

test "Undo takes back a season and then a planting, and a reload keeps what's left" {
  tab = open_page()
  expect tab.is_disabled("Undo")
  tab.click("Plant Camel Lace")
  for row in [5, 8] { click_plot(tab, Plot(5, row)) }
  tab.click("Let the wind blow")
  tab.click("Undo")
  tab.click("Undo")
  tab.reload()
  expect date(tab) == "Spring, year 1"
  expect tab.texts(css(".plugs")) == ["3 plugs", "2 plugs", "3 plugs"]
}

test "Undo goes back 60 steps, and no further" {
  set_time_limit(5m)
  tab = open_page(with_lone_clump(:ladder))
  tab.click("Let the wind blow")
  after_first = tab.stored(:local, "game")
  for _ in 0..60 { tab.click("Let the wind blow") }
  expect date(tab) == "Summer, year 16"
  for _ in 0..59 { tab.click("Undo") }
  expect date(tab) == "Autumn, year 1" and not tab.is_disabled("Undo")
  tab.click("Undo")
  expect date(tab) == "Summer, year 1" and tab.is_disabled("Undo")
  tab.press_in(css("#dunes"), "ctrl+z")
  expect tab.stored(:local, "game") == after_first
}

test "a refused job isn't a step to undo, and a reload forgets every step" {
  tab = open_page()
  tab.click("Plant Camel Lace")
  click_plot(tab, Plot(30, 2))
  expect tab.is_disabled("Undo")
  click_plot(tab, Plot(5, 5))
  expect not tab.is_disabled("Undo")
  tab.reload()
  expect tab.is_disabled("Undo")
  expect tab.texts(css(".plugs")) == ["3 plugs", "2 plugs", "3 plugs"]
}

test "starting over asks first, and can be undone" {
  tab = open_page()
  tab.click("Let the wind blow")
  tab.click("Start over")
  tab.click("Cancel")
  expect date(tab) == "Summer, year 1"
  tab.click("Start over")
  tab.click("Bury it")
  expect date(tab) == "Spring, year 1"
  tab.click("Undo")
  expect date(tab) == "Summer, year 1"
}

test "two tabs play one game, and neither can undo the other's work" {
  (first, second) = (open_page(), open_page())
  first.click("Let the wind blow")
  first.click("Plant Camel Lace")
  second.click("Let the wind blow")
  expect date(first) == "Autumn, year 1" and first.is_disabled("Undo")
  expect first.attribute("Plant Camel Lace", "aria-pressed") == "false"
}

test "a save from before the road is followed from another tab, and goes on in today's format" {
  lone = with_lone_clump(:ladder)
  tab = open_page()
  tab.store(:local, "game", save_of(lone, :roadless))
  tab.click("Let the wind blow")
  expect tab.stored(:local, "game") == save_of(neglected(lone, 1))
}

test "a save whose sand doesn't add up is set aside" {
  tab = open_page()
  tab.click("Let the wind blow")
  text = tab.stored(:local, "game") else ""
  tab.store(:local, "game", text.replace(`"at_first":`, `"at_first":1`))
  tab.reload()
  expect date(tab) == "Spring, year 1"
  tab.store(:local, "game", text)
  expect date(tab) == "Summer, year 1"
}

test "the player is told of a save that can't be read, and not of a good one" {
  notice = "Your saved game couldn't be read, so it has been set aside."
  tab = open_page()
  expect not tab.is_visible(notice)
  tab.click("Let the wind blow")
  tab.reload()
  expect not tab.is_visible(notice)

  text = tab.stored(:local, "game") else panic("the season was saved")
  tab.store(:local, "game", text.first_bytes(text.size / 2))
  tab.reload()
  wait(20s)
  expect tab.is_visible(notice)
  tab.click("Let the wind blow")
  tab.reload()
  expect not tab.is_visible(notice)
}

test "an impossible save is set aside, and a new game is played in its place" {
  set_time_limit(120s)
  good = sample_save()
  impossible = each(
    with_number(good, `"chores":`, 99),
    with_number(good, `"vigor":`, 0),
    with_number(good, `"cover":`, Int.max_value()),
    with_number(good, `"climbing":`, 1_000_000),
    with_number(good, `"seasons_past":`, 1 << 56),
    good.replace(`"year":0,`, `"year":2,`),
  )
  tab = open_page()
  tab.store(:local, "game", good)
  expect date(tab) == "Summer, year 2"
  tab.store(:local, "game", impossible)
  tab.reload()
  tab.click("Let the wind blow")
  expect date(tab) == "Summer, year 1"
  expect tab.stored(:local, "game.unread") == impossible
}

test "a save that's at every limit can still be drawn and played" {
  at_limits = extreme_save(100_000, 1_000_000_000_000_000, each(Format.all))
  tab = open_page()
  tab.store(:local, "game", with_number(at_limits, `"seasons_past":`, 3_999_999_998))
  wait(1s)
  tab.click("Let the wind blow")
  wait(1s)
  expect date(tab) == "Winter, year 1000000000"
}

test "the game goes on when it can't be saved" {
  tab = open_page()
  tab.click("Let the wind blow")
  tab.set_storage_full(true)
  for _ in 0..2 { tab.click("Let the wind blow") }
  expect date(tab) == "Winter, year 1"
  expect tab.is_visible("Your changes couldn't be saved on this device.")
}
