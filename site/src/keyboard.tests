import test_tabs { css, role, wait }
import ./rules/caretakers { with_belt }
import ./rules/game { Game }
import ./rules/samples { lone_plot, with_lone_clump }
import ./visitor { click_plot, hold, open_page, saved_journey }

with test_tabs

test "a game can be played by keys alone" {
  tab = open_page()
  for key in ["3", "enter", "w", "w", "d", "left", "enter", "m", "up", "enter"] { tab.press(key) }

  expect tab.texts(css(".inspector h2")) == ["Red Patience Division"]
  expect tab.is_visible("Autumn, year 1") and tab.is_visible("2 chores left")
  for key in ["m", "up", "escape", "enter", "ctrl+z"] { tab.press(key) }
  expect tab.is_visible("3 chores left")
}

test "the wind doesn't blow while the help is open" {
  tab = open_page()
  tab.press("?")
  expect tab.is_visible("To the next caretaker")
  for key in ["w", "escape", "w"] { tab.press(key) }
  expect tab.is_visible("Summer, year 1")
}

test "the keyboard can find out what the forecast's marks mean" {
  tab = open_page()
  while not tab.is_focused("Forecast") { tab.press("tab") }
  wait(1s)
  expect tab.texts(role(:tooltip)).any(tip => tip.starts_with("Blue triangles point up"))
}

test "Tab reaches every tooltip" {
  set_time_limit(2m)
  tab = open_page(with_lone_clump(:ladder))
  click_plot(tab, lone_plot)
  tab.hover(css("h1"))

  var unseen = "[data-tip]"
  for _ in 0..tab.count(css("button, input, [tabindex]")) + 2 {
    tab.press("tab")
    wait(500ms)
    for tip in tab.texts(role(:tooltip)) { unseen += ":not([data-tip=\"{tip}\"])" }
  }

  expect tab.count(css("[data-tip]")) >= 7 and tab.texts(css(unseen)) == []
}

test "a held W passes one season, and each quick press passes another" {
  set_time_limit(2m)
  tab = open_page(with_belt(1))
  hold(tab, "w", 70)
  expect tab.texts(css(".date strong")) == ["Summer, year 1"]
  tab.click("Undo")
  expect tab.texts(css(".date strong")) == ["Spring, year 1"] and tab.is_disabled("Undo")
  for _ in 0..3 { tab.press("w") }
  expect tab.texts(css(".date strong")) == ["Winter, year 1"]
}

test "Enter or Space passes one season on the wind's button, however long it's held" {
  key = each("enter", "space")
  tab = open_page()
  tab.focus("Let the wind blow")
  hold(tab, key, 5)
  expect tab.texts(css(".date strong")) == ["Summer, year 1"]
  for _ in 0..2 { tab.press(key) }
  expect tab.texts(css(".date strong")) == ["Winter, year 1"]
}

test "a held Ctrl+Z undoes one season, and each quick press of Z undoes another" {
  set_time_limit(3m)
  tab = open_page(with_belt(1))
  for _ in 0..20 { tab.press("w") }
  expect tab.texts(css(".date strong")) == ["Spring, year 6"]
  tab.key_down("ctrl")
  hold(tab, "z", 30)
  expect tab.texts(css(".date strong")) == ["Winter, year 5"]
  for _ in 0..3 { hold(tab, "z", 0) }
  tab.key_up("ctrl")
  expect tab.texts(css(".date strong")) == ["Spring, year 5"]
}

test "an arrow and Tab go on repeating while they're held" {
  tab = open_page()
  tab.focus(css("#dunes"))
  hold(tab, "right", 5)
  expect tab.texts(css(".inspector h2")) == ["Open ground Row 11, plot 20"]

  tab.focus(css(".chores"))
  hold(tab, "tab", 1)
  expect tab.is_focused("Forecast")
}

test "whichever key is held, and wherever, only the wind's own pass a season, and just one" {
  set_time_limit(3m)
  place = each("Let the wind blow", "Forecast", css("#dunes"), "Row to cut along")
  tab = open_page(with_lone_clump(:ladder))
  for keys in commands.map(command => command.keys) + ["enter", "space", "shift+enter"] {
    tab.reload()
    before = saved_journey(tab).game().date.seasons_past
    tab.focus(place)
    hold(tab, keys, 2)

    presses_button = place == "Let the wind blow" and keys is "enter" | "space" | "shift+enter"
    passed = saved_journey(tab).game().date.seasons_past - before
    expect (keys, passed) == (keys, if keys == "w" or presses_button { 1 } else { 0 })
  }
}

test "whichever key is held, and wherever, only Undo's own take back a step, and just one" {
  set_time_limit(3m)
  place = each("Undo", css("#dunes"))
  tab = open_page(Game(1))
  tab.set_frame_rate(1)
  for _ in 0..8 { tab.press("w") }
  for keys in commands.map(command => command.keys) + ["enter", "space", "shift+enter"] {
    before = saved_journey(tab).game().date.seasons_past
    tab.focus(place)
    hold(tab, keys, 2)
    if tab.count(css("dialog")) > 0 { tab.press("escape") }

    presses_button = place == "Undo" and keys is "enter" | "space" | "shift+enter"
    undone = max(before - saved_journey(tab).game().date.seasons_past, 0)
    expect (keys, undone) == (keys, if keys == "mod+z" or presses_button { 1 } else { 0 })
  }
}
