import test_tabs { css, role, wait }
import ./rules/caretakers { lone_plot, with_lone_clump }
import ./visitor { click_plot, open_page }

with test_tabs

test "a game can be played by keys alone" {
  tab = open_page()
  for key in ["3", "enter", "w", "w", "d", "left", "enter", "m", "up", "enter"] { tab.press(key) }

  expect tab.texts(css(".inspector h2")) == ["Red Patience Division"]
  expect tab.is_visible("Autumn, year 1") and tab.is_visible("2 chores left")
  for key in ["m", "up", "escape", "enter", "ctrl+z"] { tab.press(key) }
  expect tab.is_visible("3 chores left")
}

test "the wind doesn't blow while the help is open" {
  tab = open_page()
  tab.press("?")
  expect tab.is_visible("To the next caretaker")
  for key in ["w", "escape", "w"] { tab.press(key) }
  expect tab.is_visible("Summer, year 1")
}

test "the keyboard can find out what the forecast's marks mean" {
  tab = open_page()
  while not tab.is_focused("Forecast") { tab.press("tab") }
  wait(1s)
  expect tab.texts(role(:tooltip)).any(tip => tip.starts_with("Blue triangles point up"))
}

test "Tab reaches every tooltip" {
  set_time_limit(2m)
  tab = open_page(with_lone_clump(:ladder))
  click_plot(tab, lone_plot)
  tab.hover(css("h1"))

  var unseen = "[data-tip]"
  for _ in 0..tab.count(css("button, input, [tabindex]")) + 2 {
    tab.press("tab")
    wait(500ms)
    for tip in tab.texts(role(:tooltip)) { unseen += ":not([data-tip=\"{tip}\"])" }
  }

  expect tab.count(css("[data-tip]")) >= 7 and tab.texts(css(unseen)) == []
}
