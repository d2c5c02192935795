import test_tabs { css, role, wait }
import ./visitor { open_page }

with test_tabs

test "a game can be played by keys alone" {
  tab = open_page()
  for key in ["3", "enter", "w", "w", "d", "left", "enter", "m", "up", "enter"] { tab.press(key) }

  expect tab.texts(css(".inspector h2")) == ["Red Patience Division"]
  expect tab.is_visible("Autumn, year 1") and tab.is_visible("2 chores left")
  for key in ["m", "up", "escape", "enter", "ctrl+z"] { tab.press(key) }
  expect tab.is_visible("3 chores left")
}

test "the wind doesn't blow while the help is open" {
  tab = open_page()
  tab.press("?")
  expect tab.is_visible("To the next caretaker")
  for key in ["w", "escape", "w"] { tab.press(key) }
  expect tab.is_visible("Summer, year 1")
}

test "the keyboard can find out what the forecast's marks mean" {
  tab = open_page()
  while not tab.is_focused("Forecast") { tab.press("tab") }
  wait(1s)
  expect tab.texts(role(:tooltip)).any(tip => tip.starts_with("Blue triangles point up"))
}
