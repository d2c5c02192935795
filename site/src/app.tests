import test_tabs { css, open_blank_tab, wait }
import ./rules/caretakers { tended, with_belt }
import ./rules/plot { Plot }
import ./visitor { click_plot, is_green, open_page, saved_journey }

with test_tabs

test "the seasons turn, and the sky turns with them" {
  tab = open_page()
  expect tab.texts(css(".date strong")) == ["Spring, year 1"]
  wait(1s)
  spring = tab.color_at(css("#dunes"), 5.0, 2.0)
  for _ in 0..6 { tab.click("Let the wind blow") }
  wait(2s)
  autumn = tab.color_at(css("#dunes"), 5.0, 2.0)
  expect tab.texts(css(".date strong")) == ["Autumn, year 2"]
  expect spring.b > spring.r and autumn.r > autumn.b
}

test "the first year goes as README.md shows, key for key" {
  set_time_limit(2m)
  tab = open_page()
  tab.press("1")
  for _ in 0..5 { tab.press("up") }
  for grass in ["1", "2", "3"] {
    if grass != "1" { tab.press(grass) }
    for key in ["down", "enter", "down", "enter", "down", "enter"] { tab.press(key) }
  }

  expect saved_journey(tab).game().meadow.clumps.keys() == List.filled_by(9, i => Plot(13, 6 + i))
  for _ in 0..2 { tab.press("w") }
  expect tab.is_visible("Autumn, year 1") and tab.has_text(css(".growth"), "into climbing")
  expect tab.texts(css(".inspector h2")) == ["Red Patience Inherited"]

  for key in ["d", "down", "enter"] { tab.press(key) }
  expect tab.texts(css(".inspector h2")) == ["Red Patience Division"]
  expect tab.is_visible("3 chores left")
  tab.press("w")
  expect tab.has_text(css(".account"), " 3 seedlings came up.")
  tab.press("w")
  expect tab.is_visible("Spring, year 2") and tab.is_visible("Cutaway along row 16")
  expect tab.is_visible("0 of 9 clear")
}

test "plugs are planted where they're clicked, until they run out" {
  tab = open_page()
  tab.click("Plant Camel Lace")
  for column in [4, 8, 12, 16] { click_plot(tab, Plot(column, 5)) }
  expect tab.texts(css(".plugs")) == ["3 plugs", "0 plugs", "3 plugs"]
  expect tab.is_disabled("Plant Camel Lace")
  expect [4, 8, 12, 16].map(column => is_green(tab, Plot(column, 5))) == [true, true, true, false]
}

test "a plug that's refused stays in hand" {
  tab = open_page()
  tab.click("Plant Camel Lace")
  click_plot(tab, Plot(30, 2))
  expect tab.is_visible("There's paving under there. Plant inside the stakes.")
  click_plot(tab, Plot(5, 5))
  click_plot(tab, Plot(5, 5))
  expect tab.is_visible("A clump already grows there.")
  expect tab.texts(css(".plugs")) == ["3 plugs", "2 plugs", "3 plugs"]
}

test "the arrow keys and Enter plant too" {
  tab = open_page()
  tab.click("Plant Camel Lace")
  for key in ["left", "left", "left", "right", "up", "up", "up", "up", "down", "enter"] {
    tab.press_in(css("#dunes"), key)
  }

  expect is_green(tab, Plot(11, 7))
}

test "with reduced motion, a season changes the picture at once" {
  is_reduced = each(true, false)
  tab = open_page()
  tab.set_reduced_motion(is_reduced)
  wait(1s)
  for _ in 0..2 { tab.click("Let the wind blow") }
  wait(300ms)
  soon = tab.color_at(css("#dunes"), 600.0, 2.0)
  wait(2s)
  expect (soon == tab.color_at(css("#dunes"), 600.0, 2.0)) == is_reduced
}

test "the page fits a phone, where a finger can plant" {
  tab = open_blank_tab()
  tab.add_touch_screen()
  tab.resize(390, 800)
  tab.visit("/")
  tab.tap("Plant Camel Lace")
  for _ in 0..2 {
    tab.finger_down(css("#dunes"), 300.0, 220.0)
    tab.finger_up()
  }

  expect tab.texts(css(".plugs")) == ["3 plugs", "2 plugs", "3 plugs"]
  expect -50.0 < tab.bounding_box(css("#dunes")).x < 0.0
  expect not tab.overflows_horizontally(css("html"))
}

test "random clicks break nothing" {
  set_time_limit(120s)
  open_page(tended(with_belt(1), 5)).run_random_steps(60)
}

test "on a phone, Help opens at its top, and explains the road, the satchel and the taps" {
  tab = open_page()
  tab.resize(390, 700)
  tab.click("Help")
  wait(1s)
  expect tab.bounding_box(css(".letter h2")).y > 0.0
  for phrase in [
    "Road map", "Satchel keeps 6", "Begin this place again", "even if that makes more than 6",
    "can't be planted anywhere else", "beginning again throws it away", "tap it again",
  ] {
    expect tab.has_text(css(".letter"), phrase)
  }
}
