import test_tabs { css, open_tab, wait }

with test_tabs

test "the seasons turn, and the sky turns with them" {
  tab = open_tab("/")
  tab.set_frame_rate(4)
  expect tab.texts(css(".date strong")) == ["Spring, year 1"]
  wait(1s)
  spring = tab.color_at(css("#dunes"), 5.0, 2.0)
  for _ in 0..6 { tab.click("Let the wind blow") }
  wait(2s)
  autumn = tab.color_at(css("#dunes"), 5.0, 2.0)
  expect tab.texts(css(".date strong")) == ["Autumn, year 2"]
  expect spring.b > spring.r and autumn.r > autumn.b
}
