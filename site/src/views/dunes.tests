import test_tabs { css }
import ../rules/caretakers { with_lone_clump }
import ../rules/plot { Plot }
import ../visitor { aim_at, is_green, open_page }

with test_tabs

test "Enter plants on the plot that the pointer is previewing" {
  tab = open_page(with_lone_clump(:ladder))
  tab.click("Plant Camel Lace")
  aim_at(tab, Plot(4, 4))
  for key in ["enter", "escape"] { tab.press(key) }
  expect is_green(tab, Plot(4, 4)) and not is_green(tab, Plot(13, 10))
}

test "the keyboard's preview follows the chosen plot to another row" {
  tab = open_page(with_lone_clump(:ladder))
  tab.press_in(css("#dunes"), "left")
  tab.type("Row to cut along", "3")
  tab.press("2")
  expect is_green(tab, Plot(12, 2)) and not is_green(tab, Plot(12, 10))
}
