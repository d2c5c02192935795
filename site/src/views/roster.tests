import test_tabs { css }
import ../rules/caretakers { neglected, with_lone_clump }
import ../visitor { open_page }

with test_tabs

test "the roster lists the largest clump first, sorts by a trait, and leads to a clump" {
  var game = neglected(with_lone_clump(:ladder), 1)
  game.work(:plant(:lace), Plot(3, 1))
  tab = open_page(game)
  tab.click("Clumps")
  expect tab.texts(css(".roster td")).filter(cell => cell != "").join("|")
    == "Widow's Ladder|Row 11, plot 11|Inherited|7|2|3|75|13|Camel Lace|Row 2, plot 4|Inherited|2|7|5|60|12"
  tab.click("Climb")
  expect tab.texts(css(".roster .link")) == ["Row 2, plot 4", "Row 11, plot 11"]
  tab.click("Row 2, plot 4")
  expect tab.count(css(".roster")) == 0
    and tab.texts(css(".inspector h2")) == ["Camel Lace Inherited"]
}

test "an empty roster says what to do" {
  tab = open_page()
  tab.click("Clumps")
  expect tab.is_visible("Nothing is growing. Plant a plug first.")
}
