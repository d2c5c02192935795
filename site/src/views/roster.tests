import test_tabs { css }
import ../rules/caretakers { neglected, tended, with_belt }
import ../rules/samples { with_lone_clump }
import ../visitor { open_page }

with test_tabs

test "the roster lists the largest clump first, sorts by a trait, and leads to a clump" {
  var game = neglected(with_lone_clump(:ladder), 1)
  game.work(:plant(:lace), Plot(3, 1))
  tab = open_page(game)
  tab.click("Clumps")
  expect tab.texts(css(".roster td")).filter(cell => cell != "").join("|")
    == "Widow's Ladder|Row 11, plot 11|Inherited|7|2|3|75|13|Camel Lace|Row 2, plot 4|Inherited|2|7|5|60|12"
  tab.click("Climb")
  expect tab.texts(css(".roster .link")) == ["Row 2, plot 4", "Row 11, plot 11"]
  tab.click("Row 2, plot 4")
  expect tab.count(css(".roster")) == 0
    and tab.texts(css(".inspector h2")) == ["Camel Lace Inherited"]
}

test "an empty roster says what to do" {
  tab = open_page()
  tab.click("Clumps")
  expect tab.is_visible("Nothing is growing. Plant a plug first.")
}

test "the roster marks just the clumps that then die, and says how" {
  game = tended(with_belt(2), each(3, 13))
  later = neglected(game, 1)
  fortunes = later.report?.fortunes else panic("a season has passed")
  dead =
    game.meadow.clumps.keys().filter(plot => later.meadow.clumps.get(plot)?.last_growth is none)
  tab = open_page(game)
  tab.resize(1440, 5000)
  tab.click("Clumps")
  marked = tab.texts(css(".roster tr:has(.danger) .link"))
  expect dead.size > 0 and marked.sorted() == dead.map(words.address).sorted()
  expect tab.count(css(".roster .danger", text: "Will starve")) == fortunes.starved
  expect tab.count(css(".roster .danger", text: "Will smother")) == fortunes.smothered
}
