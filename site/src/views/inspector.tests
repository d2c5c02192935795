import test_tabs { BrowserTab, css }
import ../rules/caretakers { neglected }
import ../rules/plot { Plot }
import ../rules/sample_saves { save_of, with_number }
import ../rules/samples { lone_plot, with_lone_clump }
import ../visitor { click_plot, gauges, is_green, open_page }

with test_tabs

fn chores(tab: BrowserTab) -> Text { tab.texts(css(".chores")).join("") }

test "a clump grows as its outlook said, and its piece has its traits" {
  tab = open_page(with_lone_clump(:ladder))
  click_plot(tab, lone_plot)
  expect gauges(tab) == "7 2 3 60 12"
  expect tab.texts(css(".outlook"))
    == ["This season's wind will leave 134 grains here, and the clump will thrive."]

  // A vigor of 75 makes 7 measures of growth, and each climbs through 25 grains.
  tab.click("Let the wind blow")
  expect tab.texts(css(".growth p"))
    == ["Under 134 grains last season, it put 6 into climbing and 1 into spreading."]
  expect (tab.count(css("span.climbing")), tab.count(css("span.spreading"))) == (6, 1)
  expect gauges(tab) == "7 2 3 75 13"
  tab.click("Divide")
  expect tab.is_visible("A clump needs 16 shoots to be divided.")

  // Summer's light wind leaves a little less than the 40 grains that it needs.
  expect tab.has_text(css(".outlook"), "the clump will weaken.")
  tab.click("Let the wind blow")
  expect gauges(tab) == "7 2 3 72 18"
  tab.click("Divide")
  click_plot(tab, Plot(4, 4))
  expect tab.texts(css(".inspector h2")) == ["Widow's Ladder Division"]
  expect gauges(tab) == "7 2 3 72 9" and chores(tab) == "3 chores left"
}

test "a clump stays where it is until it's put down somewhere else" {
  tab = open_page(with_lone_clump(:ladder))
  click_plot(tab, lone_plot)
  tab.click("Move")
  click_plot(tab, Plot(30, 2))
  expect is_green(tab, lone_plot) and chores(tab) == "4 chores left"
  click_plot(tab, Plot(4, 4))
  expect is_green(tab, Plot(4, 4)) and not is_green(tab, lone_plot)
}

test "a move is dropped if it's interrupted" {
  tab = open_page(with_lone_clump(:ladder))
  click_plot(tab, lone_plot)
  tab.click("Move")
  tab.click(each("Move", "Let the wind blow"))
  click_plot(tab, Plot(4, 2))
  expect tab.texts(css(".inspector h2")) == ["Open ground Row 3, plot 5"]
  expect tab.texts(css(".depth")) == ["The sand here is 300 grains deep."]
}

test "a fifth chore has to wait for the next season" {
  tab = open_page(with_lone_clump(:lace))
  click_plot(tab, lone_plot)
  for column in 2..6 {
    tab.click("Move")
    click_plot(tab, Plot(column, 4))
  }

  tab.click("Move")
  expect tab.is_visible("That's all you can do this season. Let the wind blow.")
  expect chores(tab) == "0 chores left"
}

test "a click on a clump's leaves chooses the clump, and not the plot behind it" {
  tab = open_page(with_lone_clump(:ladder))
  click_plot(tab, Plot(lone_plot.column, lone_plot.row - 1))
  expect tab.texts(css(".inspector h2")) == ["Widow's Ladder Inherited"]
}

test "a plot that the wind won't change is said to stay as it is" {
  tab = open_page(with_lone_clump(:ladder))
  click_plot(tab, Plot(4, 2))
  expect tab.texts(css(".outlook")) == ["This season's wind will leave the sand here as it is."]
  expect not tab.screen().contains("leave 0 grains")
}

test "a clump that made no growth is said to have been too weak" {
  // Summer's light wind takes it from a vigor of 15 to 5, which makes no measure of growth.
  in_summer = save_of(neglected(with_lone_clump(:ladder), 1))
  tab = open_page(with_lone_clump(:ladder))
  click_plot(tab, lone_plot)
  tab.store(:local, "game", with_number(in_summer, `"vigor":`, 15))
  tab.click("Let the wind blow")
  expect tab.texts(css(".growth p")) == ["The clump was too weak to grow last season."]
}

test "a clump is called too weak just when it neither climbed nor spread" {
  in_summer = save_of(neglected(with_lone_clump(:ladder), 1))
  tab = open_page(with_lone_clump(:ladder))
  click_plot(tab, lone_plot)
  for (climbing, spreading) in [(1, 1), (1, 0), (0, 1), (0, 0)] {
    save = with_number(with_number(in_summer, `"climbing":`, climbing), `"spreading":`, spreading)
    tab.store(:local, "game", save)
    has_grown = climbing + spreading > 0
    expect tab.has_text(css(".growth p"), "too weak to grow") == not has_grown
    expect tab.has_text(css(".growth p"), "{climbing} into climbing and {spreading} into spreading")
      == has_grown
  }
}
