import test_tabs { css, wait }
import ../picture/camera
import ../rules/caretakers { neglected, tended, with_belt }
import ../rules/game { Game }
import ../rules/market { Landmark }
import ../rules/samples { shaped_desert }
import ../visitor { color_at, open_page }

with test_tabs

// The sand deepens by 30 grains a column, from none at its foot.
fn on_a_ramp(foot: Int = 27) -> Game {
  shaped_desert(:old_market, plot => max(plot.column - foot, 0) * 30)
}

test "each landmark says how far its deepest plot is from clear" {
  tab = open_page(on_a_ramp())
  expect tab.texts(css(".finds h2 small")) == ["3 of 9 clear"]
  expect tab.texts(css(".finds li small")).map(text => text.replace(" grains to go", ""))
    == ["clear", "clear", "clear", "60", "120", "120", "180", "240", "240"]
}

test "sand hides the counter of a buried stall, and not of a clear one" {
  tab = open_page(on_a_ramp())
  wait(2s)
  spice_counter = color_at(tab, "#dunes", camera.center(Landmark.spices.middle, 110.0))
  fruit_counter = color_at(tab, "#dunes", camera.center(Landmark.fruit.middle, 110.0))
  expect (spice_counter.r, spice_counter.g, spice_counter.b) == (0xa8, 0x73, 0x3f)
  expect fruit_counter.r > 220 and fruit_counter.g > 190
}

test "a landmark is announced in the season that first clears it, and only then" {
  date = tended(with_belt(2), 16).found_on(:gate) else panic("the gate is found by then")
  tab = open_page(tended(with_belt(2), date.seasons_past))
  tab.click("Let the wind blow")
  expect tab.has_text(css(".toasts"), "The West Gate is clear.")
  wait(15s)
  tab.click("Let the wind blow")
  expect not tab.screen().contains("The West Gate is clear.")
  tab.click(css(".finds li:first-child button"))
  expect tab.texts(css(".inspector h2")) == ["West Gate Row 11, plot 27"]
  expect tab.texts(css(".story small"))
    == ["Uncovered in {date.season().name}, year {date.year()}."]
}

test "four landmarks that are found in one season are all announced" {
  finds = tended(with_belt(16), 24).finds
  first = finds.first_where(find => finds.count(it => it.date == find.date) == 4)
    else panic("this game finds four at once")
  tab = open_page(tended(with_belt(16), first.date.seasons_past))
  tab.click("Let the wind blow")
  wait(1s)
  expect tab.has_text(css(".toasts"), "The {first.landmark.title} is clear.")
}

test "however many landmarks a season finds, each is announced with its story" {
  set_time_limit(2m)
  (foot, count) = each((26, 1), (28, 3), (30, 4), (32, 6), (34, 7), (36, 9))
  finds = neglected(on_a_ramp(foot), 1).finds
  expect finds.size == count

  tab = open_page(on_a_ramp(foot))
  tab.click("Let the wind blow")
  wait(8s)
  for find in finds {
    news = "The {find.landmark.title} is clear. {words.story(find.landmark)}"
    expect tab.has_text(css(".toasts"), news)
  }
}
