// Steps that the page tests share.
import json
import test_tabs { BrowserTab, TestColor, css, open_blank_tab, wait }
import ./picture/camera { Point }
import ./picture/ground { speckle }
import ./rules/game { Game }
import ./rules/journey { Journey }
import ./rules/place { Place }
import ./rules/plot { Plot }
import ./rules/save { read_save }

// Opens the page, on a journey that has only this game of the Old Market if one is given.
pub fn open_page(game: Game? = none) -> BrowserTab {
  tab = open_blank_tab()
  tab.resize(1440, 900)
  tab.set_frame_rate(4)
  tab.visit("/")
  if game is some(first) { store_journey(tab, Journey(first)) }
  tab
}

pub fn open_journey(journey: Journey) -> BrowserTab {
  tab = open_page()
  store_journey(tab, journey)
  tab
}

pub fn open_phone(journey: Journey) -> BrowserTab {
  tab = open_blank_tab()
  tab.add_touch_screen()
  tab.resize(390, 800)
  tab.set_frame_rate(4)
  tab.visit("/")
  store_journey(tab, journey)
  tab
}

// Saves it in today's format, and the page follows as it would another tab.
pub fn store_journey(tab: BrowserTab, journey: Journey) {
  tab.store(:local, "game", json.encode(journey))
}

pub fn saved_journey(tab: BrowserTab) -> Journey {
  read_save(tab.stored(:local, "game") else "") else panic("the journey is saved")
}

// Both canvases are 1,200 wide to what draws on them.
fn scale(tab: BrowserTab) -> F64 { tab.bounding_box(css("#dunes")).width / 1200.0 }

pub fn aim_at(tab: BrowserTab, plot: Plot, depth: Int = 300) {
  point = camera.center(plot, F64(depth))
  tab.point_at(css("#dunes"), point.x * scale(tab), point.y * scale(tab))
}

pub fn click_plot(tab: BrowserTab, plot: Plot, depth: Int = 300) {
  aim_at(tab, plot, depth)
  click_here(tab)
}

pub fn tap_plot(tab: BrowserTab, plot: Plot) {
  point = camera.center(plot, 300.0)
  tab.finger_down(css("#dunes"), point.x * scale(tab), point.y * scale(tab))
  tab.finger_move(css("#dunes"), point.x * scale(tab) + 1.0, point.y * scale(tab))
  tab.finger_up()
}

pub fn click_here(tab: BrowserTab) {
  tab.pointer_down()
  tab.pointer_up()
}

// Holds a key, or a chord such as "mod+z", while `meanwhile` runs. That's given the key that
// repeats.
pub fn hold_while(tab: BrowserTab, keys: Str, meanwhile: fn(Str)) {
  chord = keys.replace("mod", "ctrl").split('+').list()
  for key in chord { tab.key_down(key) }
  meanwhile(chord[chord.size - 1])
  for key in chord.reversed() { tab.key_up(key) }
}

pub fn hold(tab: BrowserTab, keys: Str, repeats: Int) {
  hold_while(tab, keys, key => {
    for _ in 0..repeats { tab.key_repeat(key) }
  })
}

pub fn color_at(tab: BrowserTab, canvas: Str, point: Point) -> TestColor {
  tab.color_at(css(canvas), point.x * scale(tab), point.y * scale(tab))
}

// Sand is redder than it's green, so this tells whether a green tuft stands on the plot.
pub fn is_green(tab: BrowserTab, plot: Plot, depth: Int = 300) -> Bool {
  wait(2s)
  (x, y) = (F64(plot.column), F64(plot.row))
  crown = camera.project(x + 0.5 + 0.4 * speckle(x, y), y + 0.5, F64(depth))
  [-3.0, 2.0, 7.0, 12.0].any(up => {
    color = color_at(tab, "#dunes", Point { x: crown.x, y: crown.y - up })
    color.g > color.r
  })
}

// The chosen clump's climb, spread, thrift, vigor and shoots.
pub fn gauges(tab: BrowserTab) -> Text { tab.texts(css(".inspector dd")).join(" ") }

pub fn travel(tab: BrowserTab, to: Place) {
  for button in ["Road map", "Travel to {to.title}"] { tab.click(button) }
}

pub fn standings(tab: BrowserTab) -> Text {
  tab.press("r")
  found = tab.texts(css(".road h3 small")).join(", ")
  expect tab.count(css(".road li button:not(.again)")) == 2 - tab.count(css(".shut"))
  tab.press("escape")
  found
}

pub fn whereabouts(tab: BrowserTab) -> Text {
  tab.texts(css(".chores, .date strong, .signpost h2")).reversed().join(", ")
}

pub fn listed(tab: BrowserTab, cells: Str = "td:not(:has(button))") -> Text {
  tab.click("Satchel")
  found = tab.texts(css(".satchel {cells}")).filter(cell => cell != "").join("|")
  tab.click("Close")
  found
}

pub fn listed_shoots(tab: BrowserTab) -> Text { listed(tab, "td:nth-child(7)") }

// Waits until a letter that's owed can be closed.
pub fn letter_comes(tab: BrowserTab) -> Bool {
  wait(5500ms)
  tab.is_visible("Keep tending")
}
