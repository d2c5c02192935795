import random
import test_tabs { BoundingBox, BrowserTab, css, wait }
import ../keyboard { commands }
import ../rules/caretakers { neglected, on_the_eve }
import ../rules/game { Game }
import ../rules/journey { Journey }
import ../rules/sample_saves { save_of }
import ../rules/samples { swept }
import ../visitor {
  click_here, hold_while, letter_comes, open_page, open_phone, saved_journey, store_journey,
}

with test_tabs

test "market day comes once, when the dust has settled" {
  eve = on_the_eve()
  won = neglected(eve, 1)
  tab = open_page(eve)
  tab.click("Let the wind blow")
  expect not tab.is_visible("Keep tending")
  wait(4s)
  expect tab.has_text(
    css(".tally"),
    "It took {eve.date.seasons_past + 1} seasons. You have {won.meadow.clumps.size} clumps",
  )
  wait(1500ms)
  tab.click("Keep tending")
  tab.click("Let the wind blow")
  wait(4s)
  expect not tab.is_visible("Keep tending")
}

test "a win that's undone at once isn't celebrated, and one that's hurried past still is" {
  eve = on_the_eve()
  tab = open_page(eve)
  tab.click("Let the wind blow")
  tab.click("Undo")
  wait(4s)
  expect not tab.is_visible("Keep tending")
  for _ in 0..2 { tab.click("Let the wind blow") }
  wait(4s)
  expect tab.has_text(css(".tally"), "It took {eve.date.seasons_past + 1} seasons.")
}

test "the letter outlasts a reload, until it has been closed" {
  set_time_limit(2m)
  tab = open_page(on_the_eve())
  tab.click("Let the wind blow")
  wait(1s)
  tab.reload()
  expect letter_comes(tab)
  tab.reload()
  expect letter_comes(tab)
  tab.click("Keep tending")
  tab.reload()
  expect not letter_comes(tab)
}

test "a letter that comes after a reload counts the seasons up to the win" {
  tab = open_page(on_the_eve())
  for _ in 0..2 { tab.click("Let the wind blow") }
  tab.reload()
  expect letter_comes(tab) and tab.has_text(css(".tally"), "It took 18 seasons.")
}

test "undoing a later step doesn't bring back a letter that was closed" {
  set_time_limit(2m)
  eve = on_the_eve()
  tab = open_page(eve)
  for _ in 0..2 { tab.click("Let the wind blow") }
  expect letter_comes(tab)
  tab.press("escape")
  tab.click("Undo")
  expect tab.is_visible(eve.date.next().title())
  tab.reload()
  expect not letter_comes(tab)
}

test "undoing the win takes its letter back, and winning again brings it again" {
  set_time_limit(2m)
  eve = on_the_eve()
  tab = open_page(eve)
  tab.click("Let the wind blow")
  expect letter_comes(tab)
  tab.click("Keep tending")
  tab.click("Undo")
  expect tab.is_visible(eve.date.title()) and not letter_comes(tab)
  tab.click("Let the wind blow")
  expect letter_comes(tab)
}

// A save as it was written before games kept track of the letter, which was before the road too.
fn older_save(game: Game) -> Text {
  text = save_of(game, :roadless).replace(",\"is_letter_owed\":{game.is_letter_owed}", "")
  expect not text.contains("letter")
  text
}

test "an older save opens as it was, and owes no letter until a new win" {
  set_time_limit(2m)
  eve = on_the_eve()
  won = neglected(eve, 1)
  tab = open_page()
  tab.store(:local, "game", older_save(won))
  tab.reload()
  expect not letter_comes(tab)
  expect tab.is_visible(won.date.title()) and tab.is_visible("9 of 9 clear")
  expect tab.stored(:local, "game") == older_save(won)

  tab.store(:local, "game", older_save(eve))
  tab.reload()
  tab.click("Let the wind blow")
  expect letter_comes(tab)
}

test "closing the letter in one tab closes it in both, and leaves Undo its steps" {
  set_time_limit(2m)
  eve = on_the_eve()
  (first, second) = (open_page(eve), open_page())
  for _ in 0..2 { first.click("Let the wind blow") }
  expect letter_comes(first) and second.is_visible("Keep tending")
  second.click("Keep tending")
  expect not first.is_visible("Keep tending")
  first.click("Undo")
  expect second.is_visible(eve.date.next().title())
  expect not letter_comes(first) and not second.is_visible("Keep tending")
}

test "the letter takes the place of an open dialog" {
  tab = open_page(on_the_eve())
  for button in ["Let the wind blow", "Help"] { tab.click(button) }
  expect tab.is_visible("To the next caretaker")
  expect letter_comes(tab) and not tab.is_visible("To the next caretaker")
}

// Where a player stands. Each win has a number of its own, even if it repeats one that was undone.
type Stage = eve | won(Int) | new_game
type Step = blow | undo | start_over | reload | linger | close

// What the player is owed, worked out without the page's code.
data Model { stage: Stage = :eve, past: List<Stage> = [], wins: Int = 0, closed: List<Int> = [] }

fn Model.owes_letter(self) -> Bool { @stage is :won(win) and not @closed.has(win) }

fn Model.follow(edit self, step: Step) {
  if step is :blow | :start_over { @past.push(@stage) }
  match step {
    :blow => if @stage == :eve {
      @wins += 1
      @stage = :won(@wins)
    }
    :undo => @stage = @past.pop() else @stage
    :start_over => @stage = :new_game
    :reload => @past.clear()
    :linger => {}
    :close => if @stage is :won(win) { @closed.push(win) }
  }
}

// These keep the player near the win, where the letter is at stake.
fn likely_steps(model: Model, is_open: Bool) -> List<Step> {
  if is_open { return [:close, :close, :close, :close, :reload] }
  match model.stage {
    :eve => [:blow, :blow, :blow, :blow, :linger]
    :won(_) if model.owes_letter() => [
      :blow, :blow, :linger, :linger, :linger, :undo, :reload, :start_over,
    ]
    :won(_) => [:undo, :undo, :undo, :blow, :linger, :reload, :start_over]
    :new_game => [:undo, :undo, :undo, :linger]
  }
}

fn take_step(tab: BrowserTab, step: Step, way: Int) {
  match step {
    :blow => tab.click("Let the wind blow")
    :undo => tab.press("ctrl+z")
    :start_over => for button in ["Start over", "Bury it"] { tab.click(button) }
    :reload => tab.reload()
    :linger => wait(5500ms)
    :close => match way {
      0 => tab.click("Keep tending")
      1 => tab.press("escape")
      else => {
        click_outside(tab)
        tab.press("enter")
      }
    }
  }
}

fn click_outside(tab: BrowserTab) {
  tab.point_at(css("dialog"), -20.0, -20.0)
  click_here(tab)
}

test "whatever the player does, the letter comes just while a win's is unclosed" {
  set_time_limit(5m)
  eve = Journey(on_the_eve())
  tab = open_page()
  tab.set_frame_rate(1)
  var rng = random.new(1), closings = 0
  for _ in 0..12 {
    store_journey(tab, eve)
    tab.reload()
    var model = Model {}
    for _ in 0..12 {
      choices = likely_steps(model, tab.is_visible("Keep tending"))
      step = choices[rng.below(choices.size)]
      take_step(tab, step, closings % 3)
      model.follow(step)
      if step == :close { closings += 1 }
      is_open = tab.is_visible("Keep tending")
      expect if step == :linger {
        is_open == model.owes_letter()
      } else {
        model.owes_letter() or not is_open
      }
    }

    tab.reload()
    expect letter_comes(tab) == model.owes_letter()
  }

  expect closings >= 6
}

test "a key that's still held when the letter comes doesn't close it" {
  key = each("enter", "escape", "space")
  tab = open_page(on_the_eve())
  tab.click("Let the wind blow")
  tab.key_down(key)
  expect letter_comes(tab)
  for _ in 0..3 { tab.key_repeat(key) }
  tab.key_up(key)
  expect tab.is_visible("Keep tending")
  tab.press(key)
  expect not tab.is_visible("Keep tending")
}

// Wins, and returns within a tenth of a second of the letter's coming.
fn await_letter(tab: BrowserTab) {
  tab.click("Let the wind blow")
  wait(2900ms)
  while not tab.is_visible("Keep tending") { wait(100ms) }
}

fn click_at(tab: BrowserTab, spot: BoundingBox) {
  letter = tab.bounding_box(css("dialog"))
  tab.point_at(css("dialog"), spot.x + 20.0 - letter.x, spot.y + 20.0 - letter.y)
  click_here(tab)
}

test "the letter outlasts what's pressed in its first second, and any click outside it" {
  set_time_limit(3m)
  tab = open_page(swept(:old_market))
  outside = [css("#dunes"), "Let the wind blow"].map(target => tab.bounding_box(target))
  await_letter(tab)
  won = saved_journey(tab)
  for key in ["space", "enter", "escape", "escape"] { tab.press(key) }
  expect tab.is_visible("Keep tending") and tab.is_disabled("Keep tending")
  click_at(tab, tab.bounding_box("Keep tending"))
  wait(5s)
  expect tab.is_enabled("Keep tending")
  for spot in outside { click_at(tab, spot) }
  expect tab.is_visible("Keep tending") and saved_journey(tab) == won

  tab.reload()
  while not tab.is_visible("Keep tending") { wait(100ms) }
  wait(2s)
  way = each("mouse", "enter", "space", "escape")
  if way == "mouse" { tab.click("Keep tending") } else { tab.press(way) }
  expect not tab.is_visible("Keep tending")
  tab.reload()
  expect not letter_comes(tab) and saved_journey(tab).game().date == won.game().date
}

test "after a click on its own text, the letter still ignores early keys, and later Escape closes it" {
  set_time_limit(2m)
  tab = open_page(swept(:old_market))
  await_letter(tab)
  won = saved_journey(tab)
  click_at(tab, tab.bounding_box(css(".tally")))
  for _ in 0..3 { tab.press("escape") }
  wait(3s)
  for key in ["w", "ctrl+z"] { tab.press(key) }
  expect tab.is_visible("Keep tending") and saved_journey(tab) == won
  tab.press("escape")
  expect not tab.is_visible("Keep tending") and saved_journey(tab).game().has_closed_letter()
}

test "on a phone, only a tap on its button closes the letter, and not at first" {
  set_time_limit(2m)
  tab = open_phone(Journey(on_the_eve()))
  await_letter(tab)
  won = saved_journey(tab)
  for _ in 0..2 {
    tab.finger_down(css("dialog"), 100.0, -20.0)
    tab.finger_up()
    if tab.is_disabled("Keep tending") {
      tab.finger_down("Keep tending", 20.0, 20.0)
      tab.finger_up()
    }

    wait(3s)
    expect tab.is_visible("Keep tending") and saved_journey(tab) == won
  }

  tab.tap("Keep tending")
  expect saved_journey(tab).game().has_closed_letter()
}

type Input = key(Text) | mouse(is_on_button: Bool) | finger(is_on_button: Bool)

// Presses, holds for this long while any key repeats, and lets go.
fn give(tab: BrowserTab, input: Input, held_for: Duration) {
  (target, y) = match input {
    :mouse(true) | :finger(true) => (css(".letter .primary"), 20.0)
    else => (css("dialog"), -20.0)
  }

  match input {
    :key(keys) => hold_while(tab, keys, key => {
      wait(held_for)
      if tab.is_visible("Keep tending") { tab.key_repeat(key) }
    })
    :mouse(_) => {
      tab.point_at(target, 20.0, y)
      tab.pointer_down()
      wait(held_for)
      tab.pointer_up()
    }
    :finger(_) => {
      tab.finger_down(target, 20.0, y)
      wait(held_for)
      tab.finger_up()
    }
  }
}

test "whatever is pressed, only a closing press that begins after two seconds does anything" {
  set_time_limit(5m)
  closing: List<Input> = [:key("enter"), :key("space"), :key("escape"), :mouse(true), :finger(true)]
  shortcuts = commands.map(command => Input.key(command.keys))
  strays = [Input.mouse(false), Input.finger(false)] + shortcuts.filter(it => not closing.has(it))
  closer = each(closing)
  tab = open_page(swept(:old_market))
  tab.set_frame_rate(1)
  await_letter(tab)
  won = saved_journey(tab)

  // The last of these presses begins just before the two seconds are up, and ends after them.
  for held_for in [0ms, 0ms, 1700ms, 500ms] {
    was_disabled = tab.is_disabled("Keep tending")
    give(tab, closer, held_for)
    expect tab.is_visible("Keep tending") and was_disabled
  }

  for stray in strays { give(tab, stray, 0ms) }
  wait(5s)
  expect tab.count(css("dialog")) == 1 and tab.is_visible("Keep tending")
  expect saved_journey(tab) == won and not tab.is_visible("Put it down")

  give(tab, closer, 0ms)
  var closed = won
  closed.close_letter()
  expect tab.count(css("dialog")) == 0 and saved_journey(tab) == closed
}
