// The journey that's being played, and everything that changes it.
import storage
import extra/undo
import widgets/dialog
import widgets/toasts
import ./picture/camera { Point }
import ./rules/game { Find, Game, Job }
import ./rules/journey { Journey }
import ./rules/place { Place }
import ./rules/plot { Plot }
import ./rules/refusal { Refusal }
import ./rules/save { read_save }
import ./words

live saved = storage.slot(
  "game",
  Journey(Game(0)),
  from_text: read_save,
  on.outside_change: follow_other_tab(),
)

pub var journey = @saved.found else new_journey()
pub var history = undo.History<Journey>.new(max_steps: 60)

pub live game: Game = @journey.game()
pub live forecast = @game.forecast()

// The plot that's being looked at, and the job that's waiting for somewhere to be done.
pub var chosen = Plot(13, 10)
pub var job: Job? = none

// The arrow keys aim at the chosen plot, and the pointer at whichever plot is under it by now. A
// finger can't hover, so it aims at the plot that it last tapped.
pub type Sight = nowhere | chosen_plot | pointer(Point) | tapped(Plot)
pub var sight = Sight.nowhere

pub live aimed: Plot? = match @sight {
  :nowhere => none
  :chosen_plot => @chosen
  :pointer(point) => plot_under(point)
  :tapped(plot) => if @job is none { none } else { plot }
}

pub var shows_forecast = false

pub type Popup = help | roster | satchel | road
pub var popup: Popup? = none

// The game as it would be if the job in hand were done where it's aimed.
pub live trial = tried_game()
pub live trial_forecast = @trial?.forecast() else @forecast

// With nothing in hand, a clump's leaves count as the clump.
pub fn plot_under(point: Point) -> Plot? {
  ground = camera.plot_at(point, @game.sand)
  clumps = @game.meadow.clumps
  if @job is not none or (ground is some(plot) and clumps.has(plot)) { return ground }
  camera.leaves_at(point, clumps.keys(), @game.sand) else ground
}

fn tried_game() -> Game? {
  var tried = copy @game
  tried.work(try @job, try @aimed) catch _ { return none }
  tried
}

fn new_journey() -> Journey { Journey(Game(Random.below(1_000_000))) }

task warn_of_unreadable_save {
  run while @saved.is_unreadable

  notice = "Your saved game couldn't be read, so it has been set aside."
  toasts.show(notice, kind: :warning, duration: 0s)
}

fn follow_other_tab() {
  found = @saved.found else return

  // If the other tab has only closed the letter, there's no work of its for Undo to erase.
  @journey.close_letter()
  if @journey == found { return }

  @journey = found
  @history.clear()
  @job = none

  // A question that's still open was about the journey as it stood before.
  begin_again.stop()
}

// Every step is saved, can be undone, and puts down the job in hand.
fn go_on_to(take next: Journey) {
  @job = none
  @history.record(replace(edit @journey, next))
  @saved.set(@journey)
}

// Makes the change as one step. If it's refused, this says why and gives false, and nothing has
// changed, not even the job in hand.
fn try_step(change: fn(edit Journey) fails Refusal) -> Bool {
  var next = @journey
  change(edit next) catch refusal {
    refuse(refusal)
    return false
  }

  go_on_to(next)
  true
}

fn refuse(refusal: Refusal) { toasts.show(words.excuse(refusal)) }

pub fn take_back() {
  @job = none
  was_closed = @game.has_closed_letter()
  if not @history.undo(edit @journey) { return }

  // The step may have been recorded while the letter was still owed.
  if was_closed { @journey.close_letter() }
  @saved.set(@journey)
}

// This isn't a step for Undo.
pub fn close_letter() {
  @journey.close_letter()
  @saved.set(@journey)
}

pub action start_over() {
  skip if running

  detail = "The whole journey begins again. The sand will bury every market and its grass,"
    + " the road will shut, and the satchel will be empty."
  if await dialog.confirm("Start over?", detail: detail, accept: "Bury it", is_destructive: true) {
    go_on_to(new_journey())
  }
}

pub action begin_again() {
  skip if running

  is_sure = await dialog.confirm(
    "Begin {@journey.here.title} again?",
    detail: words.fresh_try(@journey),
    accept: "Begin again",
    is_destructive: true,
  )
  if is_sure and try_step(next => next.begin_again()) { @popup = none }
}

pub fn travel(to: Place) {
  if try_step(next => next.travel(to)) { @popup = none }
}

pub fn pass_season() {
  _ = try_step(next => {
    next.pass_season()
    announce(next.game().finds[@game.finds.size..])
  })
}

// A fourth toast would push out the first, so if there are more than three finds, they share.
fn announce(finds: [Find]) {
  if finds.is_empty() { return }
  news = finds.map(find => "The {find.landmark.title} is clear. {words.story(find.landmark)}")
  for shared in news.chunks(news.size.ceil_div(3)) {
    toasts.show(shared.join(" "), kind: :success, duration: 9s * shared.size)
  }
}

pub fn show(wanted: Popup?) { @popup = wanted }

// Taking up the job that's already in hand puts it down.
pub fn take_up(wanted: Job) {
  if @journey.hindrance(wanted) is some(refusal) { return refuse(refusal) }
  @job = if @job == wanted { none } else { wanted }
  if @sight is :tapped(_) { @sight = :nowhere }
  Window.focus("dunes")
}

pub fn take_cutting() {
  if try_step(next => next.take_cutting(@chosen)) { tell_satchel_count() }
}

// Only a toast that has a button can be taken down, which restarting its action does.
action tell_satchel_count() {
  restart if running

  notice = "The satchel now holds {@journey.satchel.size.with_noun("cutting", "cuttings")}."
  _ = await toasts.show_with_button(notice, "OK", duration: 5s)
}

pub fn throw_away(slot: Size) { _ = try_step(next => next.throw_away(slot)) }

pub fn put_down() { @job = none }

pub fn aim(wanted: Sight) { @sight = wanted }

pub fn toggle_forecast() { @shows_forecast = not @shows_forecast }

pub fn choose(plot: Plot) { @chosen = plot }

// Chooses the plot, and does the job that's in hand there.
pub fn work_on(plot: Plot) {
  in_hand = @job else return choose(plot)
  if not try_step(next => next.work(in_hand, plot)) { return }
  @chosen = plot

  // The next plug of the same grass is taken up, for as long as there is one.
  if in_hand is :plant(_) and @game.hindrance(in_hand) is none { @job = in_hand }
}

// With a job in hand, the first tap aims, and a second on the same plot does the job.
pub fn tap(plot: Plot) {
  if @job is none or @sight == :tapped(plot) {
    @sight = :nowhere
    return work_on(plot)
  }

  @sight = :tapped(plot)
  if @game.meadow.obstacle(plot) is some(refusal) { refuse(refusal) }
}
