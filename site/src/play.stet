// The game that's being played, and everything that changes it.
import widgets/toasts
import ./rules/game { Game, Job }
import ./rules/plot { Plot }
import ./words

pub var game = Game(Random.below(1_000_000))

// The plot that's being looked at, and the job that's waiting for somewhere to be done.
pub var chosen = Plot(13, 10)
pub var job: Job? = none

pub fn pass_season() {
  @job = none
  @game.pass_season()
}

// Taking up the job that's already in hand puts it down.
pub fn take_up(wanted: Job) {
  if @game.hindrance(wanted) is some(refusal) { return toasts.show(words.excuse(refusal)) }
  @job = if @job == wanted { none } else { wanted }
}

pub fn put_down() { @job = none }

pub fn choose(plot: Plot) { @chosen = plot }

// Chooses the plot, and does the job that's in hand there.
pub fn work_on(plot: Plot) {
  in_hand = @job else return choose(plot)
  @game.work(in_hand, plot) catch refusal { return toasts.show(words.excuse(refusal)) }
  @chosen = plot
  if in_hand is not :plant(_) or @game.hindrance(in_hand) is not none { @job = none }
}
