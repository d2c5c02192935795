import ../guide
import ../play
import ../words

const legend =
  "Blue triangles point up where sand will settle, and red ones down where it will blow away."

// While a job is in hand, this says how it would turn out on the plot that's aimed at.
live hint = if play.trial is some(trial) and play.aimed is some(plot) {
  words.outlook(trial, play.trial_forecast, plot)
} else if play.job is some(job) {
  guide.instruction(job)
} else {
  guide.advice(play.journey, play.forecast)
}

pub view Hint() {
  <div class="hint" class.busy={play.job is not none}>
    <p role="status">{@hint}</p>
    if play.job is not none {
      <button class="small" on.click={play.put_down()}>"Put it down"</button>
    }
    // The pointer rests on the label, and the focus goes to the switch.
    <label data-tip={legend}>
      <input
        type="checkbox"
        role="switch"
        data-tip={legend}
        checked={play.shows_forecast}
        on.change={play.toggle_forecast()}
      />
      "Forecast"
    </label>
  </div>
}

// These lie over the sky, so that the map doesn't move under a finger when one comes.
pub view Cautions() {
  <div class="cautions" role="status">
    if play.job is not none and play.aimed is some(plot) and guide.is_poor_start(play.game, plot) {
      <p class="danger">
        "Too near the market: a dune here would bury it. Start further upwind, to the left."
      </p>
    }
    if play.trial is not none and play.sight is :tapped(_) {
      <p>"Tap the same plot again to plant."</p>
    }
  </div>
}

pub view Account() {
  <p class="account" role="status">
    if play.game.report is some(report) { {guide.account(report)} }
  </p>
}
