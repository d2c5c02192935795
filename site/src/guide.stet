// The line of advice above the dunes, and the account of the last season below them.
import ./rules/clump { fewest_to_divide }
import ./rules/game { Game, Job, Report }
import ./rules/plot { Plot }
import ./rules/sand { Sand }
import ./words { grains }

pub fn instruction(job: Job) -> Text {
  match job {
    :plant(variety) => "Choose a plot inside the stakes for {variety.title}."
    :plant_cutting(_) => "Choose a plot inside the stakes for the cutting. It takes no chore."
    :divide(_) => "Choose a plot for the new piece. It will keep its parent's traits."
    :move(_) => "Choose a plot to move the clump to."
  }
}

// A belt that's begun on plots 18 to 22 builds its dune over the market.
pub fn is_poor_start(game: Game, plot: Plot) -> Bool {
  game.place == :old_market and game.date.seasons_past == 0 and 18 <= plot.column + 1 <= 22
}

// The most useful thing to do next.
pub fn advice(game: Game, forecast: Sand) -> Text {
  clumps = game.meadow.clumps
  if clumps.is_empty() {
    return "A market sleeps under this sand. Pick a grass, and plant a line of it across the wind, inside the stakes."
  }

  if game.date.seasons_past == 0 {
    if game.plugs.is_empty() { return "Now let the wind blow, and see the grass climb." }
    return "Plant the rest in a line from north to south, and leave its dune room to grow."
  }

  if game.chores == 0 { return "That's a season's work. Let the wind blow." }
  doomed = clumps.count((plot, _) => game.is_doomed(plot, forecast))
  if doomed > 0 {
    return "{doomed.with_noun("clump", "clumps")} marked in red won't last the season. Move what you want to save."
  }

  if clumps.all((_, clump) => clump.shoots < fewest_to_divide) {
    return "Nothing is big enough to divide yet. Let the wind blow."
  }

  if game.finds.is_empty() {
    return "Divide your best clumps, and plant wherever dust still blows through."
  }

  "Tall dunes stop catching sand. Carry pieces down to low ground upwind, and widen the belt."
}

pub fn account(report: Report) -> Text {
  kept = report.blown_in - report.blown_out
  balance = if kept < 0 { "lost {(-kept).with_commas()}" } else { "kept {kept.with_commas()}" }
  sand = "{report.date.season().title} blew {grains(report.blown_in)} in and"
    + " {report.blown_out.with_commas()} out, so the map {balance}."

  fortunes = report.fortunes
  events: List<(Int, Text)> = [
    (fortunes.runners, "{fortunes.runners.with_noun("runner", "runners")} took root."),
    (fortunes.seedlings, "{fortunes.seedlings.with_noun("seedling", "seedlings")} came up."),
    (fortunes.starved, "{fortunes.starved.with_noun("clump", "clumps")} starved."),
    (fortunes.smothered, "{fortunes.smothered.with_noun("clump was", "clumps were")} smothered."),
  ]

  ([sand] + events.filter(event => event.0 > 0).map(event => event.1)).join(" ")
}
