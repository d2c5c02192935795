// The line of advice above the dunes, and the account of the last season below them.
import ./rules/clump { fewest_to_divide }
import ./rules/game { Game, Job, Report }
import ./rules/journey { Journey }
import ./rules/place { Place }
import ./rules/plot { Plot }
import ./rules/sand { Sand }
import ./words { grains }

pub fn instruction(job: Job) -> Text {
  match job {
    :plant(variety) => "Choose a plot inside the stakes for {variety.title}."
    :plant_cutting(_) => "Choose a plot inside the stakes for the cutting. It takes no chore."
    :divide(_) => "Choose a plot for the new piece. It will keep its parent's traits."
    :move(_) => "Choose a plot to move the clump to."
  }
}

// A belt that's begun on plots 18 to 22 builds its dune over the market.
pub fn is_poor_start(game: Game, plot: Plot) -> Bool {
  game.place == :old_market and game.date.seasons_past == 0 and 18 <= plot.column + 1 <= 22
}

table trait_for(place: Place) -> Str? {
  :old_market => none
  :gale_gap   => "climb"
  :salt_wells => "thrift"
}

// The most useful thing to do next.
pub fn advice(journey: Journey, forecast: Sand) -> Text {
  game = journey.game()
  clumps = game.meadow.clumps
  doomed = clumps.count((plot, _) => game.is_doomed(plot, forecast))
  warning = "{doomed.with_noun("clump", "clumps")} marked in red won't last the season."
  if game.place.next() is some(next)
      and journey.is_open(next)
      and journey.game_at(next) is none
      and trait_for(next) is some(wanted) {
    if doomed > 0 {
      return "The road to {next.title} is open, so take cuttings for {wanted}. {warning}"
    }

    return "The road to {next.title} is open. Take cuttings that have the most {wanted}, and see the Road map."
  }

  if clumps.is_empty() and trait_for(game.place) is some(wanted) {
    ending = if journey.satchel.all(it => journey.hindrance(:plant_cutting(it)) is not none) {
      "or go back for cuttings"
    } else {
      "with the cuttings in your Satchel"
    }

    return "{game.place.title} calls for {wanted}. Plant a line across the wind, {ending}."
  }

  if clumps.is_empty() {
    return "A market sleeps under this sand. Pick a grass, and plant a line of it across the wind, inside the stakes."
  }

  if game.date.seasons_past == 0 {
    if not journey.satchel.is_empty() {
      return "Add the cuttings in your Satchel to the line. They take no chore."
    }

    // Gale Gap's first spring is too much for most plugs.
    if game.place == :gale_gap and doomed > 0 {
      return "{warning} Shelter slow climbers behind fast ones."
    }

    if game.plugs.is_empty() { return "Now let the wind blow, and see the grass climb." }
    return "Plant the rest in a line from north to south, and leave its dune room to grow."
  }

  if game.chores == 0 { return "That's a season's work. Let the wind blow." }
  if doomed > 0 { return "{warning} Move what you want to save." }

  if clumps.all((_, clump) => clump.shoots < fewest_to_divide) {
    return "Nothing is big enough to divide yet. Let the wind blow."
  }

  if trait_for(game.place) is some(wanted) {
    return "Divide the clumps that have the most {wanted}, and plant low ground where dust still blows through."
  }

  if game.finds.is_empty() {
    return "Divide your best clumps, and plant wherever dust still blows through."
  }

  "Tall dunes stop catching sand. Carry pieces down to low ground upwind, and widen the belt."
}

pub fn account(report: Report) -> Text {
  kept = report.blown_in - report.blown_out
  balance = if kept < 0 { "lost {(-kept).with_commas()}" } else { "kept {kept.with_commas()}" }
  sand = "{report.date.season().title} blew {grains(report.blown_in)} in and"
    + " {report.blown_out.with_commas()} out, so the map {balance}."

  fortunes = report.fortunes
  events: List<(Int, Text)> = [
    (fortunes.runners, "{fortunes.runners.with_noun("runner", "runners")} took root."),
    (fortunes.seedlings, "{fortunes.seedlings.with_noun("seedling", "seedlings")} came up."),
    (fortunes.starved, "{fortunes.starved.with_noun("clump", "clumps")} starved."),
    (fortunes.smothered, "{fortunes.smothered.with_noun("clump was", "clumps were")} smothered."),
  ]

  ([sand] + events.filter(event => event.0 > 0).map(event => event.1)).join(" ")
}
