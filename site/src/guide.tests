import ./rules/calendar { Date }
import ./rules/caretakers { neglected, stages_of_the_road, tended, with_belt }
import ./rules/meadow { Fortunes }
import ./rules/plot { Plot }
import ./rules/samples { cutting_with, journey_to, lone_plot, with_lone_clump }

test "an account names only what happened" {
  fortunes = Fortunes { starved: 2, smothered: 1, seedlings: 3 }
  report = Report { date: Date { seasons_past: 2 }, blown_in: 2000, blown_out: 3500, fortunes }
  expect account(report)
    == "Autumn blew 2,000 grains in and 3,500 out, so the map lost 1,500."
      + " 3 seedlings came up. 2 clumps starved. 1 clump was smothered."
}

fn advises(game: Game, opening: Str) -> Bool {
  advice(Journey(game), game.forecast()).starts_with(opening)
}

test "the advice follows the game" {
  expect advises(Game(1), "A market sleeps")
  expect advises(with_lone_clump(:ladder), "Plant the rest")
  expect advises(with_belt(1), "Now let the wind blow")
  swamped = journey_to(with_belt(1, :gale_gap))
  expect advice(swamped, swamped.game().forecast()).starts_with("7 clumps marked in red")
  expect advises(neglected(with_belt(1), 2), "Divide your best")
  expect advises(tended(with_belt(1), 12), "Tall dunes")

  var game = neglected(with_lone_clump(:ladder), 1)
  expect advises(game, "Nothing is big enough")
  for row in lone_plot.row..14 { game.work(:move(Plot(10, row)), Plot(10, row + 1)) }
  expect advises(game, "That's a season's work")
}

test "the advice leads along the road, and drops it once it has been taken" {
  expect stages_of_the_road().map(journey => advice(journey, journey.game().forecast())) == [
    "The road to Gale Gap is open, so take cuttings for climb. 1 clump marked in red won't last the season.",
    "The road to Salt Wells is open. Take cuttings that have the most thrift, and see the Road map.",
    "Gale Gap calls for climb. Plant a line across the wind, or go back for cuttings.",
    "Salt Wells calls for thrift. Plant a line across the wind, with the cuttings in your Satchel.",
    "Add the cuttings in your Satchel to the line. They take no chore.",
    "Divide the clumps that have the most thrift, and plant low ground where dust still blows through.",
    "1 clump marked in red won't last the season. Move what you want to save.",
  ]
}

test "the advice doesn't send the player to a cutting that can't be planted here" {
  var journey = journey_to(Game(1, :salt_wells), [cutting_with(20, place: :salt_wells)])
  expect advice(journey, journey.game().forecast()).ends_with("with the cuttings in your Satchel.")
  journey.travel(:gale_gap)
  expect advice(journey, journey.game().forecast()).ends_with("or go back for cuttings.")
}

test "an outlook says when sand will be lost" {
  game = with_lone_clump(:ladder)
  scoured = Sand(game.sand.depths.map(_ => 293))
  expect words.outlook(game, scoured, lone_plot)
    == "This season's wind will strip 7 grains from here, and the clump will weaken."
}

test "an outlook gives a figure just when the sand will change" {
  game = with_lone_clump(:ladder)
  (plot, fresh) = (each(lone_plot, Plot(4, 2)), each(-2..=2))
  outlook = words.outlook(game, Sand(game.sand.depths.map(_ => 300 + fresh)), plot)
  expect outlook.words().list().filter_map(word => word.to_int())
    == if fresh == 0 { [] } else { [fresh.abs()] }
  expect outlook.contains("as it is") == (fresh == 0)
  expect outlook.ends_with(", and the clump will weaken.") == (plot == lone_plot)
}

test "only plots 18 to 22 are a poor start, and only in the Old Market's first season" {
  plot = Plot(each(0..40), 4)
  expect is_poor_start(Game(1), plot) == [17, 18, 19, 20, 21].has(plot.column)
  expect not is_poor_start(
    each(neglected(Game(1), 1), Game(1, :gale_gap), Game(1, :salt_wells)),
    plot,
  )
}
