// Ways to play, for the tests that need a game in progress.
import random { Rng }
import ./game { Game, Job }
import ./journey { Journey }
import ./place { Place }
import ./plot { Plot, all_plots }
import ./samples { at_gale_gap, cutting_with, journey_of, journey_to, lone_plot, won_game }
import ./traits { Traits, Variety }

// Plants the nine plugs in a line on plot 13, and lets the wind blow.
pub fn play_belt(edit journey: Journey, seasons: Int) {
  for i in 0..9 { journey.work(:plant(Variety.all[i % 3]), Plot(12, 6 + i)) }
  for _ in 0..seasons { journey.pass_season() }
}

// A new game with just that belt planted.
pub fn with_belt(seed: Int, place: Place = :old_market) -> Game {
  var journey = journey_to(Game(seed, place))
  play_belt(edit journey, 0) catch _ { panic("the plots are free") }
  journey.game()
}

pub fn neglected(take game: Game, seasons: Int) -> Game {
  var later = game
  for _ in 0..seasons { later.pass_season() }
  later
}

// Each chore divides the largest clump into the row that has the least grass, near `column`.
pub fn tended(take game: Game, seasons: Int, column: Int = 17) -> Game {
  var later = game
  for _ in 0..seasons {
    if later.market_day is not none { break }
    for _ in 0..later.chores { mend_gap(edit later, column) }
    later.pass_season()
  }

  later
}

fn mend_gap(edit game: Game, column: Int) {
  clumps = game.meadow.clumps
  from = clumps.keys().max_by(plot => clumps.get(plot)?.shoots else 0) else return
  game.work(:divide(from), widest_gap(game, column) else return) catch _ { return }
}

// A low, free plot near this column, in the row that has the least grass.
fn widest_gap(game: Game, column: Int) -> Plot? {
  clumps = game.meadow.clumps
  free = all_plots.filter(plot => 3 <= plot.row <= 17 and game.meadow.obstacle(plot) is none)
  in_row = List.filled_by(20, row => clumps.count((plot, _) => plot.row == row))
  free.min_by(plot => (in_row[plot.row], game.sand.depth(plot) / 600, (plot.column - column).abs()))
}

// A game that will be won by letting the wind blow once more.
pub fn on_the_eve() -> Game {
  var game = with_belt(2)
  while neglected(game, 1).market_day is none { game = tended(game, 1) }
  game
}

// Plants that cutting on the first free plot, and gives the plot.
pub fn plant_from(edit journey: Journey, slot: Size) -> Plot {
  plot = all_plots.first_where(it => journey.game().meadow.obstacle(it) is none)
    else panic("there's room")
  journey.work(:plant_cutting(copy journey.satchel[slot]), plot)
  plot
}

// Six cuttings with these shoots are planted at Gale Gap, and two of 30 have been fetched since.
pub fn overladen(shoots: [Int] = [11, 12, 13, 14, 15, 16]) -> Journey {
  var journey = at_gale_gap(shoots)
  for _ in 0..6 { _ = plant_from(edit journey, 0) }
  journey.travel(:old_market)
  for row in 0..2 { journey.take_cutting(Plot(0, row)) }
  journey.travel(:gale_gap)
  journey
}

// A journey at each point where the road or the satchel changes the advice.
pub fn stages_of_the_road() -> List<Journey> {
  var won = tended(with_belt(2), 24)
  won.close_letter()
  behind: List<Game> = [won, won_game(:gale_gap)]
  cutting = cutting_with(20)
  var journey = journey_of(behind + [Game(1, :salt_wells)], [cutting, cutting])
  var stages: List<Journey> = [
    Journey(won),
    journey_of(behind),
    journey_of([won, Game(1, :gale_gap)]),
    journey,
  ]
  journey.work(:plant_cutting(cutting), lone_plot)
  stages.push(journey)
  journey.pass_season()
  stages.push(journey)
  journey.travel(:old_market)
  stages + [journey]
}

pub type Luggage = fine | inherited

// Fine cuttings are from seedlings of any grass, with a 9 in the trait that the place calls for.
fn packed(luggage: Luggage, place: Place, edit rng: Rng) -> List<Traits> {
  List.filled_by(6, i => {
    if luggage == :inherited { return Variety.all[i % 3].traits() }
    drawn = Variety.all[rng.below(3)].traits().of_seedling(edit rng)
    if place == :gale_gap { Traits { ..drawn, climb: 9 } } else { Traits { ..drawn, thrift: 9 } }
  })
}

// The cuttings and the plugs go in one line across the wind, in a drawn order.
fn arrive(place: Place, luggage: Luggage, seed: Int) -> Game {
  var game = Game(seed, place), rng = random.new(-seed)
  var jobs: List<Job> = game.plugs.map(variety => Job.plant(variety))
  for traits in packed(luggage, place, edit rng) {
    jobs.push(:plant_cutting(cutting_with(20, traits: traits)))
  }

  rng.shuffle(edit jobs)
  for i, job in jobs {
    game.work(job, Plot(12, 3 + i)) catch _ { panic("the plot is free") }
  }

  game
}

// The best clump has the most of the place's trait, and then the most shoots.
fn divide_best(edit game: Game, column: Int) {
  large = game.meadow.clumps.filter((_, clump) => clump.shoots >= 16)
  from = large.keys().max_by(plot => {
    clump = large.get(plot) else panic("it's one of the keys")
    (if game.place == :gale_gap { clump.traits.climb } else { clump.traits.thrift }, clump.shoots)
  }) else return

  game.work(:divide(from), widest_gap(game, column) else return) catch _ {
    panic("it can be divided")
  }
}

// Plays until the place is won, or for twelve years.
pub fn played(place: Place, luggage: Luggage, seed: Int, column: Int) -> Game {
  var game = arrive(place, luggage, seed)
  for _ in 0..48 {
    for _ in 0..4 { divide_best(edit game, column) }
    game.pass_season()
    if game.market_day is not none { break }
  }

  game
}
