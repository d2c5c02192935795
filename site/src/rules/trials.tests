// Whole games at the later places, to see that it pays to carry the right grass there.
import random { Rng }
import ./caretakers { cutting_of, seedling, widest_gap }
import ./game { Game, Job }
import ./place { Place }
import ./plot { Plot }
import ./traits { Traits, Variety }

pub type Luggage = fine | inherited

// Fine cuttings are from seedlings of any grass, with a 9 in the trait that the place calls for.
fn packed(luggage: Luggage, place: Place, edit rng: Rng) -> List<Traits> {
  List.filled_by(6, i => {
    if luggage == :inherited { return Variety.all[i % 3].traits() }
    drawn = Variety.all[rng.below(3)].traits().of_seedling(edit rng)
    if place == :gale_gap { Traits { ..drawn, climb: 9 } } else { Traits { ..drawn, thrift: 9 } }
  })
}

// The cuttings and the plugs go in one line across the wind, in a drawn order.
fn arrive(place: Place, luggage: Luggage, seed: Int) -> Game {
  var game = Game(seed, place), rng = random.new(-seed)
  var jobs: List<Job> = game.plugs.map(variety => Job.plant(variety))
  for traits in packed(luggage, place, edit rng) {
    jobs.push(:plant_cutting(cutting_of(seedling(traits, 40, 85))))
  }

  rng.shuffle(edit jobs)
  for i, job in jobs {
    game.work(job, Plot(12, 3 + i)) catch _ { panic("the plot is free") }
  }

  game
}

// The best clump has the most of the place's trait, and then the most shoots.
fn divide_best(edit game: Game, column: Int) {
  large = game.meadow.clumps.filter((_, clump) => clump.shoots >= 16)
  from = large.keys().max_by(plot => {
    clump = large.get(plot) else panic("it's one of the keys")
    (if game.place == :gale_gap { clump.traits.climb } else { clump.traits.thrift }, clump.shoots)
  }) else return

  game.work(:divide(from), widest_gap(game, column) else return) catch _ {
    panic("it can be divided")
  }
}

// Plays until the place is won, or for twelve years.
pub fn played(place: Place, luggage: Luggage, seed: Int, column: Int) -> Game {
  var game = arrive(place, luggage, seed)
  for _ in 0..48 {
    for _ in 0..4 { divide_best(edit game, column) }
    game.pass_season()
    if game.market_day is not none { break }
  }

  game
}

const games_a_trial = 20

data Score { wins: Int, seasons: Int }

fn Score.new(place: Place, luggage: Luggage, column: Int) -> Score {
  ends = List.filled_by(games_a_trial, i => played(place, luggage, i + 1, column).seasons_to_win())
  wins = ends.filter_map(seasons => seasons)
  Score { wins: wins.size, seasons: wins.sum() }
}

fn Score.mean(self) -> F64 { F64(@seasons) / F64(@wins) }

fn Score.figures(self) -> Text { "{@wins} in {@mean().to_fixed(1)}" }

test "fine cuttings win four games in five, and twice as often or a year sooner" {
  set_time_limit(3m)

  // README.md gives these figures. The pieces go near the column, in the first line or behind it.
  (place, column, figures) = each(
    (Place.gale_gap, 12, "20 in 13.8, 20 in 22.3"),
    (Place.gale_gap, 17, "20 in 11.6, 11 in 22.4"),
    (Place.salt_wells, 12, "20 in 31.1, 7 in 42.0"),
    (Place.salt_wells, 17, "20 in 27.8, 4 in 39.5"),
  )
  (fine, inherited) = (Score(place, :fine, column), Score(place, :inherited, column))
  expect 5 * fine.wins >= 4 * games_a_trial
  expect fine.wins >= 2 * inherited.wins or fine.mean() + 4.0 <= inherited.mean()
  expect "{fine.figures()}, {inherited.figures()}" == figures
}
