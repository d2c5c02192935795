// Whole games at the later places, to see that it pays to carry the right grass there.
import ./caretakers { Luggage, played }
import ./place { Place }

const games_a_trial = 20

data Score { wins: Int, seasons: Int }

fn Score.new(place: Place, luggage: Luggage, column: Int) -> Score {
  ends = List.filled_by(games_a_trial, i => played(place, luggage, i + 1, column).seasons_to_win())
  wins = ends.filter_map(seasons => seasons)
  Score { wins: wins.size, seasons: wins.sum() }
}

fn Score.mean(self) -> F64 { F64(@seasons) / F64(@wins) }

fn Score.figures(self) -> Text { "{@wins} in {@mean().to_fixed(1)}" }

test "fine cuttings win four games in five, and twice as often or a year sooner" {
  set_time_limit(3m)

  // README.md gives these figures. The pieces go near the column, in the first line or behind it.
  (place, column, figures) = each(
    (Place.gale_gap, 12, "20 in 13.8, 20 in 22.3"),
    (Place.gale_gap, 17, "20 in 11.6, 11 in 22.4"),
    (Place.salt_wells, 12, "20 in 31.1, 7 in 42.0"),
    (Place.salt_wells, 17, "20 in 27.8, 4 in 39.5"),
  )
  (fine, inherited) = (Score(place, :fine, column), Score(place, :inherited, column))
  expect 5 * fine.wins >= 4 * games_a_trial
  expect fine.wins >= 2 * inherited.wins or fine.mean() + 4.0 <= inherited.mean()
  expect "{fine.figures()}, {inherited.figures()}" == figures
}
