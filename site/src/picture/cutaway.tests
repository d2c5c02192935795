import ../rules/caretakers { played, tended, with_belt }
import ../rules/game { Game }
import ../rules/plot { Plot, rows }
import ../rules/samples { lone_plot, shaped_desert }

fn tallest_of(game: Game) -> Int { game.sand.depths.max() else panic("the map has plots") }

test "in any place, a winning dune fills half of the cutaway, at one scale for every row" {
  set_time_limit(3m)
  game = played(each(Place.all), :fine, each(1..=16), each(12, 17))
  tallest = tallest_of(game)
  peak = Section(game, Plot.at(game.sand.depths.find(tallest) else panic("it's there")).row)
  expect F64(tallest) * grain_height_in(peak) >= height / 2.0
  if tallest <= 1200 {
    for row in 0..rows {
      expect grain_height_in(Section(game, row)) == grain_height_in(peak)
    }
  }

  if game.place == :salt_wells {
    expect peak.years().count(year => year > 0 and label_column(peak, year) is not none) >= 3
  }
}

test "the first two places' cutaways are scaled for 1,200 grains, and keep labels off the roots" {
  game = tended(with_belt(1, each(Place.old_market, Place.gale_gap)), each(3, 16))
  for row in 0..rows {
    section = Section(game, row)
    tallest = section.cores.map(core => core.strata.depth).max() else 0
    expect grain_height_in(section) == if tallest > 1200 { 192.0 / F64(tallest) } else { 0.16 }
    for year in section.years() {
      core = section.cores[label_column(section, year) else continue]
      expect core.strata.layers.all(layer => layer.year != year or layer.roots is none)
    }
  }
}

// How high 300 grains are drawn in a tall plot's row, and in every other, on a map that's 300 deep.
fn heights_of_300(place: Place, tall: Size) -> (Text, Text) {
  game = shaped_desert(place, plot => if plot == lone_plot { tall } else { 300 })
  heights = List.filled_by(rows, row => (300.0 * grain_height_in(Section(game, row))).to_fixed(1))
  for row in 0..rows { expect row == lone_plot.row or heights[row] == heights[0] }
  (heights[lone_plot.row], heights[0])
}

test heights_of_300 {
  :salt_wells, 500  => ("82.0", "82.0")
  :salt_wells, 820  => ("60.0", "60.0")
  :salt_wells, 1640 => ("30.0", "41.0")
  :gale_gap, 820    => ("48.0", "48.0")
  :gale_gap, 1600   => ("36.0", "48.0")
}
