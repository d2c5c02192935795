import ./plot { plot_count }

const desert_depth = Place.old_market.desert_depth

// A year over level desert, with a belt of grass down column 10.
fn after_a_year(belt_drag: Percent) -> Sand {
  var sand = Sand(List.filled(plot_count, desert_depth)), rng = random.new(1)
  drag: List<Percent> = all_plots.map(plot => if plot.column == 10 { belt_drag } else { 0 })
  for season in Season.all { blow(edit sand, :old_market, season, drag, edit rng) }
  sand
}

test "a gust passes over every plot once" (seed: u8) {
  var rng = random.new(seed)
  crossed = tracks(sidesteps(each(-12, 0, 12), edit rng)).flat_map(track => track.plots)
  expect crossed.sorted_by(plot => plot.index()) == all_plots
}

test "bare, level desert loses as much as it gains" {
  sand = after_a_year(0)
  expect sand.depths.all(depth => depth == desert_depth)
  expect sand.blown_in == sand.blown_out and sand.blown_in >= 58 * 20 * 100
}

test "grass collects sand, and the ground far behind it is scoured" {
  sand = after_a_year(70)
  expect sand.depth(Plot(3, 10)) == desert_depth
  expect sand.depth(Plot(10, 10)) > desert_depth + 150
  expect sand.depth(Plot(20, 10)) < desert_depth - 10
  expect sand.depth(Plot(35, 10)) < desert_depth - 10
}

test "thicker grass collects more" {
  expect after_a_year(70).depth(Plot(10, 10)) > after_a_year(30).depth(Plot(10, 10))
}

test "the ground that a clump clears lies to its north in spring, and to its south in autumn" {
  (season, side) = each((Season.spring, -1), (Season.autumn, 1))
  var sand = Sand(List.filled(plot_count, desert_depth)), rng = random.new(each(1, 2, 3))
  drag: List<Percent> = all_plots.map(plot => if plot == Plot(10, 10) { 70 } else { 0 })
  blow(edit sand, :old_market, season, drag, edit rng)
  lowest = all_plots.filter(plot => plot.column == 30).min_by(plot => sand.depth(plot))
  expect lowest is some(plot) and (plot.row - 10) * side > 0
}

test "a season wears down a spire" {
  var sand = Sand(all_plots.map(plot => if plot == Plot(10, 10) { 2000 } else { desert_depth }))
  var rng = random.new(1)
  blow(edit sand, :old_market, :summer, List.filled(plot_count, 0), edit rng)
  expect sand.depth(Plot(10, 10)) - sand.depth(Plot(10, 9)) <= steepest + 10
  expect sand.depth(Plot(10, 9)) > desert_depth + 100
}
