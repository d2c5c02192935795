import ./plot { Sidestep, all_plots, columns }

fn level(depth: Grains) -> Sand { Sand(List.filled(plot_count, depth)) }

fn slanting(sidestep: Sidestep) -> Track { Track(Plot(0, 2), List.filled(columns, sidestep)) }

test "a track ends at whichever edge it meets" {
  expect slanting(0).plots.last() == Plot(39, 2)
  expect slanting(1).plots.last() == Plot(17, 19)
  expect slanting(-1).plots == [Plot(0, 2), Plot(1, 1), Plot(2, 0)]
}

test "the edge is the outermost ring of plots" {
  expect all_plots.count(plot => plot.is_on_edge()) == 2 * 40 + 2 * 18
  expect not Plot(each(1, 38), each(1, 18)).is_on_edge()
  expect all_plots.count(plot => plot.touches(Plot(5, 5))) == 8
}

test "a gust can't drop more than it carries" {
  var sand = level(5)
  sand.carry(slanting(0), 10, (_, _, _) => 4)
  expect sand.depths[80..84] == [9, 9, 7, 5]
  expect (sand.blown_in, sand.blown_out) == (10, 0)
}

test "a gust can't lift more than lies there, and takes it off the map" {
  var sand = level(5)
  sand.carry(slanting(-1), 10, (_, _, _) => -99)
  expect sand.depths.count(depth => depth == 0) == 3
  expect (sand.blown_in, sand.blown_out) == (10, 25)
}

test "only a steep pile slumps, whichever side it's on" {
  var sand = level(0)
  sand.carry(slanting(0), 31, (_, _, load) => load)
  sand.slump(Plot(0, 2), Plot(1, 2), 31)
  expect sand.depths[80..82] == [31, 0]
  sand.slump(Plot(0, 2), Plot(1, 2), 20)
  expect sand.depths[80..82] == [26, 5]
  sand.slump(Plot(1, 2), Plot(0, 2), 11)
  expect sand.depths[80..82] == [21, 10]
}
