import ../rules/caretakers { neglected, with_belt }

test "the clumps on an old game's tallest dune are in the picture" {
  game = neglected(with_belt(3), 349)
  expect game.meadow.clumps.any((plot, _) => plot.row == 0 and game.sand.depth(plot) > 2200)
  for plot, _ in game.meadow.clumps { expect center(plot, F64(game.sand.depth(plot))).y > 0.0 }
}

test "however deep its sand, a plot is in the picture with room for its leaves, and can be clicked" (
  plot: Plot,
  depth: u32,
) {
  middle = center(plot, F64(depth))
  expect 0.0 < middle.x < width and 45.0 < middle.y < height
  expect plot_at(middle, Sand(all_plots.map(_ => depth))) == plot
  expect center(plot, F64(depth / 2)).y >= middle.y
}
