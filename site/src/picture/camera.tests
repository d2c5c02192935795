import ../rules/caretakers { neglected, with_belt }

test "the clumps on an old game's tallest dune are in the picture" {
  game = neglected(with_belt(3), 349)
  expect game.meadow.clumps.any((plot, _) => plot.row == 0 and game.sand.depth(plot) > 2200)
  for plot, _ in game.meadow.clumps { expect center(plot, F64(game.sand.depth(plot))).y > 0.0 }
}
