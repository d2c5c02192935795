test "a year's seasons make one layer, until grass takes root" {
  var strata = Strata(10)
  strata.settle(12, 1, none)
  strata.settle(15, 1, none)
  strata.settle(22, 1, :lace)
  expect strata.layers == [
    Layer { year: 0, grains: 10 },
    Layer { year: 1, grains: 5 },
    Layer { year: 1, grains: 7, roots: :lace },
  ]
}

test "matches a pile in which each grain has its own label" (seasons: List<(u8, Variety?)>) {
  var strata = Strata(40), pile: List<(Size, Variety?)> = List.filled(40, (0, none))
  for i, (depth, roots) in seasons {
    year = i / 4 + 1
    strata.settle(depth, year, roots)
    while pile.size > depth { _ = pile.pop() }
    while pile.size < depth { pile.push((year, roots)) }
  }

  expect strata.layers.flat_map(it => List.filled(it.grains, (it.year, it.roots))) == pile
}
