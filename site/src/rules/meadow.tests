const home = Plot(10, 10)
const away = Plot(5, 3)

fn planted(variety: Variety) -> Meadow {
  var meadow = Meadow()
  meadow.plant(variety, home)
  meadow
}

// A season in which every plot gains the same sand.
fn feed(edit meadow: Meadow, grains: Size, season: Season = :spring, seed: Int = 1) -> Fortunes {
  var rng = random.new(seed)
  (before, after) = (Sand(List.filled(plot_count, 0)), Sand(List.filled(plot_count, grains)))
  meadow.live_through(season, before, after, edit rng)
}

test "a plug that has grown to 16 shoots divides into two of 8" {
  var meadow = planted(:ladder)
  _ = feed(edit meadow, 75)
  meadow.divide(home, away)
  expect meadow.clumps.values().map(it => (it.origin, it.shoots))
    == [(:inherited, 8), (:division, 8)]
}

test "a clump slows the wind on its plot, and half as much on either side" {
  drag = planted(:ladder).drag()
  expect drag.filter(it => it > 0) == [22, 44, 22] and drag[home.index()] == 44
}

test "a full clump sends a runner with its own traits to the next plot" {
  var meadow = planted(:lace)
  expect [1, 2, 3, 4, 5].map(_ => feed(edit meadow, 40).runners) == [0, 0, 0, 0, 1]
  for plot, clump in meadow.clumps {
    expect plot == home or (plot.touches(home) and clump.origin == :runner)
    expect clump.traits == Variety.lace.traits() and clump.shoots == 30
  }
}

test "runners come only in spring, and only from keen spreaders" {
  var lace = planted(:lace), ladder = planted(:ladder)
  for _ in 0..12 {
    expect feed(edit lace, 40, :summer).runners == 0 and feed(edit ladder, 40).runners == 0
  }

  expect lace.clumps.get(home)?.shoots == 60 and ladder.clumps.get(home)?.shoots == 60
}

test "the dead are counted and cleared away" {
  var hungry = planted(:lace), swamped = planted(:lace)
  expect [1, 2, 3, 4].map(_ => feed(edit hungry, 0).starved) == [0, 0, 0, 1]
  expect feed(edit swamped, 200) == Fortunes { smothered: 1 }
  expect hungry.clumps.is_empty() and swamped.clumps.is_empty()
}

test "only a strong clump seeds, only in autumn, and its seedlings differ" {
  (season, is_strong) = (each(Season.all), each(true, false))
  var seedlings = List<Clump>()
  for seed in 0..20 {
    var meadow = planted(:ladder)
    if is_strong { _ = feed(edit meadow, 100) }
    _ = feed(edit meadow, 100, season, seed)
    seedlings.append(meadow.clumps.values().filter(clump => clump.origin == :seedling))
  }

  expect seedlings.is_empty() == (season != :autumn or not is_strong)
  expect seedlings.is_empty() or seedlings.any(clump => clump.traits != Variety.ladder.traits())
}

test "three seedlings come up among many strong clumps" {
  var meadow = Meadow()
  for row in 5..14 { meadow.plant(:patience, Plot(10, row)) }
  _ = feed(edit meadow, 60, :summer)
  expect feed(edit meadow, 60, :autumn, each(0..10)) == Fortunes { seedlings: 3 }
  expect meadow.clumps.count((_, clump) => clump.origin == :seedling) == 3
}
