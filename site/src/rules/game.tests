import codec
import sha256
import ./caretakers { neglected, tended, with_belt }
import ./samples { level_desert, lone_plot, shaped_desert, with_lone_clump }

test "planting takes a plug and no chore" {
  var game = Game(1)
  for row in 0..3 { game.work(:plant(:lace), Plot(5, row)) }
  expect game.work(:plant(:lace), Plot(5, 3)) fails Refusal.no_plug
  expect (game.plugs_of(:lace), game.plugs_of(:ladder), game.chores) == (0, 3, 4)
}

test "grass goes only on free, unpaved ground" {
  var game = with_lone_clump(:ladder)
  expect game.work(:plant(:lace), lone_plot) fails Refusal.taken
  expect game.work(:plant(:lace), Plot(22, 0)) fails Refusal.paved
  expect game.work(:move(lone_plot), lone_plot) fails Refusal.taken
  expect game.work(:move(Plot(5, 3)), Plot(1, 1)) fails Refusal.no_clump
  game.work(:move(lone_plot), Plot(21, 0))
  expect game.meadow.clumps.keys() == [Plot(21, 0)]
}

test "a plug has to grow before it's divided" {
  var game = with_lone_clump(:ladder)
  expect game.work(:divide(lone_plot), Plot(5, 3)) fails Refusal.too_small
  game = neglected(game, 2)
  expect game.work(:divide(lone_plot), Plot(5, 3)) succeeds
}

test "a job that can't be done anywhere is refused for that, whichever plot it's tried on" {
  var game = with_lone_clump(:ladder)
  game.chores = each(0, 1)
  game.plugs = []
  (job, reason) = each(
    (Job.plant(:lace), Refusal.no_plug),
    (Job.divide(Plot(5, 3)), Refusal.no_clump),
    (Job.move(Plot(5, 3)), Refusal.no_clump),
    (Job.divide(lone_plot), if game.chores == 0 { Refusal.no_chores } else { Refusal.too_small }),
  )
  expect game.hindrance(job) == reason
  expect game.work(job, each(Plot(1, 1), lone_plot, Plot(22, 0))) fails reason
}

test "there are four chores in each season" {
  var game = with_belt(1)
  for row in 6..10 { game.work(:move(Plot(12, row)), Plot(3, row)) }
  expect game.work(:move(Plot(12, 10)), Plot(3, 10)) fails Refusal.no_chores
  game.pass_season()
  game.work(:move(Plot(12, 10)), Plot(3, 10))
  expect game.chores == 3
}

test "a variety that dies out comes back as one plug" {
  var game = Game(1)
  game.work(:plant(:ladder), Plot(5, 5))
  game.plugs = [:lace, :lace]
  game.pass_season()
  expect game.plugs == [:lace, :lace, :patience]
}

type Seed = Int where 0 <= it < 1_000_000

test "README.md's first year works in any new game" (seed: Seed) {
  var game = Game(seed)
  for i in 0..9 { game.work(:plant(Variety.all[i / 3]), Plot(13, 6 + i)) }
  game = neglected(game, 2)
  game.work(:divide(Plot(13, 14)), Plot(13, 15))
  game.pass_season()
  expect game.report?.fortunes.seedlings == 3
  game.pass_season()
  expect game.finds.is_empty()

  // These rows have every Widow's Ladder and Red Patience that was planted.
  for row in [6, 7, 8, 12, 13, 14, 15] {
    plot = Plot(13, row)
    top = game.strata[plot.index()].layers.last() else panic("there's sand")
    expect game.meadow.clumps.has(plot) and top.year == 1 and top.roots is not none
  }
}

test "without grass, the market stays buried" {
  expect neglected(Game(each(1, 2), each(Place.all)), 40).finds.is_empty()
}

test "a place finds its own landmarks, and needs no others for its market day" {
  place = each(Place.all)
  own_plots = landmarks_of(place).flat_map(landmark => landmark.plots())
  game = neglected(shaped_desert(place, plot => if own_plots.has(plot) { 0 } else { 130 }), 1)
  expect game.finds.map(find => find.landmark.place) == List.filled(9, place)
  expect game.is_letter_owed and not Landmark.all.all(landmark => landmark.is_clear(game.sand))
}

test "a tended belt clears the market within six years, and a neglected one doesn't" {
  seed = each(2, 3, 4)
  game = tended(with_belt(seed), 24)
  expect game.clear_count() == 9 and game.finds.size == 9
  expect game.market_day?.next() == game.date
  expect neglected(with_belt(seed), 24).market_day is none
}

test "each clump fares as foretold, and grows by the sand that fell on its own plot" {
  before = tended(with_belt(each(1, 2)), each(0..18))
  after = neglected(before, 1)
  expect after.sand == before.forecast()
  for plot, clump in before.meadow.clumps {
    growth = after.meadow.clumps.get(plot)?.last_growth
    expect (growth is none) == before.is_doomed(plot, after.sand)
    burial = max(clump.cover + after.sand.depth(plot) - before.sand.depth(plot), 0)
    expect growth is none or growth?.burial == burial
  }
}

test "no roots run through the sand that smothered a clump" {
  var game = neglected(level_desert(), 3)
  game.work(:plant(:lace), lone_plot)
  game.pass_season()
  expect game.report?.fortunes.smothered == 1
  expect game.strata[lone_plot.index()].layers.map(layer => (layer.grains, layer.roots))
    == [(300, none), (142, none)]
}

test "a century's game is still small enough to save" {
  expect json.encode(neglected(with_belt(3), 400)).size < 1_000_000
}

test "a century at a later place is small enough to save too" {
  expect json.encode(neglected(tended(with_belt(3, each(:gale_gap, :salt_wells)), 48), 400)).size
    < 1_000_000
}

test "a saved game goes on as it would have" {
  game = tended(with_belt(1), 6)
  expect neglected(json.decode<Game>(json.encode(game)), 2) == neglected(game, 2)
}

// The sand, layers, grass, plugs and finds, five years after a spell of tending.
fn fingerprint(seed: Int) -> Text {
  game = neglected(tended(with_belt(seed), 24), 20)
  ground = json.encode(game.sand) + json.encode(game.strata) + json.encode(game.meadow)
  codec.hex(sha256.sha256(ground + json.encode(game.plugs) + json.encode(game.finds))[..8])
}

// These were taken while the Old Market was the only place, and it has to turn out as it did then.
test fingerprint {
  1       => "507d130e6ff4bb3d"
  2       => "6e0f1dc4a8e51888"
  999_999 => "5d1167afda986a07"
}
