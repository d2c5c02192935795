import ./caretakers {
  celebrated, cutting_of, fine_traits, journey_of, lone_plot, seedling, swept, with_seedling,
}
import ./traits { Variety }

fn open_places(journey: Journey) -> List<Place> {
  Place.all.filter(place => journey.is_open(place))
}

test "closing a place's letter opens the road to the next, and no further" {
  var journey = Journey(swept(:old_market))
  expect journey.travel(:gale_gap) fails Refusal.road_shut
  journey.pass_season()
  expect journey.travel(:gale_gap) fails Refusal.letter_owed
  expect open_places(journey) == [:old_market]
  journey.close_letter()
  expect open_places(journey) == [:old_market, :gale_gap]
  expect journey.travel(:salt_wells) fails Refusal.road_shut
  journey.travel(:gale_gap)
  expect journey.game() == Game(1, :gale_gap)
}

test "there's no going back while a letter is owed" {
  var journey = journey_of([celebrated(swept(:old_market)), swept(:gale_gap)])
  journey.pass_season()
  expect journey.travel(:old_market) fails Refusal.letter_owed
  journey.close_letter()
  journey.travel(:old_market)
  journey.travel(:salt_wells)
  expect journey.game() == Game(1, :salt_wells)
}

test "a place stands still while the caretaker is away" {
  home = celebrated(swept(:old_market))
  var journey = Journey(home)
  journey.travel(:gale_gap)
  journey.work(:plant(:ladder), Plot(5, 5))
  for _ in 0..6 { journey.pass_season() }
  away = copy journey.game()
  journey.travel(:old_market)
  expect journey.game() == home
  journey.travel(:gale_gap)
  expect journey.game() == away and away.date.title() == "Autumn, year 2"
}

test "a cutting keeps its figures for eight seasons, and is planted for no chore" {
  var journey = Journey(with_seedling(Game(1), 41))
  journey.take_cutting(lone_plot)
  expect journey.game().meadow.clumps.get(lone_plot)?.shoots == 21 and journey.game().chores == 3

  for _ in 0..8 { journey.pass_season() }
  journey.work(:plant(:lace), Plot(0, 0))
  for row in 0..4 { journey.work(:move(Plot(0, row)), Plot(0, row + 1)) }
  cutting = copy journey.satchel[0]
  journey.work(:plant_cutting(cutting), Plot(3, 3))
  clump = journey.game().meadow.clumps.get(Plot(3, 3)) else panic("it was planted")
  expect (clump.traits, clump.shoots, clump.vigor) == (fine_traits, 20, 85)
  expect journey.satchel.is_empty() and journey.game().chores == 0
  expect journey.work(:plant_cutting(cutting), Plot(4, 4)) fails Refusal.no_cutting
}

test "a cutting needs a clump with 16 shoots" {
  var small = Journey(with_seedling(Game(1), 15)), enough = Journey(with_seedling(Game(1), 16))
  expect small.take_cutting(lone_plot) fails Refusal.too_small_to_cut
  expect enough.take_cutting(Plot(0, 0)) fails Refusal.no_clump
  enough.take_cutting(lone_plot)
  expect enough.satchel.map(cutting => cutting.clump.shoots) == [8]
}

test "of two cuttings that are alike, planting takes just one" {
  twin = cutting_of(seedling(fine_traits, 40, 85))
  var journey = journey_of([Game(1)], [twin, twin])
  journey.work(:plant_cutting(twin), lone_plot)
  expect journey.satchel == [twin]
}

test "a variety that dies out comes back as one plug, whatever is in the satchel" {
  lace = cutting_of(seedling(Variety.lace.traits(), 40, 85))
  var journey = journey_of([Game(1)], [lace])

  // A wall of other grass takes all of their sand.
  wall = cutting_of(seedling(fine_traits, 60, 100))
  for column in 4..8 {
    for row in 5..16 {
      journey.games[0].work(:plant_cutting(wall), Plot(column, row))
    }
  }

  for row in 9..12 { journey.work(:plant(:lace), Plot(12, row)) }
  while journey.game().meadow.clumps.any((_, clump) => clump.traits.variety == :lace) {
    expect journey.game().plugs_of(:lace) == 0
    journey.pass_season()
  }

  expect journey.game().report?.fortunes.smothered == 0
  expect journey.game().plugs_of(:lace) == 1 and journey.satchel == [lace]
}

// Plants the nine plugs in a line on plot 13, and lets the wind blow.
pub fn play_belt(edit journey: Journey, seasons: Int) {
  for i in 0..9 { journey.work(:plant(Variety.all[i % 3]), Plot(12, 6 + i)) }
  for _ in 0..seasons { journey.pass_season() }
}

test "a place that's begun again is as it was found, and the same play turns out the same" (
  seed: u8,
) {
  place = each(Place.all)
  var journey = Journey(Game(seed))
  if place.previous() is some(previous) {
    journey = journey_of(Place.all[..=Int(previous)].map(it => celebrated(swept(it))))
    journey.travel(place)
  }

  arrival = copy journey
  play_belt(edit journey, 6)
  first_try = copy journey
  journey.begin_again()
  expect journey == arrival
  play_belt(edit journey, 6)
  expect journey == first_try
}

test "a place can't be begun again from its winning season on" {
  var journey = Journey(swept(:old_market))
  journey.pass_season()
  expect journey.begin_again() fails Refusal.already_won
  journey.close_letter()
  journey.travel(:gale_gap)
  expect journey.can_begin_again()
  journey.travel(:old_market)
  expect journey.begin_again() fails Refusal.already_won
}
