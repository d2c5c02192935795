import ./caretakers { celebrated, journey_of, swept }

fn open_places(journey: Journey) -> List<Place> {
  Place.all.filter(place => journey.is_open(place))
}

test "closing a place's letter opens the road to the next, and no further" {
  var journey = Journey(swept(:old_market))
  expect journey.travel(:gale_gap) fails Refusal.road_shut
  journey.pass_season()
  expect journey.travel(:gale_gap) fails Refusal.letter_owed
  expect open_places(journey) == [:old_market]
  journey.close_letter()
  expect open_places(journey) == [:old_market, :gale_gap]
  expect journey.travel(:salt_wells) fails Refusal.road_shut
  journey.travel(:gale_gap)
  expect journey.game() == Game(1, :gale_gap)
}

test "there's no going back while a letter is owed" {
  var journey = journey_of([celebrated(swept(:old_market)), swept(:gale_gap)])
  journey.pass_season()
  expect journey.travel(:old_market) fails Refusal.letter_owed
  journey.close_letter()
  journey.travel(:old_market)
  journey.travel(:salt_wells)
  expect journey.game() == Game(1, :salt_wells)
}

test "a place stands still while the caretaker is away" {
  home = celebrated(swept(:old_market))
  var journey = Journey(home)
  journey.travel(:gale_gap)
  journey.work(:plant(:ladder), Plot(5, 5))
  for _ in 0..6 { journey.pass_season() }
  away = copy journey.game()
  journey.travel(:old_market)
  expect journey.game() == home
  journey.travel(:gale_gap)
  expect journey.game() == away and away.date.title() == "Autumn, year 2"
}
