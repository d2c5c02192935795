import random
import ./caretakers { overladen, plant_from, play_belt }
import ./samples {
  at_gale_gap, celebrated, cutting_with, cuttings_with, fine_traits, journey_to, lone_plot, swept,
  with_seedling, won_game,
}
import ./traits { Variety }

fn open_places(journey: Journey) -> List<Place> {
  Place.all.filter(place => journey.is_open(place))
}

test "closing a place's letter opens the road to the next, and no further" {
  var journey = Journey(swept(:old_market))
  expect journey.travel(:gale_gap) fails Refusal.road_shut
  journey.pass_season()
  expect journey.travel(:gale_gap) fails Refusal.letter_owed
  expect open_places(journey) == [:old_market]
  journey.close_letter()
  expect open_places(journey) == [:old_market, :gale_gap]
  expect journey.travel(:salt_wells) fails Refusal.road_shut
  journey.travel(:gale_gap)
  expect journey.game() == Game(1, :gale_gap)
}

test "there's no going back while a letter is owed" {
  var journey = journey_to(swept(:gale_gap))
  journey.pass_season()
  expect journey.travel(:old_market) fails Refusal.letter_owed
  journey.close_letter()
  journey.travel(:old_market)
  journey.travel(:salt_wells)
  expect journey.game() == Game(1, :salt_wells)
}

test "a place stands still while the caretaker is away" {
  home = won_game(:old_market)
  var journey = Journey(home)
  journey.travel(:gale_gap)
  journey.work(:plant(:ladder), Plot(5, 5))
  for _ in 0..6 { journey.pass_season() }
  away = copy journey.game()
  journey.travel(:old_market)
  expect journey.game() == home
  journey.travel(:gale_gap)
  expect journey.game() == away and away.date.title() == "Autumn, year 2"
}

test "a cutting keeps its figures for eight seasons, and is planted for no chore" {
  var journey = Journey(with_seedling(Game(1), 41))
  journey.take_cutting(lone_plot)
  expect journey.game().meadow.clumps.get(lone_plot)?.shoots == 21 and journey.game().chores == 3

  for _ in 0..8 { journey.pass_season() }
  journey.work(:plant(:lace), Plot(0, 0))
  for row in 0..4 { journey.work(:move(Plot(0, row)), Plot(0, row + 1)) }
  cutting = copy journey.satchel[0]
  journey.work(:plant_cutting(cutting), Plot(3, 3))
  clump = journey.game().meadow.clumps.get(Plot(3, 3)) else panic("it was planted")
  expect (clump.traits, clump.shoots, clump.vigor) == (fine_traits, 20, 85)
  expect journey.satchel.is_empty() and journey.game().chores == 0
  expect journey.work(:plant_cutting(cutting), Plot(4, 4)) fails Refusal.no_cutting
}

test "a cutting needs a clump with 16 shoots" {
  var small = Journey(with_seedling(Game(1), 15)), enough = Journey(with_seedling(Game(1), 16))
  expect small.take_cutting(lone_plot) fails Refusal.too_small_to_cut
  expect enough.take_cutting(Plot(0, 0)) fails Refusal.no_clump
  enough.take_cutting(lone_plot)
  expect enough.satchel.map(cutting => cutting.clump.shoots) == [8]
}

test "of two cuttings that are alike, planting takes just one" {
  twin = cutting_with(20)
  var journey = journey_to(Game(1), [twin, twin])
  journey.work(:plant_cutting(twin), lone_plot)
  expect journey.satchel == [twin]
}

test "a variety that dies out comes back as one plug, whatever is in the satchel" {
  lace = cutting_with(20, traits: Variety.lace.traits())
  var journey = journey_to(Game(1), [lace])

  // A wall of other grass takes all of their sand.
  wall = cutting_with(30, vigor: 100)
  for column in 4..8 {
    for row in 5..16 {
      journey.games[0].work(:plant_cutting(wall), Plot(column, row))
    }
  }

  for row in 9..12 { journey.work(:plant(:lace), Plot(12, row)) }
  while journey.game().meadow.clumps.any((_, clump) => clump.traits.variety == :lace) {
    expect journey.game().plugs_of(:lace) == 0
    journey.pass_season()
  }

  expect journey.game().report?.fortunes.smothered == 0
  expect journey.game().plugs_of(:lace) == 1 and journey.satchel == [lace]
}

test "a place that's begun again is as it was found, and the same play turns out the same" (
  seed: u8,
) {
  place = each(Place.all)
  var journey = Journey(Game(seed))
  if place.previous() is some(previous) {
    journey = journey_to(won_game(previous))
    journey.travel(place)
  }

  arrival = copy journey
  play_belt(edit journey, 6)
  first_try = copy journey
  journey.begin_again()
  expect journey == arrival
  play_belt(edit journey, 6)
  expect journey == first_try
}

test "a place can't be begun again from its winning season on" {
  var journey = Journey(swept(:old_market))
  journey.pass_season()
  expect journey.begin_again() fails Refusal.already_won
  journey.close_letter()
  journey.travel(:gale_gap)
  expect journey.is_trying()
  journey.travel(:old_market)
  expect journey.begin_again() fails Refusal.already_won
}

fn shoots_of(cuttings: [Cutting]) -> List<Int> { cuttings.map(it => it.clump.shoots) }

test "cuttings come back as they were planted, and only once, but not one that was thrown away" {
  var journey = at_gale_gap([11, 12, 13, 14])
  for slot in [0, 1] { _ = plant_from(edit journey, slot) }
  journey.throw_away(0)
  for _ in 0..8 { journey.pass_season() }
  expect journey.returning_count() == 2
  for _ in 0..2 {
    journey.begin_again()
    expect journey.satchel == cuttings_with([11, 13, 14]) and journey.returning_count() == 0
  }
}

test "a cutting that's taken in a try goes with that try, whether or not it was planted" {
  var journey = at_gale_gap([30])
  journey.take_cutting(plant_from(edit journey, 0))
  if each(false, true) {
    for place in [Place.old_market, Place.gale_gap] { journey.travel(place) }
  }

  if each(false, true) { _ = plant_from(edit journey, 0) }
  journey.begin_again()
  expect shoots_of(journey.satchel) == [30]
}

test "what was planted outlasts a trip down the road, where planting isn't remembered" {
  var journey = at_gale_gap([11, 12])
  _ = plant_from(edit journey, 0)
  journey.travel(:old_market)
  _ = plant_from(edit journey, 0)
  journey.take_cutting(Plot(0, 0))
  home = copy journey.game()
  journey.travel(:gale_gap)
  _ = plant_from(edit journey, 0)
  journey.begin_again()
  expect shoots_of(journey.satchel) == [11, 30] and journey.games[0] == home
}

test "what was planted in a place that's won doesn't come back at the next" {
  var journey = journey_to(swept(:gale_gap), cuttings_with([11]))
  _ = plant_from(edit journey, 0)
  journey.pass_season()
  journey.close_letter()
  journey.travel(:salt_wells)
  journey.begin_again()
  expect journey.satchel.is_empty()
}

test "an older save's cutting that counted as brought to its own place doesn't come back" {
  own = cutting_with(15, place: :gale_gap)
  older = json.fill(
    `{"games": ?, "here": "gale_gap", "satchel": ?, "carried_in": 1, "planted": ?}`,
    at_gale_gap([]).games,
    [own],
    [own] + cuttings_with([30]),
  )
  var journey = json.try_decode<Journey>(older) else panic("it can be read")
  expect (journey.returning_count(), journey.forfeited_count()) == (1, 1)
  journey.begin_again()
  expect journey.satchel == cuttings_with([30])
}

test "every cutting comes back at once, however many the satchel holds" {
  var journey = overladen()
  expect journey.returning_count() == 6
  for _ in 0..2 {
    journey.begin_again()
    expect shoots_of(journey.satchel) == [11, 12, 13, 14, 15, 16, 30, 30]
    for _ in 0..8 { _ = plant_from(edit journey, 0) }
  }
}

type Step = take_one | plant | throw_away | travel | begin_again | win | reload

// What the caretaker should hold, worked out from the rules in README.md without the journey's
// code. Each cutting is marked with whether it still belongs to the try that it was taken in.
data Held { cutting: Cutting, is_the_trys: Bool }
data Model { satchel: List<Held> = [], to_come_back: List<Held> = [], places_won: Int = 0 }

fn take_step(edit journey: Journey, edit model: Model, step: Step, pick: Size) {
  is_trying = Int(journey.here) == model.places_won
  match step {
    :take_one => {
      clumps = journey.game().meadow.clumps
      from = clumps.keys().max_by(plot => clumps.get(plot)?.shoots else 0) else return
      if journey.game().chores == 0 or (clumps.get(from)?.shoots else 0) < 16 { return }
      if model.satchel.size >= 6 {
        expect journey.take_cutting(from) fails Refusal.satchel_full
        return
      }

      journey.take_cutting(from)
      model.satchel.push(Held {
        cutting: journey.satchel[model.satchel.size],
        is_the_trys: is_trying,
      })
    }
    :plant => {
      if model.satchel.is_empty() { return }
      wanted = copy model.satchel[pick % model.satchel.size]
      slot = model.satchel.find(wanted) else panic("it's there")
      if wanted.is_the_trys and not is_trying {
        before = copy journey
        expect plant_from(edit journey, slot) fails Refusal.not_won(wanted.cutting.place)
        expect journey == before
        return
      }

      _ = plant_from(edit journey, slot)
      _ = model.satchel.remove(slot)
      if is_trying and not wanted.is_the_trys { model.to_come_back.push(wanted) }
    }
    :throw_away => if pick < model.satchel.size {
      journey.throw_away(pick)
      _ = model.satchel.remove(pick)
    }
    :travel => journey.travel(Place.all[min(pick % 3, model.places_won)])
    :begin_again => if is_trying {
      expect journey.returning_count() == model.to_come_back.size
      journey.begin_again()
      model.satchel.retain(held => not held.is_the_trys)
      model.satchel = replace(edit model.to_come_back, []) + model.satchel
    }
    :win => if is_trying {
      journey.games[Int(journey.here)] = celebrated(with_seedling(swept(journey.here), 60))
      for edit held in model.satchel { held.is_the_trys = false }
      model.to_come_back.clear()
      model.places_won += 1
    }
    :reload => journey = json.try_decode<Journey>(json.encode(journey)) else panic("it's a save")
  }
}

test "whatever the caretaker does, the satchel holds just what it should" {
  set_time_limit(2m)
  likely: List<Step> = [Step.take_one, :plant].flat_map(step => List.filled(7, step))
    + [:travel, :travel, :travel, :travel, :begin_again, :begin_again, :throw_away, :win, :reload]
  var rng = random.new(each(0..100))
  var journey = Journey(with_seedling(Game(1), 60)), model = Model {}
  for _ in 0..120 {
    take_step(edit journey, edit model, likely[rng.below(likely.size)], rng.below(12))
    expect journey.satchel == model.satchel.map(held => held.cutting)
  }
}
