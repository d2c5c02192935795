import ./caretakers { neglected, overladen, tended, with_belt }
import ./place { Place }
import ./sample_saves { Format, extreme_save, sample_save, save_of, with_number }
import ./samples { cutting_with, journey_to, swept }

fn is_read_with(label: Str, value: Int) -> Bool {
  read_save(with_number(sample_save(), label, value)) is not none
}

test is_read_with {
  `"chores":`, 0                   => true
  `"chores":`, 4                   => true
  `"chores":`, 5                   => false
  `"chores":`, -1                  => false
  `"vigor":`, 1                    => true
  `"vigor":`, 0                    => false
  `"cover":`, 50                   => true
  `"cover":`, 51                   => false
  `4},"blown_in":`, 0              => true
  `4},"blown_in":`, -1             => false
  `4},"blown_in":`, 1_000_000      => false
  `"seasons_past":`, 3_999_999_999 => true
  `"seasons_past":`, 4_000_000_000 => false
  `"seasons_past":`, 1 << 56       => false
  `"seasons_past":`, -1            => false
  `"shoots":`, 0                   => false
  `"climbing":`, 0                 => true
  `"climbing":`, 11                => false
  `"spreading":`, 11               => false
  `[[{"column":`, 21               => true
  `[[{"column":`, 22               => false
}

test "a save can't have layers out of order, or from a year that's still to come" {
  later = with_number(sample_save(), `"seasons_past":`, 99)
  expect read_save(later.replace(`"year":1,`, `"year":2,`)) is not none
  expect read_save(later.replace(`"year":1,`, `"year":3,`)) is none
  expect read_save(later.replace(`"year":2,`, `"year":3,`)) is not none
  expect read_save(sample_save().replace(`"year":2,`, `"year":3,`)) is none
}

test "a save can't remember what hasn't happened yet" {
  won = tended(with_belt(2), 24)
  now = won.date.seasons_past
  label = each(
    `"market_day":{"seasons_past":`,
    `"report":{"date":{"seasons_past":`,
    `"landmark":"gate","date":{"seasons_past":`,
  )
  text = save_of(won, each(Format.all))
  expect read_save(with_number(text, label, now - 1)) is not none
  expect read_save(with_number(text, label, now)) is none
}

test "a save can't owe a letter for a win that it hasn't had" {
  owing = sample_save().replace(`"is_letter_owed":false`, `"is_letter_owed":true`)
  expect read_save(owing) is none
  expect read_save(save_of(tended(with_belt(2), 24), each(Format.all)))?.game().is_letter_owed
    == true
}

test "a save can't have more than three plugs of one grass" {
  with_more = sample_save().replace(`"plugs":[`, `"plugs":["ladder",`)
  expect read_save(with_more)?.game().plugs_of(:ladder) == 3
  expect read_save(with_more.replace(`"plugs":[`, `"plugs":["ladder",`)) is none
}

test "a save can't have enormous sand, even if it adds up" {
  format = each(Format.all)
  expect read_save(extreme_save(100_000, 1_000_000_000_000_000, format)) is not none
  expect read_save(extreme_save(100_001, 0, format)) is none
  expect read_save(extreme_save(300, each(1_000_000_000_000_001, Int.max_value()), format)) is none
}

test "whichever count is changed, a save is either set aside or can be played" {
  text = save_of(tended(with_belt(2), 11), each(Format.all))
  counts = "seed seasons_past at_first blown_in blown_out year grains depth column row climb spread"
    + " thrift shoots vigor cover burial climbing spreading chores starved"
  label = each(counts.words().list())
  for value in [Int.min_value(), -1, 0, 1, 1 << 31, 1 << 56, Int.max_value()] {
    game = read_save(with_number(text, "\"{label}\":", value))?.game() else continue
    expect tended(game, 1).date == game.date.next()
  }
}

test "a century's game is nowhere near the limits" {
  game = neglected(tended(with_belt(2, each(Place.all)), 24), 400)
  journey = journey_to(game)
  expect read_save(json.encode(journey)) == journey
  expect game.sand.depths.all(depth => depth < deepest / 20)
  expect game.sand.blown_in / game.date.year() * last_year < most_blown
}

test "every save of a whole game is read back as it was" {
  var game = with_belt(each(1, 2))
  for _ in 0..24 {
    expect read_save(save_of(game)) == Journey(game)
    game = tended(game, 1)
  }
}

test "a save from before the road is the Old Market, with the road open if its letter was closed" {
  var game = tended(with_belt(2), each(3, 24))
  if each(true, false) { game.close_letter() }
  expect not save_of(game, :roadless).contains("place")
  journey = read_save(save_of(game, :roadless)) else panic("it can be read")
  expect journey.games == [game] and journey.here == :old_market and journey.satchel.is_empty()
  expect journey.is_open(:gale_gap) == game.has_closed_letter()

  // It may name its place, too.
  expect read_save(json.encode(game)) == journey
}

fn far_journey(cuttings: Size) -> Journey {
  journey_to(swept(:gale_gap, 100), List.filled(cuttings, cutting_with(20)))
}

test "a journey is read back with all its places and cuttings" {
  journey = far_journey(each(6, 7, 500))
  expect read_save(json.encode(journey)) == journey
}

test "a save can't be further along the road than it has won, or have an impossible satchel" {
  (good, bad) = each(
    (`"here":"gale_gap"`, `"here":"salt_wells"`),
    (`"place":"gale_gap"`, `"place":"salt_wells"`),
    (`"market_day":{"seasons_past":0},`, ""),
    (`0},"is_letter_owed":false`, `0},"is_letter_owed":true`),
    (`"seasons_past":99`, `"seasons_past":4000000000`),
    (`"vigor":85`, `"vigor":0`),
    (`"cover":0`, `"cover":1`),
  )
  expect read_save(json.encode(far_journey(6)).replace(good, bad)) is none
  expect read_save(json.encode(Game(1, :gale_gap))) is none
}

test "a save remembers what was brought and planted, and can't make those impossible" {
  text = json.encode(overladen())
  expect read_save(text) == overladen()
  (head, some(planted)) = text.cut_text(`"planted":`) else panic("they're saved")
  expect read_save("{head}\"planted\":{with_number(planted, `"vigor":`, 0)}") is none
}
