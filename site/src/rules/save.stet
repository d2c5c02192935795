// Reads a saved journey, whose text may have been damaged or edited by hand.
import json
import ./game { Game }
import ./journey { Journey }

// These are far beyond the reach of play, and far short of where a season's sums would overflow.
// A player who passed a season every second would need over a century to get to this year.
const last_year = 1_000_000_000
const most_blown = 1_000_000_000_000_000
const deepest = 100_000

// Decoding tests each claim on Journey and on the types inside it.
pub fn read_save(text: Str) -> Journey? {
  journey = try (json.try_decode<Journey>(text) else read_lone_game(text))
  if journey.games.all(is_within_limits) { journey } else { none }
}

// Before there was a road, a save held just the Old Market's game.
fn read_lone_game(text: Str) -> Journey? {
  game = try json.try_decode<Game>(text)
  if game.place == :old_market { Journey(game) } else { none }
}

fn is_within_limits(game: Game) -> Bool {
  game.date.year() <= last_year
    and max(game.sand.blown_in, game.sand.blown_out) <= most_blown
    and game.sand.depths.all(depth => depth <= deepest)
}
