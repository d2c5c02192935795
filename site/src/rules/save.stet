// Reads a saved game, whose text may have been damaged or edited by hand.
import json
import ./game { Game }

// These are far beyond the reach of play, and far short of where a season's sums would overflow.
// A player who passed a season every second would need over a century to get to this year.
const last_year = 1_000_000_000
const most_blown = 1_000_000_000_000_000
const deepest = 100_000

// Decoding tests each claim on Game and on the types inside it.
pub fn read_save(text: Str) -> Game? {
  game = try json.try_decode<Game>(text)
  if is_within_limits(game) { game } else { none }
}

fn is_within_limits(game: Game) -> Bool {
  game.date.year() <= last_year
    and max(game.sand.blown_in, game.sand.blown_out) <= most_blown
    and game.sand.depths.all(depth => depth <= deepest)
}
