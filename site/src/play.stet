// The game that's being played, and everything that changes it.
import ./rules/game { Game }

pub var game = Game(Random.below(1_000_000))

pub fn pass_season() { @game.pass_season() }
