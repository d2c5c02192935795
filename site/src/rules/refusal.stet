// Why the caretaker can't do something.
//
// If several reasons apply, the journey's comes first, then the game's, and then the plot's. The
// meadow's jobs refuse nothing, since their callers have to prove that they can be done.
import ./place { Place }

pub type Refusal =
  // The journey gives these.
  | road_shut
  | letter_owed
  | already_won
  | satchel_full
  | no_cutting
  | not_won(Place)
  // `Game.hindrance` and `Game.chore_hindrance` give these.
  | no_plug
  | no_clump
  | no_chores
  | too_small
  | too_small_to_cut
  // `Meadow.obstacle` gives these.
  | paved
  | taken
