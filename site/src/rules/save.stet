// Reads a saved game, whose text may have been damaged or edited by hand.
import json
import ./game { Game }

// Reading tests each claim on Game and on the types inside it.
pub fn read_save(text: Str) -> Game? { json.try_decode<Game>(text) }
