// What the page says about the game.
import ./rules/clump { fewest_to_divide }
import ./rules/meadow { Refusal }
import ./rules/traits { Variety }
import ./rules/market { Landmark }

pub table excuse(refusal: Refusal) -> Text {
  :paved     => "There's paving under there. Plant inside the stakes."
  :taken     => "A clump already grows there."
  :no_clump  => "Choose a clump first."
  :too_small => "A clump needs {fewest_to_divide} shoots to be divided."
  :no_plug   => "You have no more plugs of that grass."
  :no_chores => "That's all you can do this season. Let the wind blow."
}

pub table habit(variety: Variety) -> Str {
  :ladder   => "Climbs through any drift. Put it in front."
  :lace     => "Spreads by runners, but smothers easily."
  :patience => "Lives on the little sand that gets through."
}

pub table story(landmark: Landmark) -> Str {
  :gate             => "Over the arch is carved: Shake the road from your shoes."
  :spices           => "The drawers still smell of cumin."
  :cloth            => "The dark has kept the indigo as blue as the day it was dipped."
  :swallow_fountain => "It coughs up sand for an hour, and then remembers water."
  :lamps            => "Someone had trimmed every wick before they left."
  :pots             => "Not one jar is cracked. The sand held them gently."
  :great_fountain   => "Its basin is full of coins, and some of those wishes were for this."
  :fruit            => "A date stone has sprouted under the counter."
  :tea              => "Two cups were left out, and a game of stones half played."
}
