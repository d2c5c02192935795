// What the page says about the game.
import ./rules/clump { fewest_to_divide }
import ./rules/meadow { Refusal }
import ./rules/traits { Variety }

pub table excuse(refusal: Refusal) -> Text {
  :paved     => "There's paving under there. Plant inside the stakes."
  :taken     => "A clump already grows there."
  :no_clump  => "Choose a clump first."
  :too_small => "A clump needs {fewest_to_divide} shoots to be divided."
  :no_plug   => "You have no more plugs of that grass."
  :no_chores => "That's all you can do this season. Let the wind blow."
}

pub table habit(variety: Variety) -> Str {
  :ladder   => "Climbs through any drift. Put it in front."
  :lace     => "Spreads by runners, but smothers easily."
  :patience => "Lives on the little sand that gets through."
}
