// What the page says about the game.
import ./rules/clump { Origin, fewest_to_divide }
import ./rules/game { Game }
import ./rules/meadow { Refusal }
import ./rules/plot { Plot }
import ./rules/sand { Sand }
import ./rules/traits { Variety }
import ./rules/market { Landmark }

pub table excuse(refusal: Refusal) -> Text {
  :paved     => "There's paving under there. Plant inside the stakes."
  :taken     => "A clump already grows there."
  :no_clump  => "Choose a clump first."
  :too_small => "A clump needs {fewest_to_divide} shoots to be divided."
  :no_plug   => "You have no more plugs of that grass."
  :no_chores => "That's all you can do this season. Let the wind blow."
}

pub table habit(variety: Variety) -> Str {
  :ladder   => "Climbs through deep drifts. Put it in front."
  :lace     => "Spreads by runners. A gale can smother it."
  :patience => "Lives on the little sand that gets through."
}

pub table story(landmark: Landmark) -> Str {
  :gate             => "Over the arch is carved: Shake the road from your shoes."
  :spices           => "The drawers still smell of cumin."
  :cloth            => "The dark has kept the indigo as blue as the day it was dipped."
  :swallow_fountain => "It coughs up sand for an hour, and then remembers water."
  :lamps            => "Someone had trimmed every wick before they left."
  :pots             => "Not one jar is cracked. The sand held them gently."
  :great_fountain   => "Its basin is full of coins, and some of those wishes were for this."
  :fruit            => "A date stone has sprouted under the counter."
  :tea              => "Two cups were left out, and a game of stones half played."
}

pub table origin(origin: Origin) -> Str {
  :inherited => "Inherited"
  :division  => "Division"
  :runner    => "Runner"
  :seedling  => "Seedling"
}

pub fn grains(count: Int) -> Text { count.with_noun("grain", "grains") }

pub fn address(plot: Plot) -> Text { "Row {plot.row + 1}, plot {plot.column + 1}" }

fn sand_change(fresh: Int) -> Text {
  if fresh == 0 { return "leave the sand here as it is" }
  if fresh < 0 { "strip {grains(-fresh)} from here" } else { "leave {grains(fresh)} here" }
}

// What this season's wind will do to a plot, and to any clump on it.
pub fn outlook(game: Game, forecast: Sand, plot: Plot) -> Text {
  fresh = forecast.depth(plot) - game.sand.depth(plot)
  sentence = "This season's wind will {sand_change(fresh)}"
  prospect = game.prospect(plot, forecast) else return "{sentence}."
  "{sentence}, and the clump will {prospect.name}."
}
