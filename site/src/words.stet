// What the page says about the game.
import ./rules/clump { Origin, fewest_to_divide }
import ./rules/game { Game }
import ./rules/journey { Journey }
import ./rules/place { Place }
import ./rules/plot { Plot }
import ./rules/refusal { Refusal }
import ./rules/sand { Sand }
import ./rules/traits { Variety }
import ./rules/market { Landmark }

pub table excuse(refusal: Refusal) -> Text {
  :paved            => "There's paving under there. Plant inside the stakes."
  :taken            => "A clump already grows there."
  :no_clump         => "Choose a clump first."
  :too_small        => "A clump needs {fewest_to_divide} shoots to be divided."
  :no_plug          => "You have no more plugs of that grass."
  :no_chores        => "That's all you can do this season. Let the wind blow."
  :too_small_to_cut => "A clump needs {fewest_to_divide} shoots to give a cutting."
  :satchel_full     => "The satchel is full. Plant a cutting, or throw one away."
  :no_cutting       => "That cutting is no longer in the satchel."
  :road_shut        => "The road there is still shut."
  :letter_owed      => "A letter is on its way. Read it before you go."
  :already_won      => "This place has had its market day, so it can't be begun again."
  :not_won(place)   => "{place.title} must be won first. Until then, its cuttings can only be planted there."
}

pub table habit(variety: Variety) -> Str {
  :ladder   => "Climbs through deep drifts. Put it in front."
  :lace     => "Spreads by runners. A gale can smother it."
  :patience => "Lives on the little sand that gets through."
}

pub table demand(place: Place) -> Str {
  :old_market => "A fair wind, in which any grass will do. Raise good seedlings here."
  :gale_gap   => "Heavy sand, which calls for climb. It smothers a slow climber in a season."
  :salt_wells => "A thin wind, which calls for thrift. It starves a grass that needs much sand."
}

pub table cheer(place: Place) -> Str {
  :old_market => "Every stall of the Old Market is open, both fountains are running, and nobody dug them out."
  :gale_gap   => "The forge is lit at Gale Gap, the inn is full, and nobody can hear the bell for the haggling."
  :salt_wells => "There's water in every bucket at Salt Wells, and the doves have come home."
}

pub table story(landmark: Landmark) -> Str {
  :gate             => "Over the arch is carved: Shake the road from your shoes."
  :spices           => "The drawers still smell of cumin."
  :cloth            => "The dark has kept the indigo as blue as the day it was dipped."
  :swallow_fountain => "It coughs up sand for an hour, and then remembers water."
  :lamps            => "Someone had trimmed every wick before they left."
  :pots             => "Not one jar is cracked. The sand held them gently."
  :great_fountain   => "Its basin is full of coins, and some of those wishes were for this."
  :fruit            => "A date stone has sprouted under the counter."
  :tea              => "Two cups were left out, and a game of stones half played."
  :toll_arch        => "The board still asks a penny a camel, and nothing for the wind."
  :trough           => "Its rim is worn into dips, one for each chin."
  :windmill         => "The miller had tied down the sails with her apron."
  :ropes            => "Every coil is marked with the name of the roof that it was to hold on."
  :forge            => "On the anvil is a weathercock, which has only ever needed to point one way."
  :felt             => "All of the hats have two chin straps."
  :inn              => "The last line in the guest book says: Staying until it drops."
  :kites            => "They were sold by the weight of the child."
  :bell             => "The wind rang it day and night, so people woke only when it stopped."
  :bitter_well      => "A cup hangs on a chain, for strangers who won't be told."
  :scales           => "One pan holds salt and the other silver, and they still balance."
  :salt             => "Each cone bears the thumbprint of whoever raked it."
  :mother_well      => "The rope has a knot for every child who was born here."
  :dovecote         => "One message was never untied. It says: Rain here. Sending some."
  :glass            => "The smallest bottles were for keeping dew."
  :sweet_well       => "Someone had put the lid on, and a stone on the lid."
  :pickles          => "The lemons are just about ready."
  :bathhouse        => "The whole town bathed in one bucket, and then gave it to the palms."
}

pub table origin(origin: Origin) -> Str {
  :inherited => "Inherited"
  :division  => "Division"
  :runner    => "Runner"
  :seedling  => "Seedling"
  :cutting   => "Cutting"
}

pub fn grains(count: Int) -> Text { count.with_noun("grain", "grains") }

pub fn address(plot: Plot) -> Text { "Row {plot.row + 1}, plot {plot.column + 1}" }

// What beginning this place again would do.
pub fn fresh_try(journey: Journey) -> Text {
  (returning, forfeited) = (journey.returning_count(), journey.forfeited_count())
  back = if returning == 0 { "No cuttings" } else { returning.with_noun("cutting", "cuttings") }
  away = if forfeited == 0 {
    "No cuttings"
  } else {
    "{forfeited.with_noun("cutting that was", "cuttings that were")} taken here"
  }

  "It will be as you first found it, in spring of year 1, and no other place will change."
    + " {back} will come back to the satchel. {away} will be thrown away."
}

fn sand_change(fresh: Int) -> Text {
  if fresh == 0 { return "leave the sand here as it is" }
  if fresh < 0 { "strip {grains(-fresh)} from here" } else { "leave {grains(fresh)} here" }
}

// What this season's wind will do to a plot, and to any clump on it.
pub fn outlook(game: Game, forecast: Sand, plot: Plot) -> Text {
  fresh = forecast.depth(plot) - game.sand.depth(plot)
  sentence = "This season's wind will {sand_change(fresh)}"
  prospect = game.prospect(plot, forecast) else return "{sentence}."
  "{sentence}, and the clump will {prospect.name}."
}
