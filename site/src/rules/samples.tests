// Ready-made cuttings, games and journeys, for tests to start from.
import json
import ./clump { Clump }
import ./cutting { Cutting }
import ./game { Game }
import ./journey { Journey }
import ./place { Place }
import ./plot { Plot, all_plots }
import ./sand { Sand }
import ./traits { Traits, Variety }

pub const lone_plot = Plot(10, 10)

pub const fine_traits = Traits { variety: :ladder, climb: 9, spread: 3, thrift: 2 }

pub fn seedling(traits: Traits, shoots: Int, vigor: Int) -> Clump {
  text =
    json.fill(`{"traits": ?, "origin": "seedling", "shoots": ?, "vigor": ?}`, traits, shoots, vigor)
  json.try_decode<Clump>(text) else panic("a clump can have these")
}

pub fn cutting_of(take parent: Clump) -> Cutting {
  Cutting { clump: parent.split(:cutting), place: :old_market, plot: lone_plot }
}

// Cuttings from the Old Market, each known by its shoots.
pub fn cuttings_with(shoots: [Int]) -> List<Cutting> {
  shoots.map(count => cutting_of(seedling(fine_traits, 2 * count, 85)))
}

// One plug on level desert.
pub fn with_lone_clump(variety: Variety) -> Game {
  var game = Game.on(Sand(all_plots.map(_ => 300)), 1)
  game.work(:plant(variety), lone_plot) catch _ { panic("the plot is free") }
  game
}

// The game with a fine seedling of vigor 85 on the lone plot.
pub fn with_seedling(take game: Game, shoots: Int) -> Game {
  carried = Cutting {
    clump: seedling(fine_traits, shoots, 85),
    place: :old_market,
    plot: lone_plot,
  }

  game.work(:plant_cutting(carried), lone_plot) catch _ { panic("the plot is free") }
  game
}

// A market with no sand on it, which is won by letting the wind blow in this season of its game.
pub fn swept(place: Place, season: Int = 1) -> Game {
  text = json.encode(Game.on(Sand(all_plots.map(_ => 0)), 1, place))
  json.try_decode<Game>(text.replace(`"seasons_past":0`, "\"seasons_past\":{season - 1}"))
    else panic("only the date has changed")
}

// The game after its winning season, with the letter closed.
pub fn celebrated(take game: Game) -> Game {
  game.pass_season()
  game.close_letter()
  game
}

// A journey that has got as far as the last of these games.
pub fn journey_of(games: [Game], satchel: [Cutting] = []) -> Journey {
  here = games[games.size - 1].place
  json.try_decode<Journey>(json.fill(`{"games": ?, "here": ?, "satchel": ?}`, games, here, satchel))
    else panic("the road leads through these games")
}

// The Old Market is won, and has clumps of 60 shoots down its first column to take cuttings from.
pub fn at_gale_gap(shoots: [Int]) -> Journey {
  var home = celebrated(swept(:old_market))
  parent = Cutting { clump: seedling(fine_traits, 60, 85), place: :old_market, plot: lone_plot }
  for row in 0..4 { home.work(:plant_cutting(parent), Plot(0, row)) }
  var journey = journey_of([home], cuttings_with(shoots))
  journey.travel(:gale_gap)
  journey
}
