// Ready-made cuttings, games and journeys, for tests to start from.
import json
import ./clump { Clump, Origin }
import ./cutting { Cutting }
import ./game { Game }
import ./journey { Journey }
import ./place { Place }
import ./plot { Plot, all_plots }
import ./sand { Grains, Sand }
import ./traits { Traits, Variety }

pub const lone_plot = Plot(10, 10)

pub const fine_traits = Traits { variety: :ladder, climb: 9, spread: 3, thrift: 2 }

// Only the rules can build a Clump, so this reads one as it would be saved.
pub fn cutting_with(
  shoots: Int,
  traits: Traits = fine_traits,
  vigor: Int = 85,
  origin: Origin = :cutting,
  place: Place = :old_market,
) -> Cutting {
  text =
    json.fill(`{"traits": ?, "origin": ?, "shoots": ?, "vigor": ?}`, traits, origin, shoots, vigor)
  clump = json.try_decode<Clump>(text) else panic("a clump can have these")
  Cutting { clump, place, plot: lone_plot }
}

// Cuttings from the Old Market, each known by its shoots.
pub fn cuttings_with(shoots: [Int]) -> List<Cutting> { shoots.map(count => cutting_with(count)) }

// A new game whose sand has this shape, in place of dunes.
pub fn shaped_desert(place: Place, depth_at: fn(Plot) -> Grains) -> Game {
  Game.on(Sand(all_plots.map(plot => depth_at(plot))), 1, place)
}

pub fn level_desert(place: Place = :old_market, depth: Grains = 300) -> Game {
  shaped_desert(place, _ => depth)
}

// One plug on level desert.
pub fn with_lone_clump(variety: Variety) -> Game {
  var game = level_desert()
  game.work(:plant(variety), lone_plot) catch _ { panic("the plot is free") }
  game
}

// The game with a fine seedling of vigor 85 on that plot.
pub fn with_seedling(take game: Game, shoots: Int, plot: Plot = lone_plot) -> Game {
  seedling = cutting_with(shoots, origin: :seedling)
  game.work(:plant_cutting(seedling), plot) catch _ { panic("the plot is free") }
  game
}

// A market with no sand on it, which is won by letting the wind blow in this season of its game.
pub fn swept(place: Place, season: Int = 1) -> Game {
  text = json.encode(level_desert(place, depth: 0))
  json.try_decode<Game>(text.replace(`"seasons_past":0`, "\"seasons_past\":{season - 1}"))
    else panic("only the date has changed")
}

// The game after its winning season, with the letter closed.
pub fn celebrated(take game: Game) -> Game {
  game.pass_season()
  game.close_letter()
  game
}

// A place that was won in this many seasons, with the letter closed.
pub fn won_game(place: Place, seasons: Int = 1) -> Game { celebrated(swept(place, seasons)) }

// A journey that has got as far as the last of these games.
pub fn journey_of(games: [Game], satchel: [Cutting] = []) -> Journey {
  here = games[games.size - 1].place
  json.try_decode<Journey>(json.fill(`{"games": ?, "here": ?, "satchel": ?}`, games, here, satchel))
    else panic("the road leads through these games")
}

// The same, for a test that doesn't mind how the places behind this one were won.
pub fn journey_to(game: Game, satchel: [Cutting] = []) -> Journey {
  journey_of(Place.all[..Int(game.place)].map(place => won_game(place)) + [game], satchel)
}

// The Old Market is won, and has clumps of 60 shoots down its first column to take cuttings from.
pub fn at_gale_gap(shoots: [Int]) -> Journey {
  var home = won_game(:old_market)
  for row in 0..4 { home = with_seedling(home, 60, Plot(0, row)) }
  var journey = journey_of([home], cuttings_with(shoots))
  journey.travel(:gale_gap)
  journey
}
