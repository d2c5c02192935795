// Ways to play, for the tests that need a game in progress.
import json
import ./clump { Clump }
import ./cutting { Cutting }
import ./game { Game, Job }
import ./journey { Journey }
import ./place { Place }
import ./plot { Plot, all_plots }
import ./sand { Sand }
import ./traits { Traits, Variety }

pub const lone_plot = Plot(10, 10)

// One plug on level desert.
pub fn with_lone_clump(variety: Variety) -> Game {
  var game = Game.on(Sand(all_plots.map(_ => 300)), 1)
  game.work(:plant(variety), lone_plot) catch _ { panic("the plot is free") }
  game
}

// A new game with all nine plugs in a line across the wind.
pub fn with_belt(seed: Int, place: Place = :old_market) -> Game {
  var game = Game(seed, place)
  for i in 0..9 {
    game.work(:plant(Variety.all[i % 3]), Plot(12, 6 + i)) catch _ { panic("the plot is free") }
  }

  game
}

pub fn neglected(take game: Game, seasons: Int) -> Game {
  var later = game
  for _ in 0..seasons { later.pass_season() }
  later
}

// Each chore divides the largest clump into the row that has the least grass, near `column`.
pub fn tended(take game: Game, seasons: Int, column: Int = 17) -> Game {
  var later = game
  for _ in 0..seasons {
    if later.market_day is not none { break }
    for _ in 0..later.chores { mend_gap(edit later, column) }
    later.pass_season()
  }

  later
}

fn mend_gap(edit game: Game, column: Int) {
  clumps = game.meadow.clumps
  from = clumps.keys().max_by(plot => clumps.get(plot)?.shoots else 0) else return
  game.work(:divide(from), widest_gap(game, column) else return) catch _ { return }
}

// A low, free plot near this column, in the row that has the least grass.
pub fn widest_gap(game: Game, column: Int) -> Plot? {
  clumps = game.meadow.clumps
  free = all_plots.filter(plot => 3 <= plot.row <= 17 and game.meadow.obstacle(plot) is none)
  in_row = List.filled_by(20, row => clumps.count((plot, _) => plot.row == row))
  free.min_by(plot => (in_row[plot.row], game.sand.depth(plot) / 600, (plot.column - column).abs()))
}

// A market with no sand on it, which is won by letting the wind blow in this season of its game.
pub fn swept(place: Place, season: Int = 1) -> Game {
  text = json.encode(Game.on(Sand(all_plots.map(_ => 0)), 1, place))
  json.try_decode<Game>(text.replace(`"seasons_past":0`, "\"seasons_past\":{season - 1}"))
    else panic("only the date has changed")
}

// The game after its winning season, with the letter closed.
pub fn celebrated(eve: Game) -> Game {
  var won = neglected(eve, 1)
  won.close_letter()
  won
}

// A journey that has got as far as the last of these games.
pub fn journey_of(games: [Game], satchel: [Cutting] = []) -> Journey {
  here = games[games.size - 1].place
  json.try_decode<Journey>(json.fill(`{"games": ?, "here": ?, "satchel": ?}`, games, here, satchel))
    else panic("the road leads through these games")
}

pub fn seedling(traits: Traits, shoots: Int, vigor: Int) -> Clump {
  text =
    json.fill(`{"traits": ?, "origin": "seedling", "shoots": ?, "vigor": ?}`, traits, shoots, vigor)
  json.try_decode<Clump>(text) else panic("a clump can have these")
}

pub fn cutting_of(take parent: Clump) -> Cutting {
  Cutting { clump: parent.split(:cutting), place: :old_market, plot: lone_plot }
}

pub const fine_traits = Traits { variety: :ladder, climb: 9, spread: 3, thrift: 2 }

// The game with a fine seedling of vigor 85 on the lone plot.
pub fn with_seedling(take game: Game, shoots: Int) -> Game {
  carried = Cutting {
    clump: seedling(fine_traits, shoots, 85),
    place: :old_market,
    plot: lone_plot,
  }

  game.work(:plant_cutting(carried), lone_plot) catch _ { panic("the plot is free") }
  game
}
