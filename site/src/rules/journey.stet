// The whole journey: a game for each place that has been reached, and the road between them.
import json { Json }
import ./game { Game, Job }
import ./meadow { Refusal }
import ./place { Place }
import ./plot { Plot }

pub type Journey {
  // These are in the road's order. A place has no game until it's first visited.
  pub readonly games: List<Game>,
  pub readonly here: Place = :old_market,
}
  claim Int(@here) < @games.size
  claim every i in 0..@games.size { Int(@games[i].place) == i }
  // Nobody gets past a place without winning it, or leaves a letter behind unread.
  claim every i in 0..@games.size - 1 {
    @games[i].market_day is not none and not @games[i].is_letter_owed
  }
  claim every i in 0..@games.size { i == Int(@here) or not @games[i].is_letter_owed }
  // A place stands still while the caretaker is away, whatever methods are added later.
  claim every method {
    @games.size >= old @games.size and every i in 0..old @games.size {
      i == Int(old @here) or identical(@games[i], old @games[i])
    }
  }
  claim every method except [travel] { @here == old @here and @games.size == old @games.size }

pub Journey is Json

pub fn Journey.new(take first: Game) -> Journey {
  require first.place == :old_market
  claim identical(result, Journey { games: [first] })

  Journey { games: [first] }
}

// The game in the place where the caretaker is.
pub fn Journey.game(self) -> read Game { @games[Int(@here)] }

pub fn Journey.game_at(self, place: Place) -> read Game? { @games.get(Int(place)) }

pub fn Journey.is_open(self, place: Place) -> Bool {
  claim result == every i in 0..Int(place) {
    i < @games.size and @games[i].market_day is not none and not @games[i].is_letter_owed
  }

  @game_at(place.previous() else return true)?.has_closed_letter() == true
}

pub fn Journey.travel(edit self, to: Place) {
  claim succeeds == (old @is_open(to) and not old @game().is_letter_owed)
  claim if fails { identical(self, old self) } else { @here == to and @game().place == to }

  // Every place is found exactly as it was left, and a new one as a game begins.
  claim every i in 0..old @games.size { identical(@games[i], old @games[i]) }
  claim if succeeds and Int(to) >= old @games.size { @game().is_unplayed() }

  if @game().is_letter_owed { fail Refusal.letter_owed }
  if not @is_open(to) { fail Refusal.road_shut }

  // The places share a seed, so a first visit that's undone and made again finds the same dunes.
  if @game_at(to) is none { @games.push(Game(@games[0].seed, to)) }
  @here = to
}

pub fn Journey.work(edit self, job: Job, to: Plot) {
  claim if fails { identical(self, old self) }
  claim if succeeds {
    after_job(old @game(), job, to) returns alone and identical(@game(), alone)
  }

  @games[Int(@here)].work(job, to)
}

pub fn Journey.pass_season(edit self) {
  claim if after_season(old @game()) returns alone { identical(@game(), alone) }

  @games[Int(@here)].pass_season()
}

pub fn Journey.close_letter(edit self) {
  claim @game().is_closed_from(old @game())

  @games[Int(@here)].close_letter()
}

// What a game would come to by itself, with no journey round it. Only the claims above use these.
fn after_job(take game: Game, job: Job, to: Plot) -> Game {
  game.work(job, to)
  game
}

fn after_season(take game: Game) -> Game {
  game.pass_season()
  game
}
