// The whole journey: a game for each place that has been reached, and the satchel that goes
// from one to another.
import json { Json }
import ./cutting { Cutting }
import ./game { Game, Job }
import ./meadow { Refusal }
import ./place { Place }
import ./plot { Plot }

pub const satchel_size = 6

pub type Journey {
  // These are in the road's order. A place has no game until it's first visited.
  pub readonly games: List<Game>,
  pub readonly here: Place = :old_market,
  pub readonly satchel: List<Cutting> = [],
}
  claim @satchel.size <= satchel_size
  claim every method except [take_cutting, work, throw_away] { @satchel == old @satchel }
  claim Int(@here) < @games.size
  claim every i in 0..@games.size { Int(@games[i].place) == i }
  // Nobody gets past a place without winning it, or leaves a letter behind unread.
  claim every i in 0..@games.size - 1 {
    @games[i].market_day is not none and not @games[i].is_letter_owed
  }
  claim every i in 0..@games.size { i == Int(@here) or not @games[i].is_letter_owed }
  // A place stands still while the caretaker is away, whatever methods are added later.
  claim every method {
    @games.size >= old @games.size and every i in 0..old @games.size {
      i == Int(old @here) or identical(@games[i], old @games[i])
    }
  }
  // A win is never taken away.
  claim every method {
    every i in 0..old @games.size {
      old @games[i].market_day is none or @games[i].market_day == old @games[i].market_day
    }
  }
  claim every method except [travel] { @here == old @here and @games.size == old @games.size }

pub Journey is Json

pub fn Journey.new(take first: Game) -> Journey {
  require first.place == :old_market
  claim identical(result, Journey { games: [first] })

  Journey { games: [first] }
}

// The game in the place where the caretaker is.
pub fn Journey.game(self) -> read Game { @games[Int(@here)] }

pub fn Journey.game_at(self, place: Place) -> read Game? { @games.get(Int(place)) }

pub fn Journey.is_open(self, place: Place) -> Bool {
  claim result == every i in 0..Int(place) {
    i < @games.size and @games[i].market_day is not none and not @games[i].is_letter_owed
  }

  @game_at(place.previous() else return true)?.has_closed_letter() == true
}

pub fn Journey.travel(edit self, to: Place) {
  claim succeeds == (old @is_open(to) and not old @game().is_letter_owed)
  claim if fails { identical(self, old self) } else { @here == to and @game().place == to }

  // Every place is found exactly as it was left, and a new one as a game begins.
  claim every i in 0..old @games.size { identical(@games[i], old @games[i]) }
  claim if succeeds and Int(to) >= old @games.size { @game().is_unplayed() }

  if @game().is_letter_owed { fail Refusal.letter_owed }
  if not @is_open(to) { fail Refusal.road_shut }

  // The places share a seed, so a first visit that's undone and made again finds the same dunes.
  if @game_at(to) is none { @games.push(Game(@games[0].seed, to)) }
  @here = to
}

pub fn Journey.can_begin_again(self) -> Bool { @game().market_day is none }

pub fn Journey.begin_again(edit self) {
  claim succeeds == (old @game().market_day is none)
  claim if fails { identical(self, old self) } else { @game().is_unplayed() }
  claim if succeeds and Game(old @game().seed, @here) returns first { identical(@game(), first) }
  claim every place: Place { @is_open(place) == old @is_open(place) }

  if not @can_begin_again() { fail Refusal.already_won }
  @games[Int(@here)] = Game(@game().seed, @here)
}

pub fn Journey.work(edit self, job: Job, to: Plot) {
  claim if fails { identical(self, old self) }
  claim if succeeds {
    after_job(old @game(), job, to) returns alone and identical(@game(), alone)
  }

  claim succeeds
    == (old @game().hindrance(job) is none
      and old @game().meadow.has_room(to)
      and if job is :plant_cutting(cutting) { old @satchel.has(cutting) })

  // A cutting that's planted leaves the satchel, and nothing else does.
  claim if succeeds {
    if job is :plant_cutting(cutting) {
      @has_given_up(old @satchel, cutting)
    } else {
      @satchel == old @satchel
    }
  }

  claim if job is not :plant(_) { @shoots() == old @shoots() }

  :plant_cutting(cutting) = job else return @games[Int(@here)].work(job, to)
  slot = @satchel.find(cutting) else fail Refusal.no_cutting
  @games[Int(@here)].work(job, to)
  _ = @satchel.remove(slot)
}

pub fn Journey.take_cutting(edit self, from: Plot) {
  claim succeeds
    == (old @satchel.size < 6 and old @game().chores > 0 and old @game().meadow.can_divide(from))
  claim if fails { identical(self, old self) }
  claim if succeeds {
    @satchel.last() is some(cutting)
      and @satchel == old @satchel + [cutting]
      and @game().has_given(old @game(), from, cutting)
      and old @game().meadow.clumps.get(from)?.traits == cutting.clump.traits
  }

  claim @shoots() == old @shoots()

  if @satchel.size == satchel_size { fail Refusal.satchel_full }
  cutting = @games[Int(@here)].take_cutting(from)
  @satchel.push(cutting)
}

pub fn Journey.throw_away(edit self, slot: Size) {
  require slot < @satchel.size
  claim @satchel == old @satchel[..slot] + old @satchel[slot + 1..]
  claim identical(@games, old @games)

  _ = @satchel.remove(slot)
}

// The shoots that are in the ground here or in the satchel. A cutting that was copied or lost on
// its way from one to the other would change this.
spec fn Journey.shoots(self) -> Int {
  @game().meadow.shoots() + @satchel.sum(cutting => cutting.clump.shoots)
}

spec fn Journey.has_given_up(self, earlier: [Cutting], cutting: Cutting) -> Bool {
  any slot in 0..earlier.size {
    earlier[slot] == cutting and @satchel == earlier[..slot] + earlier[slot + 1..]
  }
}

pub fn Journey.pass_season(edit self) {
  claim if after_season(old @game()) returns alone { identical(@game(), alone) }

  @games[Int(@here)].pass_season()
}

pub fn Journey.close_letter(edit self) {
  claim @game().is_closed_from(old @game())

  @games[Int(@here)].close_letter()
}

// What a game would come to by itself, with no journey round it. Only the claims above use these.
fn after_job(take game: Game, job: Job, to: Plot) -> Game {
  game.work(job, to)
  game
}

fn after_season(take game: Game) -> Game {
  game.pass_season()
  game
}
