// The whole journey: a game for each place that has been reached, and the satchel that goes
// from one to another.
//
// Until a place is won, the play there is a *try*, which can be begun again. A cutting that's taken
// in a try belongs to it, and goes with it. One from a place that's won is *for keeps*.
import json { Json }
import ./cutting { Cutting }
import ./game { Game, Job }
import ./place { Place }
import ./plot { Plot }
import ./refusal { Refusal }

// No cutting is taken while the satchel holds this many. Those that come back can overfill it.
pub const satchel_full_at = 6

pub type Journey {
  // These are in the road's order. A place has no game until it's first visited.
  pub readonly games: List<Game>,
  pub readonly here: Place = :old_market,
  pub readonly satchel: List<Cutting> = [],
  // The cuttings that were planted in the latest try, in that order. That's in the furthest place,
  // since the others are won.
  //
  // The try's own are among them. Saves have those here already, so `returning` has to leave them
  // out in any case, and planting needn't tell them apart too. A win doesn't empty the list, since
  // a place that's won can't be begun again. The first trip to the next place does.
  pub readonly planted: List<Cutting> = [],
}
  claim every method except [take_cutting, work, throw_away, begin_again] {
    @satchel == old @satchel
  }
  claim every method except [travel, work, begin_again] { @planted == old @planted }
  claim Int(@here) < @games.size
  claim every i in 0..@games.size { Int(@games[i].place) == i }
  // Nobody gets past a place without winning it, or leaves a letter behind unread.
  claim every i in 0..@games.size - 1 {
    @games[i].market_day is not none and not @games[i].is_letter_owed
  }
  claim every i in 0..@games.size { i == Int(@here) or not @games[i].is_letter_owed }
  // A place stands still while the caretaker is away, whatever methods are added later.
  claim every method {
    @games.size >= old @games.size and every i in 0..old @games.size {
      i == Int(old @here) or identical(@games[i], old @games[i])
    }
  }
  // A place keeps the seed that its dunes and its winds come from.
  claim every method {
    every i in 0..old @games.size { @games[i].seed == old @games[i].seed }
  }
  // A win is never taken away.
  claim every method {
    every i in 0..old @games.size {
      old @games[i].market_day is none or @games[i].market_day == old @games[i].market_day
    }
  }
  // A cutting is never copied or lost. Nothing that's done in a try, short of winning it or
  // throwing a cutting away, changes what the caretaker has for keeps.
  claim every method except [throw_away] {
    if old @is_trying() and @is_trying() { is_permutation(@for_keeps(), old @for_keeps()) }
  }
  claim every method except [travel] { @here == old @here and @games.size == old @games.size }

// Older saves have `carried_in`, which counted the satchel's cuttings that had been brought to the
// place. It's skipped, since a cutting's own place now says whether it's for keeps.
pub Journey is Json { removed = ["carried_in"] }

pub fn Journey.new(take first: Game) -> Journey {
  require first.place == :old_market
  claim identical(result, Journey { games: [first] })

  Journey { games: [first] }
}

// The game in the place where the caretaker is.
pub fn Journey.game(self) -> read Game { @games[Int(@here)] }

pub fn Journey.game_at(self, place: Place) -> read Game? { @games.get(Int(place)) }

pub fn Journey.is_won(self, place: Place) -> Bool {
  claim result == (Int(place) < @games.size and @games[Int(place)].market_day is not none)

  @game_at(place)?.market_day is not none
}

// Whether the caretaker is in a try, which is so until this place is won.
pub fn Journey.is_trying(self) -> Bool {
  claim result == not @is_won(@here)

  @game().market_day is none
}

fn Journey.is_for_keeps(self, cutting: Cutting) -> Bool { @is_won(cutting.place) }

// All that the caretaker has for keeps, which no try can take away or add to. This says so without
// `is_for_keeps`, `returning` or `staying`, so that it can check them.
spec fn Journey.for_keeps(self) -> [Cutting] {
  furthest = @games[@games.size - 1].place
  held = if @is_won(furthest) { @satchel } else { @planted + @satchel }
  held.filter(cutting => @is_won(cutting.place))
}

pub fn Journey.is_open(self, place: Place) -> Bool {
  claim result == every i in 0..Int(place) {
    i < @games.size and @games[i].market_day is not none and not @games[i].is_letter_owed
  }

  @game_at(place.previous() else return true)?.has_closed_letter() == true
}

pub fn Journey.travel(edit self, to: Place) {
  claim succeeds == (old @is_open(to) and not old @game().is_letter_owed)
  claim if fails { identical(self, old self) } else { @here == to and @game().place == to }

  // Every place is found exactly as it was left, and a new one as a game begins.
  claim every i in 0..old @games.size { identical(@games[i], old @games[i]) }
  claim if succeeds and Int(to) >= old @games.size { @game().is_unplayed() }
  claim if succeeds and Int(to) >= old @games.size {
    @planted.is_empty() and @is_as_first_found(old @games[0].seed)
  } else {
    @planted == old @planted
  }

  if @game().is_letter_owed { fail Refusal.letter_owed }
  if not @is_open(to) { fail Refusal.road_shut }

  // The places share a seed, so a first visit that's undone and made again finds the same dunes.
  if @game_at(to) is none {
    @games.push(Game(@games[0].seed, to))
    @planted.clear()
  }

  @here = to
}

spec fn Journey.is_as_first_found(self, seed: Int) -> Bool {
  if Game(seed, @here) returns first { identical(@game(), first) }
}

// If the place were begun again, these planted cuttings would come back to the satchel.
fn Journey.returning(self) -> List<Cutting> { @planted.filter(cutting => @is_for_keeps(cutting)) }

// These would stay in the satchel, and the rest of it would be forfeited.
fn Journey.staying(self) -> List<Cutting> { @satchel.filter(cutting => @is_for_keeps(cutting)) }

pub fn Journey.returning_count(self) -> Size { @returning().size }

pub fn Journey.forfeited_count(self) -> Size { @satchel.size - @staying().size }

pub fn Journey.begin_again(edit self) {
  claim succeeds == old @is_trying()
  claim if fails { identical(self, old self) }
  claim if succeeds {
    @game().is_unplayed() and @is_as_first_found(old @game().seed)
  }

  claim every place: Place { @is_open(place) == old @is_open(place) }

  // Every cutting that was brought is in the satchel, and nothing that grew in the try outlasts it.
  claim if succeeds { @satchel == old @for_keeps() and @planted.is_empty() }
  claim if succeeds {
    @satchel.size == old @satchel.size + old @returning_count() - old @forfeited_count()
  }

  if not @is_trying() { fail Refusal.already_won }
  @satchel = @returning() + @staying()
  @planted.clear()
  @games[Int(@here)] = Game(@game().seed, @here)
}

// Why the job can't be done anywhere in this place, or none if it only needs a free plot.
pub fn Journey.hindrance(self, job: Job) -> Refusal? {
  if job is :plant_cutting(cutting) and cutting.place != @here and not @is_for_keeps(cutting) {
    return :not_won(cutting.place)
  }

  @game().hindrance(job)
}

pub fn Journey.work(edit self, job: Job, to: Plot) {
  claim if fails { identical(self, old self) }
  claim if succeeds {
    after_job(old @game(), job, to) returns alone and identical(@game(), alone)
  }

  // The last part keeps a try's grass in that try, so beginning again leaves none of it anywhere.
  claim succeeds
    == (old @game().can_afford(job)
      and old @game().meadow.has_room(to)
      and if job is :plant_cutting(cutting) {
        old @satchel.has(cutting) and (cutting.place == @here or old @is_won(cutting.place))
      })

  // A cutting that's planted leaves the satchel, and nothing else does.
  claim if succeeds {
    if job is :plant_cutting(cutting) {
      @has_given_up(old @satchel, cutting)
    } else {
      @satchel == old @satchel
    }
  }

  claim if job is not :plant(_) { @shoots() == old @shoots() }

  // A try remembers each cutting as it was planted.
  claim if succeeds and job is :plant_cutting(cutting) and old @is_trying() {
    @planted == old @planted + [cutting]
  } else {
    @planted == old @planted
  }

  :plant_cutting(cutting) = job else return @games[Int(@here)].work(job, to)
  slot = @satchel.find(cutting) else fail Refusal.no_cutting
  if @hindrance(job) is some(refusal) { fail refusal }
  @games[Int(@here)].work(job, to)
  if @is_trying() { @planted.push(cutting) }
  _ = @satchel.remove(slot)
}

pub fn Journey.take_cutting(edit self, from: Plot) {
  claim succeeds
    == (old @satchel.size < 6 and old @game().chores > 0 and old @game().meadow.can_divide(from))
  claim if fails { identical(self, old self) }
  claim if succeeds {
    @satchel.last() is some(cutting)
      and @satchel == old @satchel + [cutting]
      and @game().has_given(old @game(), from, cutting)
      and old @game().meadow.clumps.get(from)?.traits == cutting.clump.traits
  }

  claim if succeeds {
    after_cutting(old @game(), from) returns alone and identical(@game(), alone)
  }

  claim @shoots() == old @shoots()

  if @satchel.size >= satchel_full_at { fail Refusal.satchel_full }
  cutting = @games[Int(@here)].take_cutting(from)
  @satchel.push(cutting)
}

pub fn Journey.throw_away(edit self, slot: Size) {
  require slot < @satchel.size
  claim @satchel == old @satchel[..slot] + old @satchel[slot + 1..]
  claim identical(@games, old @games)

  _ = @satchel.remove(slot)
}

// The shoots that are in the ground here or in the satchel. A cutting that was copied or lost on
// its way from one to the other would change this.
spec fn Journey.shoots(self) -> Int {
  @game().meadow.shoots() + @satchel.sum(cutting => cutting.clump.shoots)
}

spec fn Journey.has_given_up(self, earlier: [Cutting], cutting: Cutting) -> Bool {
  any slot in 0..earlier.size {
    earlier[slot] == cutting and @satchel == earlier[..slot] + earlier[slot + 1..]
  }
}

pub fn Journey.pass_season(edit self) {
  claim if after_season(old @game()) returns alone { identical(@game(), alone) }

  @games[Int(@here)].pass_season()
}

pub fn Journey.close_letter(edit self) {
  claim @game().is_closed_from(old @game())

  @games[Int(@here)].close_letter()
}

// What a game would come to by itself, with no journey round it. Only the claims above use these.
fn after_job(take game: Game, job: Job, to: Plot) -> Game {
  game.work(job, to)
  game
}

fn after_cutting(take game: Game, from: Plot) -> Game {
  _ = game.take_cutting(from)
  game
}

fn after_season(take game: Game) -> Game {
  game.pass_season()
  game
}
