// The game in one place: the caretaker's chores, and the turn of the seasons.
import json { Json }
import random
import ./calendar { Date }
import ./clump { Clump, Prospect, fewest_to_divide, leaf_height }
import ./cutting { Cutting }
import ./market { Landmark, landmarks_of }
import ./meadow { Fortunes, Meadow }
import ./place { Place }
import ./plot { Plot, plot_count }
import ./refusal { Refusal }
import ./sand { Sand }
import ./strata { Strata }
import ./traits { Variety }
import ./wind

pub const chores_a_season = 4
const plugs_of_each = 3

pub type Job = plant(Variety) | plant_cutting(Cutting) | divide(from: Plot) | move(from: Plot)

pub data Find { landmark: Landmark, date: Date }
pub Find is Json

// What happened in one season.
pub data Report { date: Date, blown_in: Int, blown_out: Int, fortunes: Fortunes }
pub Report is Json

pub type Game {
  pub readonly seed: Int,
  pub readonly place: Place = :old_market,
  pub readonly date: Date = Date {},
  pub readonly sand: Sand,
  pub readonly strata: List<Strata>,
  pub readonly meadow: Meadow = Meadow(),
  pub readonly plugs: List<Variety>,
  pub readonly chores: Size = chores_a_season,
  pub readonly finds: List<Find> = [],
  pub readonly report: Report? = none,
  // The first season that ended with the whole market clear.
  pub readonly market_day: Date? = none,
  // A save from before this field owes no letter.
  pub readonly is_letter_owed: Bool = false,
}
  // The layers that a cutaway shows add up to the sand that's there.
  claim @strata.size == plot_count
  claim every i in 0..plot_count { @strata[i].depth == @sand.depths[i] }
  claim every i in 0..plot_count { @strata[i].newest_year() <= @date.year() }
  claim @chores <= chores_a_season
  claim every variety in Variety.all { @plugs.count(plug => plug == variety) <= plugs_of_each }
  // All that it remembers has already happened.
  claim every find in @finds { find.date.is_before(@date) }
  claim if @market_day is some(day) { day.is_before(@date) }
  claim if @report is some(report) {
    report.date.is_before(@date)
      and 0 <= report.blown_in <= @sand.blown_in
      and 0 <= report.blown_out <= @sand.blown_out
  }
  claim every method { @place == old @place and @seed == old @seed }
  // The caretaker can't dig, whatever jobs are added later.
  claim every method except [pass_season] { @sand == old @sand }
  // Market day's letter is owed from the win until it's closed, and never again.
  claim if @is_letter_owed { @market_day is not none }
  claim every method {
    if old @market_day is not none { @market_day == old @market_day }
  }
  claim every method except [close_letter] {
    @is_letter_owed
      == if old @market_day is none { @market_day is not none } else { old @is_letter_owed }
  }

pub Game is Json

// It's spring of year 1, with nine plugs, four chores and no grass.
pub spec fn Game.is_unplayed(self) -> Bool {
  @date.seasons_past == 0
    and (every variety: Variety { @plugs_of(variety) == 3 })
    and @chores == 4
    and @meadow.clumps.is_empty()
    and @finds.is_empty()
    and @report is none
    and @market_day is none
}

pub fn Game.new(seed: Int, place: Place = :old_market) -> Game {
  claim result.seed == seed and result.place == place and result.is_unplayed()

  var rng = random.new(seed)
  Game.on(market.buried(place, edit rng), seed, place)
}

pub fn Game.on(take sand: Sand, seed: Int, place: Place = :old_market) -> Game {
  plugs = Variety.all.flat_map(variety => List.filled(plugs_of_each, variety))
  Game { seed, place, strata: sand.depths.map(depth => Strata(depth)), sand, plugs }
}

pub fn Game.plugs_of(self, variety: Variety) -> Size { @plugs.count(plug => plug == variety) }

pub fn Game.landmarks(self) -> List<Landmark> { landmarks_of(@place) }

pub fn Game.clear_count(self) -> Size { @landmarks().count(landmark => landmark.is_clear(@sand)) }

pub fn Game.found_on(self, landmark: Landmark) -> Date? {
  @finds.first_where(find => find.landmark == landmark)?.date
}

pub fn Game.seasons_to_win(self) -> Int? { (try @market_day).seasons_past + 1 }

pub fn Game.has_closed_letter(self) -> Bool { @market_day is not none and not @is_letter_owed }

pub spec fn Game.is_closed_from(self, earlier: Game) -> Bool {
  identical(self, Game { ..earlier, is_letter_owed: false })
}

pub fn Game.close_letter(edit self) {
  claim identical(self, Game { ..old self, is_letter_owed: false })

  @is_letter_owed = false
}

// Why the job can't be done anywhere, or none if it only needs a free plot.
pub fn Game.hindrance(self, job: Job) -> Refusal? {
  match job {
    :plant(variety) => if @plugs.has(variety) { none } else { :no_plug }
    :plant_cutting(_) => none
    :divide(from) => @chore_hindrance(from, if_small: :too_small)
    :move(from) => @chore_hindrance(from, if_small: none)
  }
}

// Why no chore can be spent on the clump at `from`. `if_small` is the answer for one that's too
// small to split.
fn Game.chore_hindrance(self, from: Plot, if_small: Refusal?) -> Refusal? {
  clump = @meadow.clumps.get(from) else return :no_clump
  if @chores == 0 { return :no_chores }
  if clump.shoots < fewest_to_divide { if_small } else { none }
}

// What each job needs, said apart from `hindrance` so that it can check it.
pub spec fn Game.can_afford(self, job: Job) -> Bool {
  match job {
    :plant(variety) => @plugs.has(variety)
    :plant_cutting(_) => true
    :divide(from) => @chores > 0 and @meadow.can_divide(from)
    :move(from) => @chores > 0 and @meadow.clumps.has(from)
  }
}

pub fn Game.work(edit self, job: Job, to: Plot) {
  claim never panics
  claim succeeds == (old @can_afford(job) and old @meadow.has_room(to))

  // The page asks these two beforehand, so they have to foretell it.
  claim succeeds == (old @hindrance(job) is none and old @meadow.obstacle(to) is none)

  // A job that's refused costs nothing, and one that's done changes only these fields.
  claim if fails { identical(self, old self) }
  claim identical(self, Game { ..old self, meadow: @meadow, plugs: @plugs, chores: @chores })
  claim if succeeds {
    match job {
      :plant(variety) => @meadow.is_planted(old @meadow, variety, to)
      :plant_cutting(cutting) => @meadow.has_gained(old @meadow, cutting.clump, to)
      :divide(from) => @meadow.is_divided(old @meadow, from, to)
      :move(from) => @meadow.is_moved(old @meadow, from, to)
    }
  }

  // Planting takes one plug of that grass, and only dividing or moving takes a chore.
  claim if succeeds {
    @chores == old @chores - if job is :plant(_) | :plant_cutting(_) { 0 } else { 1 }
  }

  claim if succeeds {
    every variety: Variety {
      @plugs_of(variety) == old @plugs_of(variety) - if job == :plant(variety) { 1 } else { 0 }
    }
  }

  // No job makes a shoot or loses one, apart from those that come with a plug or a cutting.
  claim if job is not :plant(_) {
    @meadow.shoots()
      == old @meadow.shoots()
        + if succeeds and job is :plant_cutting(it) { it.clump.shoots } else { 0 }
  }

  if (@hindrance(job) else @meadow.obstacle(to)) is some(refusal) { fail refusal }
  match job {
    :plant(variety) => {
      @meadow.plant(variety, to)
      _ = @plugs.remove(@plugs.find(variety) else panic("a missing plug is a hindrance"))
    }
    :plant_cutting(cutting) => @meadow.plant_cutting(cutting, to)
    :divide(from) => {
      @meadow.divide(from, to)
      @chores -= 1
    }
    :move(from) => {
      @meadow.move(from, to)
      @chores -= 1
    }
  }
}

pub fn Game.take_cutting(edit self, from: Plot) -> Cutting {
  claim never panics
  claim succeeds == (old @chores > 0 and old @meadow.can_divide(from))
  claim if fails { identical(self, old self) } else { @has_given(old self, from, result) }

  if @chore_hindrance(from, if_small: :too_small_to_cut) is some(refusal) { fail refusal }
  clump = @meadow.cut(from)
  @chores -= 1
  Cutting { clump, place: @place, plot: from }
}

// The cutting has cost one chore and half of its parent's shoots, and nothing else.
pub spec fn Game.has_given(self, earlier: Game, from: Plot, cutting: Cutting) -> Bool {
  @meadow.is_cut(earlier.meadow, from, cutting.clump)
    and (cutting.place, cutting.plot) == (@place, from)
    and @chores == earlier.chores - 1
    and identical(self, Game { ..earlier, meadow: @meadow, chores: @chores })
}

// The sand as this season will leave it, if the grass stays where it is.
pub fn Game.forecast(self) -> Sand {
  claim result.at_first == @sand.at_first
  claim result.blown_in >= @sand.blown_in and result.blown_out >= @sand.blown_out

  var sand = copy @sand, rng = random.stream(@seed, 2 * @date.seasons_past)
  wind.blow(edit sand, @place, @date.season(), @meadow.drag(), edit rng)
  sand
}

pub fn Game.prospect(self, plot: Plot, forecast: Sand) -> Prospect? {
  @meadow.clumps.get(plot)?.prospect(forecast.depth(plot) - @sand.depth(plot))
}

pub fn Game.is_doomed(self, plot: Plot, forecast: Sand) -> Bool {
  claim result
    == (@meadow.clumps.get(plot) is some(clump)
      and not clump.survives(forecast.depth(plot) - @sand.depth(plot)))

  @prospect(plot, forecast) is some(:starve | :smother)
}

pub fn Game.pass_season(edit self) {
  // The sand on the map changes by just what the report says crossed its edges.
  claim @report is some(report)
    and @sand.depths.sum() == old @sand.depths.sum() + report.blown_in - report.blown_out
  claim @report is some(report)
    and report.blown_in == @sand.blown_in - old @sand.blown_in
    and report.blown_out == @sand.blown_out - old @sand.blown_out
  claim @sand.at_first == old @sand.at_first
  claim if (old self).forecast() returns foretold { @sand == foretold }
  claim every plot: Plot {
    roots = (old @meadow).surviving_variety(plot, old @sand, @sand)
    @strata[plot.index()].has_settled(old @strata[plot.index()], old @date.year(), roots)
  }

  claim every plot: Plot {
    @shows_true_roots(plot, @sand.depth(plot) - old @sand.depth(plot))
  }

  // The grass answers the sand that fell, and the report tells the truth about it.
  claim @meadow.has_grown(old @meadow, old @date.season(), old @sand, @sand)
  claim @meadow.has_no_strangers(old @meadow, old @date.season(), old @sand, @sand)
  claim if old @date.season() == :spring { @meadow.has_sent_all_runners() }
  claim @report is some(report)
    and report.date == old @date
    and report.fortunes.are_true(old @meadow, @meadow, old @date.season(), old @sand, @sand)

  // The next season is made ready.
  claim @date.seasons_past == old @date.seasons_past + 1 and @chores == chores_a_season
  claim every variety: Variety {
    @plugs_of(variety) == restocked_count(variety, old @plugs, @meadow)
  }

  claim @has_noted_finds(old @finds, old @market_day, old @date)

  after = @forecast()
  lay_down(edit @strata, @sand, after, @date.year(), @meadow)

  var rng = random.stream(@seed, 2 * @date.seasons_past + 1)
  ended = @date
  @report = Report {
    date: ended,
    blown_in: after.blown_in - @sand.blown_in,
    blown_out: after.blown_out - @sand.blown_out,
    fortunes: @meadow.live_through(@date.season(), @sand, after, edit rng),
  }

  // Runners and seedlings have yet to grow, so a clump that has grown is one that survived.
  prove every plot, clump in @meadow.clumps {
    clump.last_growth is none or (old @meadow).survives_at(plot, @sand, after)
  }

  @sand = after
  @date = ended.next()
  @note_finds(ended)
  @chores = chores_a_season
  restock(edit @plugs, @meadow)
}

// Fresh sand has roots in it just where a living clump has come up through it.
spec fn Game.shows_true_roots(self, plot: Plot, fresh: Int) -> Bool {
  if fresh <= 0 { return true }
  roots = @strata[plot.index()].layers.last()?.roots
  clump = @meadow.clumps.get(plot) else return roots is none
  growth = clump.last_growth else return roots is none
  roots == clump.traits.variety and fresh <= growth.climbing * clump.traits.stride() + leaf_height
}

fn lay_down(edit strata: List<Strata>, before: Sand, after: Sand, year: Size, meadow: Meadow) {
  require strata.size == plot_count
  proved require every i in 0..plot_count { strata[i].newest_year() <= year }
  claim strata.size == plot_count
  claim every i in 0..plot_count {
    strata[i].depth == after.depths[i]
      and strata[i].newest_year() <= year
      and strata[i].has_settled(
        old strata[i],
        year,
        meadow.surviving_variety(Plot.at(i), before, after),
      )
  }

  for i in 0..plot_count {
    roots = roots_left(meadow.clumps.get(Plot.at(i)), after.depths[i] - before.depths[i])
    strata[i].settle(after.depths[i], year, roots)
  }
}

// A clump that dies leaves no roots in its last season's sand.
fn roots_left(clump: Clump?, fresh: Int) -> Variety? {
  if clump?.prospect(fresh) is some(:weaken | :thrive) { clump?.traits.variety } else { none }
}

// Each of the place's landmarks is found in the first season that leaves it clear, and market day
// is the first that leaves them all so.
spec fn Game.has_noted_finds(self, finds: [Find], market_day: Date?, ended: Date) -> Bool {
  is_all_clear = every landmark in Landmark.all {
    landmark.place != @place or landmark.is_uncovered(@sand)
  }

  @finds.size >= finds.size
    and @finds[..finds.size] == finds
    and (every find in @finds[finds.size..] {
      find.date == ended
        and find.landmark.place == @place
        and find.landmark.is_uncovered(@sand)
        and not finds.any(it => it.landmark == find.landmark)
    })
    and (every landmark in Landmark.all {
      landmark.place != @place
        or not landmark.is_uncovered(@sand)
        or @finds.any(find => find.landmark == landmark)
    })
    and @market_day == if market_day is none and is_all_clear { some(ended) } else { market_day }
}

fn Game.note_finds(edit self, ended: Date) {
  proved require ended.is_before(@date)
  claim @has_noted_finds(old @finds, old @market_day, ended)
  claim identical(self, Game {
    ..old self,
    finds: @finds,
    market_day: @market_day,
    is_letter_owed: @is_letter_owed,
  })

  for landmark in Landmark.all {
    if landmark.place == @place and landmark.is_clear(@sand) and @found_on(landmark) is none {
      @finds.push(Find { landmark, date: ended })
    }
  }

  if @market_day is none and @landmarks().all(landmark => landmark.is_clear(@sand)) {
    @market_day = ended
    @is_letter_owed = true
  }
}

// A variety that has died out comes back as one plug, so that no game is ever lost.
spec fn restocked_count(variety: Variety, plugs: [Variety], meadow: Meadow) -> Int {
  is_growing = any _, clump in meadow.clumps { clump.traits.variety == variety }
  had = plugs.count(plug => plug == variety)
  if had == 0 and not is_growing { 1 } else { had }
}

fn restock(edit plugs: List<Variety>, meadow: Meadow) {
  claim every variety: Variety {
    plugs.count(plug => plug == variety) == restocked_count(variety, old plugs, meadow)
  }

  for at, variety in Variety.all {
    invariant every other: Variety {
      plugs.count(plug => plug == other)
        == if Int(other) < at {
          restocked_count(other, old plugs, meadow)
        } else {
          (old plugs).count(plug => plug == other)
        }
    }

    is_growing = meadow.clumps.any((_, clump) => clump.traits.variety == variety)
    if not is_growing and not plugs.has(variety) { plugs.push(variety) }
  }
}
