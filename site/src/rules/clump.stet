// One clump of grass, and how it answers a season's burial.
import json { Json }
import ./sand { Grains }
import ./traits { Traits }
import ./wind { Percent }

pub const most_shoots = 60
pub const plug_shoots = 12
pub const fewest_to_divide = 16
const most_growth = 10

// A clump is smothered if it ends a season under more sand than this.
pub const leaf_height = 50

pub type Shoots = Int where 1 <= it <= most_shoots

// What a clump did with one season, in measures of growth.
pub data Growth { burial: Grains, climbing: Size, spreading: Size }
pub Growth is Json

pub type Origin = inherited | division | runner | seedling | cutting
pub Origin is Json

pub type Prospect = smother | starve | weaken | thrive

pub type Clump {
  pub readonly traits: Traits,
  pub readonly origin: Origin,
  pub readonly shoots: Shoots = plug_shoots,
  pub readonly vigor: Percent = 60,
  // The sand that lies over its crown, which it has yet to climb through.
  pub readonly cover: Grains = 0,
  pub readonly last_growth: Growth? = none,
}
  claim if @last_growth is some(growth) { growth.climbing + growth.spreading <= most_growth }

pub Clump is Json

pub fn Clump.new(traits: Traits, origin: Origin) -> Clump { Clump { traits, origin } }

pub spec fn Clump.is_new(self, origin: Origin) -> Bool { self == Clump { traits: @traits, origin } }

// Climbing comes first, and whatever isn't needed to reach the light goes to spreading.
spec fn Growth.is_shared_by_burial(self, total: Int, traits: Traits) -> Bool {
  @climbing + @spreading == total
    and (@spreading == 0 or @climbing * traits.stride() >= @burial)
    and (@climbing == 0 or (@climbing - 1) * traits.stride() < @burial)
}

pub fn share_growth(total: Size, burial: Grains, traits: Traits) -> Growth {
  claim result.burial == burial and result.is_shared_by_burial(total, traits)

  climbing = min(total, burial.ceil_div(traits.stride()))
  Growth { burial, climbing, spreading: total - climbing }
}

pub proof fn deeper_burial_means_more_climbing(
  total: Size,
  shallow: Grains,
  deep: Grains,
  traits: Traits,
) {
  require shallow <= deep
  claim share_growth(total, shallow, traits).climbing <= share_growth(total, deep, traits).climbing
  claim share_growth(total, shallow, traits).spreading
    >= share_growth(total, deep, traits).spreading
}

// These say what a season that brings `fresh` grains has to do to a clump. They're kept apart from
// the code, so that a slip in one can't be in both.
pub spec fn Clump.vigor_after(self, fresh: Int) -> Int {
  min(max(@vigor + nourishment(fresh, @traits), 0), 100)
}

// Even if all of its growth went into climbing, it would be left under too much sand.
pub spec fn Clump.is_smothered_by(self, fresh: Int) -> Bool {
  @cover + fresh - @vigor_after(fresh) / 10 * @traits.stride() > leaf_height
}

pub spec fn Clump.survives(self, fresh: Int) -> Bool {
  @vigor_after(fresh) > 0 and not @is_smothered_by(fresh)
}

// What's left of its growth after climbing becomes new shoots.
pub spec fn Clump.shoots_after(self, fresh: Int) -> Int {
  spreading = max(@vigor_after(fresh) / 10 - max(@cover + fresh, 0).ceil_div(@traits.stride()), 0)
  min(@shoots + (spreading * (@traits.spread + 2)).ceil_div(4), most_shoots)
}

// This leaves out its shoots, since a runner may take some of those.
pub spec fn Clump.grows_into(self, later: Clump, fresh: Int) -> Bool {
  later.traits == @traits
    and later.origin == @origin
    and later.vigor == @vigor_after(fresh)
    and later.last_growth is some(growth)
    and growth.burial == max(@cover + fresh, 0)
    and growth.is_shared_by_burial(later.vigor / 10, @traits)
    and later.cover == max(growth.burial - growth.climbing * @traits.stride(), 0)
}

// Lives through a season in which its plot gained `fresh` grains, or lost some if that's negative.
pub fn Clump.grow(edit self, fresh: Int) {
  claim (old self).grows_into(self, fresh) and @shoots == (old self).shoots_after(fresh)
  claim @is_smothered() == (old self).is_smothered_by(fresh)
  claim if fresh <= 0 { @vigor < old @vigor or @vigor == 0 }
  claim if fresh >= @traits.appetite() { @vigor > old @vigor or @vigor == 100 }

  // Its growth is what `share_growth` gives, so `deeper_burial_means_more_climbing` applies to it.
  claim @last_growth is some(growth)
    and growth == share_growth(@strength(), growth.burial, @traits)
    and (@shoots > old @shoots) == (growth.spreading > 0 and old @shoots < most_shoots)

  @vigor = (@vigor + nourishment(fresh, @traits)).clamp(0, 100)
  growth = share_growth(@strength(), max(@cover + fresh, 0), @traits)
  @cover = max(growth.burial - growth.climbing * @traits.stride(), 0)
  @shoots = min(@shoots + (growth.spreading * (@traits.spread + 2)).ceil_div(4), most_shoots)
  @last_growth = growth
}

// The vigor that a season gives or takes. Having its roots blown bare is worse than going without.
fn nourishment(fresh: Int, traits: Traits) -> Int {
  claim never panics
  claim if fresh >= traits.appetite() { result > 0 } else { result < 0 }

  appetite = traits.appetite()
  if fresh >= appetite { return 15 }
  if fresh < 0 { return -22 }
  -1 - 15 * (appetite - fresh) / appetite
}

// How many measures of growth it makes in a season.
pub fn Clump.strength(self) -> Size { @vigor / 10 }

pub fn Clump.is_ready_to_run(self) -> Bool { @shoots == most_shoots and @traits.sends_runners() }
pub fn Clump.is_starved(self) -> Bool { @vigor == 0 }
pub fn Clump.is_smothered(self) -> Bool { @cover > leaf_height }
pub fn Clump.is_alive(self) -> Bool { not @is_starved() and not @is_smothered() }

// What it would do in a season that brought it this much sand.
pub fn Clump.prospect(self, fresh: Int) -> Prospect {
  claim (result == :smother) == @is_smothered_by(fresh)
  claim (result is :weaken | :thrive) == @survives(fresh)
  claim if @survives(fresh) { (result == :thrive) == (fresh >= @traits.appetite()) }

  // A clump that's fed never starves, and shallow sand never smothers one.
  claim if fresh >= @traits.appetite() { result != :starve }
  claim if @cover + fresh <= leaf_height { result != :smother }

  var grown = copy self
  grown.grow(fresh)
  if grown.is_smothered() { return :smother }
  if grown.is_starved() { return :starve }
  if grown.vigor < @vigor { :weaken } else { :thrive }
}

// How much it slows the wind. Short or withered leaves hold back less.
pub fn Clump.drag(self) -> Percent {
  (35 + 2 * @traits.climb + @shoots / 2) * (100 + @vigor) / 200
}

// The piece has half of the shoots, and the rest of the clump has lost nothing else.
pub spec fn Clump.splits_into(self, rest: Clump, piece: Clump) -> Bool {
  piece.traits == @traits
    and piece.shoots == @shoots / 2
    and piece.shoots + rest.shoots == @shoots
    and piece.vigor == @vigor
    and piece.cover == 0
    and piece.last_growth is none
    and rest == Clump { ..self, shoots: rest.shoots }
}

// Splits off half of its shoots, as a piece to plant elsewhere.
pub fn Clump.split(edit self, origin: Origin) -> Clump {
  require @shoots >= fewest_to_divide
  claim (old self).splits_into(self, result) and result.origin == origin

  piece = Clump { traits: @traits, origin, shoots: @shoots / 2, vigor: @vigor }
  @shoots -= piece.shoots
  piece
}

// Lifting a clump shakes the sand off its crown.
pub fn Clump.lifted(self) -> Clump {
  claim result.traits == @traits and result.shoots == @shoots

  Clump { ..self, cover: 0, last_growth: none }
}
