// One clump of grass, and how it answers a season's burial.
import json { Json }
import ./sand { Grains }
import ./traits { Traits }
import ./wind { Percent }

pub const most_shoots = 60
pub const plug_shoots = 12
pub const fewest_to_divide = 16

// A clump is smothered if it ends a season under more sand than this.
pub const leaf_height = 50

pub type Shoots = Int where 1 <= it <= most_shoots

// What a clump did with one season, in measures of growth.
pub data Growth { burial: Grains, climbing: Size, spreading: Size }
pub Growth is Json

pub type Origin = inherited | division | runner | seedling
pub Origin is Json

pub type Prospect = smother | starve | weaken | thrive

pub type Clump {
  pub readonly traits: Traits,
  pub readonly origin: Origin,
  pub readonly shoots: Shoots = plug_shoots,
  pub readonly vigor: Percent = 60,
  // The sand that lies over its crown, which it has yet to climb through.
  pub readonly cover: Grains = 0,
  pub readonly last_growth: Growth? = none,
}

pub Clump is Json

pub fn Clump.new(traits: Traits, origin: Origin) -> Clump { Clump { traits, origin } }

// Climbing comes first, and whatever isn't needed to reach the light goes to spreading.
pub fn share_growth(total: Size, burial: Grains, traits: Traits) -> Growth {
  claim result.burial == burial and result.climbing + result.spreading == total
  claim if result.spreading > 0 { result.climbing * traits.stride() >= burial }
  claim if result.climbing > 0 { (result.climbing - 1) * traits.stride() < burial }

  climbing = min(total, burial.ceil_div(traits.stride()))
  Growth { burial, climbing, spreading: total - climbing }
}

pub proof fn deeper_burial_means_more_climbing(
  total: Size,
  shallow: Grains,
  deep: Grains,
  traits: Traits,
) {
  require shallow <= deep
  claim share_growth(total, shallow, traits).climbing <= share_growth(total, deep, traits).climbing
  claim share_growth(total, shallow, traits).spreading
    >= share_growth(total, deep, traits).spreading
}

// Lives through a season in which its plot gained `fresh` grains, or lost some if that's negative.
pub fn Clump.grow(edit self, fresh: Int) {
  claim @traits == old @traits
  claim if fresh <= 0 { @vigor < old @vigor or @vigor == 0 }
  claim if fresh >= @traits.appetite() { @vigor > old @vigor or @vigor == 100 }
  claim @last_growth is some(growth)
    and growth.burial == max(old @cover + fresh, 0)
    and growth == share_growth(@strength(), growth.burial, @traits)
    and @cover == max(growth.burial - growth.climbing * @traits.stride(), 0)
    and (@shoots > old @shoots) == (growth.spreading > 0 and old @shoots < most_shoots)

  @vigor = (@vigor + nourishment(fresh, @traits.appetite())).clamp(0, 100)
  growth = share_growth(@strength(), max(@cover + fresh, 0), @traits)
  @cover = max(growth.burial - growth.climbing * @traits.stride(), 0)
  @shoots = min(@shoots + (growth.spreading * (@traits.spread + 2)).ceil_div(4), most_shoots)
  @last_growth = growth
}

// The vigor that a season gives or takes. Having its roots blown bare is worse than going without.
fn nourishment(fresh: Int, appetite: Grains) -> Int {
  if fresh >= appetite { return 15 }
  if fresh < 0 { return -22 }
  -1 - 15 * (appetite - fresh) / appetite
}

// How many measures of growth it makes in a season.
pub fn Clump.strength(self) -> Size { @vigor / 10 }

pub fn Clump.is_ready_to_run(self) -> Bool { @shoots == most_shoots and @traits.sends_runners() }
pub fn Clump.is_starved(self) -> Bool { @vigor == 0 }
pub fn Clump.is_smothered(self) -> Bool { @cover > leaf_height }

pub fn Clump.grown(self, fresh: Int) -> Clump {
  var later = self
  later.grow(fresh)
  later
}

// What it would do in a season that brought it this much sand.
pub fn Clump.prospect(self, fresh: Int) -> Prospect {
  grown = @grown(fresh)
  if grown.is_smothered() { return :smother }
  if grown.is_starved() { return :starve }
  if grown.vigor < @vigor { :weaken } else { :thrive }
}

// How much it slows the wind. Short or withered leaves hold back less.
pub fn Clump.drag(self) -> Percent {
  (35 + 2 * @traits.climb + @shoots / 2) * (100 + @vigor) / 200
}

// Splits off half of its shoots, as a piece to plant elsewhere.
pub fn Clump.split(edit self, origin: Origin) -> Clump {
  require @shoots >= fewest_to_divide
  claim result.traits == old @traits and @traits == old @traits
  claim result.shoots + @shoots == old @shoots

  piece = Clump { traits: @traits, origin, shoots: @shoots / 2, vigor: @vigor }
  @shoots -= piece.shoots
  piece
}

// Lifting a clump shakes the sand off its crown.
pub fn Clump.lifted(self) -> Clump {
  claim result.traits == @traits and result.shoots == @shoots

  Clump { ..self, cover: 0, last_growth: none }
}
