// The inherited varieties of grass, and the traits that one plant has.
import json { Json }
import random { Rng }
import ./sand { Grains }

pub type Rating = Int where 1 <= it <= 9

pub data Traits { variety: Variety, climb: Rating, spread: Rating, thrift: Rating }
pub Traits is Json

pub table Variety | title: Str       | climb: Rating | spread: Rating | thrift: Rating {
  ladder          | "Widow's Ladder" | 7             | 2              | 3
  lace            | "Camel Lace"     | 2             | 7              | 5
  patience        | "Red Patience"   | 4             | 4              | 7
}

pub Variety is Json

pub fn Variety.traits(self) -> Traits {
  Traits { variety: self, climb: @climb, spread: @spread, thrift: @thrift }
}

// How many grains of sand one measure of growth climbs through.
pub fn Traits.stride(self) -> Int { 4 + 3 * @climb }

// How much fresh sand it needs in a season to gain strength.
pub fn Traits.appetite(self) -> Grains { 52 - 4 * @thrift }

// Only a keen spreader reaches beyond its own plot.
pub fn Traits.sends_runners(self) -> Bool { @spread >= 6 }

pub spec fn Traits.takes_after(self, parent: Traits) -> Bool {
  @variety == parent.variety
    and -2 <= @climb - parent.climb <= 2
    and -2 <= @spread - parent.spread <= 2
    and -2 <= @thrift - parent.thrift <= 2
}

// Seed is the only way that traits ever change.
pub fn Traits.of_seedling(self, edit rng: Rng) -> Traits {
  claim result.takes_after(self)

  Traits {
    variety: @variety,
    climb: varied(@climb, edit rng),
    spread: varied(@spread, edit rng),
    thrift: varied(@thrift, edit rng),
  }
}

fn varied(rating: Rating, edit rng: Rng) -> Rating { (rating + rng.between(-2, 2)).clamp(1, 9) }

test "a seedling can be better or worse than its parent in each trait" {
  var rng = random.new(1)
  seedlings = List.filled_by(100, _ => Variety.patience.traits().of_seedling(edit rng))
  (climbs, spreads) = (seedlings.map(it => it.climb), seedlings.map(it => it.spread))
  expect (climbs.min(), climbs.max()) == (2, 6) and (spreads.min(), spreads.max()) == (2, 6)
  expect (seedlings.map(it => it.thrift).min(), seedlings.map(it => it.thrift).max()) == (5, 9)
}
