// Each place's market, and the desert that has buried it.
import json { Json }
import random { Rng }
import ./place { Place }
import ./plot { Plot, all_plots }
import ./sand { Grains, Sand }

// The paving runs from this column to the east edge, and no grass can root in it.
pub const first_paved_column = 22

// A landmark is clear when no plot of it has more sand than this.
pub const ankle_depth = 60

// Gale Gap stands well back from the long lee of its dunes, and Salt Wells within reach of its
// wind.
pub table Landmark | title: Str         | place: Place | middle: Plot {
  gate             | "West Gate"        | :old_market  | Plot(26, 10)
  spices           | "Spice Stall"      | :old_market  | Plot(28, 6)
  cloth            | "Dyer's Stall"     | :old_market  | Plot(28, 14)
  swallow_fountain | "Swallow Fountain" | :old_market  | Plot(30, 10)
  lamps            | "Lamp Stall"       | :old_market  | Plot(32, 5)
  pots             | "Potter's Stall"   | :old_market  | Plot(32, 15)
  great_fountain   | "Great Fountain"   | :old_market  | Plot(34, 10)
  fruit            | "Fruit Stall"      | :old_market  | Plot(36, 6)
  tea              | "Tea Stall"        | :old_market  | Plot(36, 14)
  toll_arch        | "Toll Arch"        | :gale_gap    | Plot(30, 10)
  trough           | "Camel Trough"     | :gale_gap    | Plot(31, 14)
  windmill         | "Windmill"         | :gale_gap    | Plot(32, 7)
  ropes            | "Roper's Stall"    | :gale_gap    | Plot(34, 12)
  forge            | "Forge"            | :gale_gap    | Plot(35, 9)
  felt             | "Felt Stall"       | :gale_gap    | Plot(35, 15)
  inn              | "Drovers' Inn"     | :gale_gap    | Plot(36, 6)
  kites            | "Kite Stall"       | :gale_gap    | Plot(38, 13)
  bell             | "Storm Bell"       | :gale_gap    | Plot(38, 9)
  bitter_well      | "Bitter Well"      | :salt_wells  | Plot(24, 12)
  scales           | "Weighing House"   | :salt_wells  | Plot(25, 8)
  salt             | "Salter's Stall"   | :salt_wells  | Plot(27, 15)
  mother_well      | "Mother Well"      | :salt_wells  | Plot(29, 10)
  dovecote         | "Dovecote"         | :salt_wells  | Plot(28, 5)
  glass            | "Glass Stall"      | :salt_wells  | Plot(31, 14)
  sweet_well       | "Sweet Well"       | :salt_wells  | Plot(32, 8)
  pickles          | "Pickle Stall"     | :salt_wells  | Plot(34, 12)
  bathhouse        | "Bathhouse"        | :salt_wells  | Plot(35, 6)
}

pub Landmark is Json

pub fn landmarks_of(place: Place) -> List<Landmark> {
  claim every landmark: Landmark { result.has(landmark) == (landmark.place == place) }

  Landmark.all.filter(landmark => landmark.place == place)
}

pub fn is_paved(plot: Plot) -> Bool { plot.column >= first_paved_column }

// A landmark is three plots wide.
pub fn Landmark.plots(self) -> List<Plot> {
  [-1, 0, 1].filter_map(east => @middle.shifted(east, 0))
}

// How many grains have still to blow off its deepest plot.
pub fn Landmark.sand_to_go(self, sand: Sand) -> Grains {
  claim (result == 0) == every plot in @plots() { sand.depth(plot) <= ankle_depth }

  var most = 0
  for plot in @plots() { most = max(most, sand.depth(plot) - ankle_depth) }
  most
}

pub spec fn Landmark.is_uncovered(self, sand: Sand) -> Bool {
  every column in @middle.column - 1..=@middle.column + 1 {
    sand.depth(Plot(column, @middle.row)) <= ankle_depth
  }
}

pub fn Landmark.is_clear(self, sand: Sand) -> Bool {
  claim result == @is_uncovered(sand)

  @sand_to_go(sand) == 0
}

// A ridge stands `height` above the desert, and its wave turns through `pitch` radians in a plot.
data Dunes { height: F64, pitch: F64, hollow_depth: F64 }

table dunes_of(place: Place) -> Dunes {
  :old_market => Dunes { height: 60.0, pitch: 0.62, hollow_depth: 165.0 }
  :gale_gap   => Dunes { height: 80.0, pitch: 0.5, hollow_depth: 260.0 }
  :salt_wells => Dunes { height: 12.0, pitch: 1.1, hollow_depth: 110.0 }
}

// Wandering ridges, which give way to a hollow at the west end of the paving.
pub fn buried(place: Place, edit rng: Rng) -> Sand {
  dunes = dunes_of(place)
  (ridge_phase, bend_phase) = (rng.float() * 7.0, rng.float() * 7.0)
  Sand(all_plots.map(plot => {
    (x, y) = (F64(plot.column), F64(plot.row))
    ridge = (x * dunes.pitch + 1.3 * (y * 0.33 + bend_phase).sin() + ridge_phase).sin()
    hollow = bump((x - 27.0) / 5.0, (y - 10.0) / 8.0)
    open_depth = F64(place.desert_depth) + dunes.height * ridge
    height = open_depth * (1.0 - hollow) + dunes.hollow_depth * hollow
    height.to_int_clamped(0, 2 * place.desert_depth)
  }))
}

fn bump(x: F64, y: F64) -> F64 { (-x * x - y * y).exp() }

test "everything starts well buried, on the paving" (seed: u8) {
  var rng = random.new(seed)
  (place, least) = each((Place.old_market, 100), (Place.gale_gap, 100), (Place.salt_wells, 30))
  sand = buried(place, edit rng)
  for landmark in landmarks_of(place) {
    expect landmark.sand_to_go(sand) > least
    expect landmark.plots().count(is_paved) == 3
  }
}

test "one deep plot keeps a landmark buried" {
  depths: List<Grains> = all_plots.map(plot => if plot == Plot(27, 10) { 61 } else { 60 })
  sand = Sand(depths)
  expect landmarks_of(:old_market).filter(landmark => not landmark.is_clear(sand)) == [:gate]
}

test "each place has nine landmarks, and no two share a plot or a name" {
  landmarks = landmarks_of(each(Place.all))
  expect landmarks.size == 9 and Set.of(landmarks.flat_map(it => it.plots())).size == 27
  expect Set.of(Landmark.all.map(it => "{it.title}")).size == 27
}
