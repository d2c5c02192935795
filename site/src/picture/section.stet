// One row of the map, as the cutaway sees it.
import ../rules/game { Game }
import ../rules/market { Landmark }
import ../rules/place { Place }
import ../rules/plot { Plot, Row, columns }
import ../rules/strata { Strata }
import ./daylight { Daylight, daylight_in }
import ./tuft { Tuft }

// A plot's sand from the floor up, and what grows on it.
pub data Core { strata: Strata, tuft: Tuft? }

pub data Building { landmark: Landmark, is_clear: Bool }

pub data Section {
  place: Place,
  cores: List<Core>,
  buildings: List<Building>,
  daylight: Daylight,
  deepest_on_map: Int,
}

pub fn Section.new(game: Game, row: Row) -> Section {
  plots = List.filled_by(columns, column => Plot(column, row))
  in_row = game.landmarks().filter(landmark => landmark.middle.row == row)
  Section {
    place: game.place,
    cores: plots.map(plot => Core {
      strata: game.strata[plot.index()],
      tuft: game.meadow.clumps.get(plot).map(clump => Tuft(clump)),
    }),
    buildings: in_row.map(it => Building { landmark: it, is_clear: it.is_clear(game.sand) }),
    daylight: daylight_in(game.place, game.date.season()),
    deepest_on_map: game.sand.depths.max() else 0,
  }
}

// The years that have sand here, with the oldest first.
pub fn Section.years(self) -> List<Int> {
  var years = List<Int>()
  for core in @cores {
    for layer in core.strata.layers {
      if not years.has(layer.year) { years.push(layer.year) }
    }
  }

  years.sorted()
}

// How deep the sand of this year and all earlier ones lies.
pub fn Core.top_of(self, year: Int) -> Int {
  @strata.layers.sum(layer => if layer.year <= year { layer.grains } else { 0 })
}

pub fn Core.thickness_of(self, year: Int) -> Int { @top_of(year) - @top_of(year - 1) }

pub fn Core.has_roots_in(self, year: Int) -> Bool {
  @strata.layers.any(layer => layer.year == year and layer.roots is not none)
}

// Roots are alive if they lead without a break up to a living clump of their own kind.
pub fn Core.has_living_roots(self, layer: Int) -> Bool {
  tuft = @tuft else return false
  @strata.layers[layer..].all(above => above.roots == tuft.traits.variety)
}
