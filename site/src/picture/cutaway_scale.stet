// How high the cutaway draws a grain of sand.
import ../rules/place { Place }
import ./section { Section }

// The scale holds still from row to row, unless a dune is deeper than this.
const steady_depth = 1200

// Sand that's `usual_depth` deep, or the deepest if there's more, is drawn `sand_height` high.
data Scale { usual_depth: Int, sand_height: F64 }

// The picture is 228 high above its floor, and the tallest grass needs about 60 of that, which 164
// leaves. The first two places keep the 192 that they've always had, by the owner's choice. It
// draws their years thicker, but grass on a very tall dune can be cut off.
table scale_of(place: Place) -> Scale {
  :old_market or :gale_gap => Scale { usual_depth: steady_depth, sand_height: 192.0 }
  :salt_wells              => Scale { usual_depth: 600, sand_height: 164.0 }
}

pub fn grain_height_in(section: Section) -> F64 {
  scale = scale_of(section.place)
  in_every_row = section.deepest_on_map.clamp(scale.usual_depth, steady_depth)
  tallest = section.cores.map(core => core.strata.depth).max() else 0
  scale.sand_height / F64(max(tallest, in_every_row))
}
