// The places along the road, in the order that it reaches them.
import json { Json }
import ./sand { Grains }

// `gust_load` is what a gust brings in along each track, and `desert_depth` is the depth of the
// open desert that it comes from. Above `windswept_depth`, a dune stands in much faster air.
// trials.tests says how these numbers play.
pub table Place | title: Str   | gust_load: Grains | desert_depth: Grains | windswept_depth: Grains {
  old_market    | "Old Market" | 100               | 300                  | 780
  gale_gap      | "Gale Gap"   | 250               | 340                  | 660
  salt_wells    | "Salt Wells" | 13                | 110                  | 400
}

pub Place is Json

pub fn Place.previous(self) -> Place? { Place.all.get(Int(self) - 1) }
pub fn Place.next(self) -> Place? { Place.all.get(Int(self) + 1) }
