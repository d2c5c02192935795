// What the landscape shows at one moment. A game moves in jumps, and its scene eases after it.
import ../rules/game { Game }
import ../rules/place { Place }
import ../rules/plot { all_plots }
import ./color { mix }
import ./daylight { Daylight, daylight_in }
import ./dust { dustiness }
import ./tuft { Tuft }

// `depths`, `dust` and `tufts` have an item for each plot. `lives` has one for each of the place's
// landmarks, which is 1 if it's clear.
pub data Scene {
  place: Place,
  depths: List<F64>,
  dust: List<F64>,
  tufts: List<Tuft?>,
  lives: List<F64>,
  daylight: Daylight,
}

pub fn Scene.new(game: Game) -> Scene {
  Scene {
    place: game.place,
    depths: game.sand.depths.map(depth => F64(depth)),
    dust: dustiness(game.meadow.drag()),
    tufts: all_plots.map(plot => game.meadow.clumps.get(plot).map(clump => Tuft(clump))),
    lives: game.landmarks().map(landmark => if landmark.is_clear(game.sand) { 1.0 } else { 0.0 }),
    daylight: daylight_in(game.place, game.date.season()),
  }
}

pub fn Scene.toward(self, goal: Scene, part: F64) -> Scene {
  if part >= 1.0 { return goal }
  Scene {
    place: goal.place,
    depths: mix_each(@depths, goal.depths, part),
    dust: mix_each(@dust, goal.dust, part),
    tufts: List.filled_by(@tufts.size, i => mix_tufts(@tufts[i], goal.tufts[i], part)),
    lives: mix_each(@lives, goal.lives, part),
    daylight: @daylight.toward(goal.daylight, part),
  }
}

fn mix_tufts(from: Tuft?, to: Tuft?, part: F64) -> Tuft? {
  unseen = Tuft { ..try (to else from), size: 0.0 }
  (from else unseen).toward(to else unseen, part)
}

fn mix_each(from: [F64], to: [F64], part: F64) -> List<F64> {
  List.filled_by(to.size, i => mix(from[i], to[i], part))
}

pub fn Scene.has_ground_of(self, other: Scene) -> Bool {
  @depths == other.depths and @daylight == other.daylight
}
