// What the landscape shows at one moment. A game moves in jumps, and its scene eases after it.
import ../rules/game { Game }
import ./color { mix }
import ./daylight { Daylight, daylight_in }

pub data Scene { depths: List<F64>, daylight: Daylight }

pub fn Scene.new(game: Game) -> Scene {
  Scene {
    depths: game.sand.depths.map(depth => F64(depth)),
    daylight: daylight_in(game.date.season()),
  }
}

pub fn Scene.toward(self, goal: Scene, part: F64) -> Scene {
  if part >= 1.0 { return goal }
  Scene {
    depths: mix_each(@depths, goal.depths, part),
    daylight: @daylight.toward(goal.daylight, part),
  }
}

fn mix_each(from: [F64], to: [F64], part: F64) -> List<F64> {
  List.filled_by(to.size, i => mix(from[i], to[i], part))
}

pub fn Scene.has_ground_of(self, other: Scene) -> Bool {
  @depths == other.depths and @daylight == other.daylight
}
