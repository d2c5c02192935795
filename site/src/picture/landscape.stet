// Puts the landscape together. The ground is slow to paint, so it's kept from frame to frame.
import browser
import ./ground { pixels_across, pixels_down }
import ./pen { Pen }
import ./relief { Relief }
import ./scene { Scene }
import ./sky { draw_sky }

const seconds_for_sand = 1.3
const seconds_for_grass = 0.25

pub type Landscape {
  shown: Scene,
  goal: Scene,
  seconds_to_goal: F64 = 0.0,
  seconds: F64 = 0.0,
  pub readonly relief: Relief,
  ground: OffscreenCanvas,
  pixels: ImageData,
}

pub fn Landscape.new(scene: Scene) -> Landscape {
  landscape = Landscape {
    shown: scene,
    goal: scene,
    relief: Relief(scene.depths),
    ground: OffscreenCanvas(pixels_across, pixels_down),
    pixels: ImageData(pixels_across, pixels_down),
  }

  landscape.paint_ground()
  landscape
}

pub fn Landscape.advance(edit self, goal: Scene, seconds: F64) {
  @seconds += seconds
  if goal != @goal {
    @goal = goal
    @seconds_to_goal = if @shown.has_ground_of(goal) { seconds_for_grass } else { seconds_for_sand }
  }

  if @seconds_to_goal <= 0.0 { return }
  is_ground_moving = not @shown.has_ground_of(goal)
  @shown = @shown.toward(goal, seconds / @seconds_to_goal)
  @seconds_to_goal -= seconds
  if is_ground_moving {
    @relief = Relief(@shown.depths)
    @paint_ground()
  }
}

fn Landscape.paint_ground(self) {
  relief = @relief
  daylight = @shown.daylight
  @pixels.data.update((edit bytes) => ground.paint(edit bytes, relief, daylight))
  @ground.get_context("2d")?.put_image_data(@pixels, 0, 0)
}

pub fn Landscape.draw(self, pen: Pen) {
  draw_sky(pen, @shown.daylight, @seconds)
  pen.draw_image(@ground, 0, 0)
}
