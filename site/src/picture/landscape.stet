// Puts the landscape together. The ground is slow to paint, so it's painted once for each
// season, and fades in over the last one.
import browser
import ../rules/market { landmarks_of }
import ../rules/plot { Plot, all_plots }
import ./buildings { draw_landmark }
import ./camera
import ./dust { Breeze }
import ./festival { draw_festival }
import ./ground { pixels_across, pixels_down }
import ./marks { Marks }
import ./drawing { Pen, placed }
import ./relief { Relief }
import ./scene { Scene }
import ./sky { draw_sky }
import ./tuft { Tuft }

pub const seconds_for_sand = 1.3
const seconds_for_grass = 0.25

pub type Landscape {
  shown: Scene,
  goal: Scene,
  seconds_to_goal: F64 = 0.0,
  seconds: F64 = 0.0,
  breeze: Breeze = Breeze {},
  relief: Relief,
  ground: OffscreenCanvas,
  goal_ground: OffscreenCanvas,
}

pub fn Landscape.new(scene: Scene) -> Landscape {
  Landscape {
    shown: scene,
    goal: scene,
    relief: Relief(scene.depths, scene.place),
    ground: painted_ground(scene),
    goal_ground: painted_ground(scene),
  }
}

fn painted_ground(scene: Scene) -> OffscreenCanvas {
  pixels = ImageData(pixels_across, pixels_down)
  pixels.data.update(
    (edit bytes) => ground.paint(
      edit bytes,
      scene.place,
      Relief(scene.depths, scene.place),
      scene.daylight,
    )
  )
  canvas = OffscreenCanvas(pixels_across, pixels_down)
  canvas.get_context("2d")?.put_image_data(pixels, 0, 0)
  canvas
}

// Moves whatever never rests: the dust, the clouds, the water and the people.
pub fn Landscape.stir(edit self, seconds: F64) {
  @seconds += seconds
  @breeze.advance(seconds, @seconds_to_goal > seconds_for_grass)
}

pub fn Landscape.ease_toward(edit self, goal: Scene, seconds: F64) {
  // One place doesn't blow into another.
  if goal.place != @goal.place { self = Landscape(goal) }
  if goal != @goal {
    if not goal.has_ground_of(@goal) { @goal_ground = painted_ground(goal) }
    @goal = goal
    @seconds_to_goal = if @shown.has_ground_of(goal) { seconds_for_grass } else { seconds_for_sand }
  }

  if @seconds_to_goal <= 0.0 { return }
  is_ground_moving = not @shown.has_ground_of(goal)
  part = min(seconds / @seconds_to_goal, 1.0)
  @shown = @shown.toward(goal, part)
  @seconds_to_goal -= seconds
  if is_ground_moving {
    @relief = Relief(@shown.depths, @shown.place)
    @fade_ground(part)
  }
}

fn Landscape.fade_ground(self, part: F64) {
  brush = @ground.get_context("2d") else return
  if part == 1.0 { brush.clear_rect(0, 0, pixels_across, pixels_down) }
  brush.global_alpha = part
  brush.draw_image(@goal_ground, 0, 0)
}

pub fn Landscape.draw(self, pen: Pen, marks: Marks) {
  draw_sky(pen, @shown.place, @shown.daylight, @seconds)
  pen.draw_image(@ground, 0, 0)
  marks.draw_under_grass(pen, @relief)

  // Going from north to south puts nearer things in front.
  for plot in all_plots {
    if @shown.tufts[plot.index()] is some(tuft) { @draw_tuft(pen, tuft, plot) }
  }

  @draw_market(pen)
  @breeze.draw(pen, @shown.place, @relief, @shown.dust)
  marks.draw_over_grass(pen, @relief)
  if marks.aimed is some(plot) and marks.held is some(tuft) {
    pen.global_alpha = 0.6
    @draw_tuft(pen, tuft, plot)
    pen.global_alpha = 1
  }
}

fn Landscape.draw_market(self, pen: Pen) {
  landmarks = landmarks_of(@shown.place)
  for i in List.filled_by(landmarks.size, it => it).sorted_by(it => landmarks[it].middle.row) {
    draw_landmark(pen, landmarks[i], @relief, @shown.lives[i], @seconds)
  }

  pen.global_alpha = @shown.lives.min() else 0.0
  if pen.global_alpha > 0.0 { draw_festival(pen, @shown.place, @seconds) }
  pen.global_alpha = 1
}

fn Landscape.draw_tuft(self, pen: Pen, tuft: Tuft, plot: Plot) {
  (x, y) = (F64(plot.column), F64(plot.row))
  lean = 0.2 + 0.4 * @breeze.gale + 0.1 * (@breeze.run * 0.8 - x * 0.55 + y * 0.3).sin()

  // Tufts stand a little off center, so that they don't line up like a crop.
  crown = @relief.point(x + 0.5 + 0.4 * ground.speckle(x, y), y + 0.5)
  placed(pen, crown, camera.scale_at(y), () => {
    tuft.draw_shadow(pen)
    tuft.draw(pen, x + y * 0.37, lean)
  })
}
