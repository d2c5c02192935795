// The canvas that shows the dunes, and hears the pointer and the arrow keys.
import browser
import ../picture/camera { Point }
import ../picture/landscape { Landscape, seconds_for_sand }
import ../picture/marks { Marks }
import ../picture/drawing { fit }
import ../picture/scene { Scene }
import ../picture/tuft { Tuft }
import ../play
import ../rules/plot { Plot, all_plots }

live scene = Scene(play.game)

live marks = Marks {
  chosen: play.chosen,
  aimed: play.aimed,
  held: held_tuft(),
  doomed: play.game.meadow.clumps.keys().filter(plot => play.game.is_doomed(plot, play.forecast)),
  changes: if play.shows_forecast { coming_changes() } else { [] },
}

fn held_tuft() -> Tuft? {
  trial = try play.trial
  Tuft(try trial.meadow.clumps.get(try play.aimed))
}

fn coming_changes() -> List<(Plot, Int)> {
  all_plots.map(plot => (plot, play.trial_forecast.depth(plot) - play.game.sand.depth(plot)))
}

fn point_of(event: PointerEvent) -> Point {
  scale = camera.width / event.width
  Point { x: event.x * scale, y: event.y * scale }
}

fn is_touch(event: PointerEvent) -> Bool { event.touch or event.pen }

// Chooses the plot. If a narrow window shows only part of the map, that's scrolled to take it in.
pub fn go_to(plot: Plot) {
  play.choose(plot)

  frame = document.element("div#pictures")
  scale = F64(frame.scroll_width) / camera.width
  (x, margin) = (camera.center(plot, 0.0).x * scale, 2.0 * camera.plot_width * scale)
  frame.scroll_left = min(max(frame.scroll_left, x + margin - F64(frame.client_width)), x - margin)
}

fn step(east: Int, south: Int) {
  go_to(play.chosen.shifted(east, south) else return)
  play.aim(:chosen_plot)
}

// An Enter that's still down from taking up a job mustn't do it too.
fn confirm(event: KeyEvent) {
  if not event.repeat { play.work_on(play.aimed else play.chosen) }
}

fn animate(canvas: HTMLCanvasElement) {
  pen = canvas.get_context("2d") else return
  var landscape = Landscape(@scene)
  var last_frame = await Window.next_frame()
  loop {
    now = await Window.next_frame()
    if Window.matches_media("(prefers-reduced-motion: reduce)") {
      landscape.ease_toward(@scene, seconds_for_sand)
    } else {
      landscape.ease_toward(@scene, (now - last_frame) / 1000.0)
      landscape.stir((now - last_frame) / 1000.0)
    }

    last_frame = now
    fit(pen, camera.width, camera.height)
    landscape.draw(pen, @marks)
  }
}

pub view Dunes() {
  // Some browsers call every click a mouse's, so this goes by the pointer that was last lifted.
  var is_tapping = false

  fn click(point: Point) {
    plot = play.plot_under(point) else return
    if @is_tapping { play.tap(plot) } else { play.work_on(plot) }
  }

  // allow(a11y): the arrow keys and Enter do all that a click does.
  <canvas
    id="dunes"
    tabindex="0"
    role="application"
    aria-label="The dunes. The arrow keys choose a plot, and Enter plants there."
    on.mount={await animate(element)}
    on.pointermove={if not is_touch(event) { play.aim(:pointer(point_of(event))) }}
    on.pointerleave={if not is_touch(event) { play.aim(:nowhere) }}
    on.pointerup={@is_tapping = is_touch(event)}
    on.click={click(point_of(event))}
    on.keydown.left.prevent={step(-1, 0)}
    on.keydown.right.prevent={step(1, 0)}
    on.keydown.up.prevent={step(0, -1)}
    on.keydown.down.prevent={step(0, 1)}
    on.keydown.enter={confirm(event)}
  ></canvas>
}
