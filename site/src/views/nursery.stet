// The inherited plugs that have yet to be planted.
import browser
import ../picture/camera { Point }
import ../picture/drawing { fit, placed }
import ../picture/tuft { Tuft }
import ../play
import ../rules/traits { Variety }
import ../words

pub view Nursery() {
  <section class="nursery" aria-label="Your inherited grasses">
    for variety in Variety.all {
      left = play.game.plugs_of(variety)
      <button
        class="plain"
        aria-label="Plant {variety.title}"
        aria-describedby="plugs-{variety.name}"
        aria-pressed={play.job == :plant(variety)}
        disabled={left == 0}
        on.click={play.take_up(:plant(variety))}
      >
        <canvas
          aria-hidden="true"
          width="128"
          height="128"
          on.mount={draw_portrait(element, variety)}
        ></canvas>
        <strong>{variety.title}</strong>
        <span id="plugs-{variety.name}" class="plugs">{left.with_noun("plug", "plugs")}</span>
        <small>{words.habit(variety)}</small>
      </button>
    }
  </section>
}

fn draw_portrait(canvas: HTMLCanvasElement, variety: Variety) {
  pen = canvas.get_context("2d") else return
  tuft = Tuft { traits: variety.traits(), size: 1.0, fullness: 0.7, vigor: 0.8 }
  placed(pen, Point { x: 60.0, y: 112.0 }, 2.1, () => tuft.draw(pen, 1.0, 0.12))
}
