// The canvas that shows a cutaway along the chosen row.
import browser
import ../picture/camera
import ../picture/cutaway { column_at, draw_cutaway }
import ../picture/drawing { fit }
import ../picture/section { Section }
import ../play
import ../rules/plot { Plot, rows }

fn choose_column(event: PointerEvent) {
  play.choose(Plot(column_at(event.x * camera.width / event.width), play.chosen.row))
}

pub view Trench() {
  var pixels_wide = 0

  task paint {
    restart on play.game, play.chosen, @pixels_wide

    await next_draw()
    pen = document.element("canvas#cutaway").get_context("2d") else return
    fit(pen, camera.width, cutaway.height)
    draw_cutaway(pen, Section(play.game, play.chosen.row), play.chosen.column)
  }

  <section class="trench">
    <header>
      <h2>"Cutaway along row {play.chosen.row + 1}"</h2>
      <input
        type="range"
        aria-label="Row to cut along"
        min="1"
        max={rows}
        value={play.chosen.row + 1}
        on.input={play.choose(Plot(play.chosen.column, value - 1))}
      />
    </header>
    // allow(a11y): a click only chooses a plot, as the arrow keys do on the dunes.
    <canvas
      id="cutaway"
      role="img"
      aria-label="Each year's layer of sand, and the roots that have climbed through them"
      on.mount={ResizeObserver(_ => @pixels_wide = element.client_width).observe(element)}
      on.click={choose_column(event)}
    ></canvas>
  </section>
}
