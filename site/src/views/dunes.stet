// The canvas that shows the dunes.
import browser
import ../picture/camera
import ../picture/landscape { Landscape }
import ../picture/pen { fit }
import ../picture/scene { Scene }
import ../play

live scene = Scene(play.game)

fn animate(canvas: HTMLCanvasElement) {
  pen = canvas.get_context("2d") else return
  var landscape = Landscape(@scene)
  var last_frame = await Window.next_frame()
  loop {
    now = await Window.next_frame()
    landscape.advance(@scene, (now - last_frame) / 1000.0)
    last_frame = now
    fit(pen, camera.width, camera.height)
    landscape.draw(pen)
  }
}

pub view Dunes() {
  <canvas id="dunes" role="img" aria-label="The dunes" on.mount={await animate(element)}></canvas>
}
