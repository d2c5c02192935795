// The sky, and the far dunes along the horizon.
import browser
import ./camera { Point, width }
import ./daylight { Daylight }
import ./drawing { Pen, fill, trace_line, trace_oval }

const horizon = 105.0

pub fn draw_sky(pen: Pen, daylight: Daylight, seconds: F64) {
  air = pen.create_linear_gradient(0, 0, 0, horizon)
  air.add_color_stop(0, daylight.sky.css())
  air.add_color_stop(0.9, daylight.haze.css())
  pen.fill_style = air
  pen.fill_rect(0, 0, width, camera.height)

  sun = pen.create_radial_gradient(70, 48, 0, 70, 48, 130)
  sun.add_color_stop(0.13, "#fffdf2")
  sun.add_color_stop(0.15, "#fff6d999")
  sun.add_color_stop(1, "#fff6d900")
  pen.fill_style = sun
  pen.fill_rect(0, 0, 200, 180)

  for cloud in 0..5 { draw_cloud(pen, F64(cloud), seconds) }
  for range in 0..3 { draw_far_dunes(pen, F64(range), daylight) }
}

fn draw_cloud(pen: Pen, cloud: F64, seconds: F64) {
  x = (cloud * 337.0 + seconds * (3.0 + cloud)) % (width + 300.0) - 150.0
  y = 16.0 + (cloud * 23.0) % 40.0
  for wisp in [0.0, 1.0, 2.0] {
    trace_oval(pen, x + wisp * 26.0, y + wisp * 3.0, 74.0 - wisp * 12.0, 3.5)
    fill(pen, "#ffffff30")
  }
}

fn draw_far_dunes(pen: Pen, range: F64, daylight: Daylight) {
  trace_line(pen, List.filled_by(151, i => {
    x = F64(i) * 8.0
    crest = 1.0 - (x * (0.008 + range * 0.002) + range * 2.1 + 0.5 * (x * 0.011).sin()).sin().abs()
    Point { x, y: horizon - 16.0 + range * 11.0 - crest * (22.0 - range * 3.0) }
  }))

  pen.line_to(width, camera.height)
  pen.line_to(0, camera.height)
  fill(pen, daylight.haze.toward(daylight.shaded, 0.16 + range * 0.1).css())
}
