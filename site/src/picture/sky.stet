// The sky, and what stands along the horizon.
import browser
import ../rules/place { Place }
import ./camera { Point, width }
import ./color { hex }
import ./daylight { Daylight }
import ./drawing { Pen, fill, trace_line, trace_oval }

const horizon = 105.0

pub fn draw_sky(pen: Pen, place: Place, daylight: Daylight, seconds: F64) {
  air = pen.create_linear_gradient(0, 0, 0, horizon)
  air.add_color_stop(0, daylight.sky.css())
  air.add_color_stop(0.9, daylight.haze.css())
  pen.fill_style = air
  pen.fill_rect(0, 0, width, camera.height)

  sun = pen.create_radial_gradient(70, 48, 0, 70, 48, 130)
  sun.add_color_stop(0.13, "#fffdf2")
  sun.add_color_stop(0.15, "#fff6d999")
  sun.add_color_stop(1, "#fff6d900")
  pen.fill_style = sun
  pen.fill_rect(0, 0, 200, 180)

  for cloud in 0..5 { draw_cloud(pen, F64(cloud), seconds) }
  match place {
    :old_market => for range in 0..3 { draw_far_dunes(pen, F64(range), daylight) }
    :gale_gap => draw_cliffs(pen, daylight)
    :salt_wells => draw_brine_lake(pen, daylight)
  }
}

fn draw_cloud(pen: Pen, cloud: F64, seconds: F64) {
  x = (cloud * 337.0 + seconds * (3.0 + cloud)) % (width + 300.0) - 150.0
  y = 16.0 + (cloud * 23.0) % 40.0
  for wisp in [0.0, 1.0, 2.0] {
    trace_oval(pen, x + wisp * 26.0, y + wisp * 3.0, 74.0 - wisp * 12.0, 3.5)
    fill(pen, "#ffffff30")
  }
}

fn draw_far_dunes(pen: Pen, range: F64, daylight: Daylight) {
  trace_line(pen, List.filled_by(151, i => {
    x = F64(i) * 8.0
    crest = 1.0 - (x * (0.008 + range * 0.002) + range * 2.1 + 0.5 * (x * 0.011).sin()).sin().abs()
    Point { x, y: horizon - 16.0 + range * 11.0 - crest * (22.0 - range * 3.0) }
  }))

  pen.line_to(width, camera.height)
  pen.line_to(0, camera.height)
  fill(pen, daylight.haze.toward(daylight.shaded, 0.16 + range * 0.1).css())
}

const far_cliffs = "M0 590 V78 h150 l30 -34 h120 l25 22 h150 l50 44 h150 l40 -52 h110 l30 -26 h190 l25 20 h130 V590 z"
const near_cliffs = "M0 590 V96 h190 l24 -62 l18 -18 h110 l16 34 l44 8 l22 52 l60 34 h260 l50 -40 l16 -58 l40 -8 l14 -30 h150 l20 40 h70 l14 -26 h82 V590 z"

fn draw_cliffs(pen: Pen, daylight: Daylight) {
  pen.fill_style = daylight.haze.toward(daylight.shaded, 0.4).css()
  pen.fill(Path2D(far_cliffs))

  pen.save()
  pen.clip(Path2D(near_cliffs))
  for bed in 0..12 {
    pen.fill_style =
      daylight.haze.toward(daylight.shaded, 0.95 - 0.03 * F64(bed) - 0.07 * F64(bed % 2)).css()
    pen.fill_rect(0, 13.0 * F64(bed), width, camera.height)
  }

  pen.restore()
}

fn draw_brine_lake(pen: Pen, daylight: Daylight) {
  pen.fill_style = daylight.sky.toward(hex(0x2fc4b8), 0.6).css()
  pen.fill_rect(0, horizon - 6.0, width, camera.height)
  for bar in 0..14 {
    trace_oval(
      pen,
      F64(bar * 263 % 1200),
      horizon + F64(bar * 7 % 26),
      F64(40 + bar * 37 % 70),
      1.5,
    )
    fill(pen, daylight.haze.css())
  }
}
