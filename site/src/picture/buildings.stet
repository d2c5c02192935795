// Draws a landmark: bleached while it's buried, and bright and busy once it's clear.
import browser
import ../rules/market { Landmark }
import ./camera { Point }
import ./color { hex }
import ./drawing { Pen, fill, placed, stroke, trace_line, trace_oval }
import ./relief { Relief }
import ./shapes { Shape, shapes_of }

const all_shapes: List<List<Shape>> = Landmark.all.map(shapes_of)
const dust = hex(0xd9b68a)
const robes = ["#33478f", "#b0306a", "#fcf3df", "#1f7f86", "#e0a12e"]

// `life` runs from 0 for a buried landmark to 1 for a clear one.
pub fn draw_landmark(pen: Pen, landmark: Landmark, relief: Relief, life: F64, seconds: F64) {
  (x, y) = (F64(landmark.middle.column) + 0.5, F64(landmark.middle.row) + 0.5)
  surface = relief.point(x, y)
  trace_oval(
    pen,
    surface.x + 12.0,
    surface.y,
    if landmark == :swallow_fountain { 30.0 } else { 46.0 },
    3.0 + 2.0 * life,
  )
  fill(pen, "#6b3d2a2c")

  pen.save()
  clip_to_air(pen, relief, x, y)
  placed(pen, camera.project(x, y, 0.0), camera.scale_at(y), () => {
    draw_building(pen, landmark, life)
    if life > 0.0 { draw_water(pen, landmark, life, seconds) }
  })

  pen.restore()
  if life > 0.0 { draw_visitors(pen, landmark, relief, life, seconds) }
}

fn clip_to_air(pen: Pen, relief: Relief, x: F64, y: F64) {
  sand_line = List.filled_by(17, i => relief.point(x - 2.0 + F64(i) / 4.0, y))
  trace_line(pen, sand_line)
  pen.line_to(sand_line[16].x, 0)
  pen.line_to(sand_line[0].x, 0)
  pen.clip()
}

pub fn draw_building(pen: Pen, landmark: Landmark, life: F64) {
  for shape in all_shapes[Int(landmark)] {
    pen.fill_style = shape.color.toward(dust, 0.45 * (1.0 - life)).css()
    pen.fill(Path2D(shape.outline))
  }
}

table jets(landmark: Landmark) -> Str {
  :swallow_fountain => "M12 -48 q9 2 10 30 M-13 -34 q-6 0 -7 16 M13 -34 q4 0 5 16"
  :great_fountain   => "M0 -69 q-17 -26 -21 30 M0 -69 q17 -26 21 30 M-26 -38 q-7 0 -9 20 M26 -38 q7 0 9 20 M-12 -34 v16 M12 -34 v16"
  else              => ""
}

fn draw_water(pen: Pen, landmark: Landmark, life: F64, seconds: F64) {
  water = Path2D(jets(landmark))
  pen.global_alpha = life
  pen.stroke_style = "#58bfe0"
  pen.line_width = 2.6
  pen.stroke(water)
  pen.set_line_dash([2, 6])
  pen.line_dash_offset = -seconds * 26.0
  pen.stroke_style = "#ffffff"
  pen.line_width = 1.5
  pen.stroke(water)
}

// People stroll to and fro in front of whatever is open.
fn draw_visitors(pen: Pen, landmark: Landmark, relief: Relief, life: F64, seconds: F64) {
  for i in 0..2 {
    person = Int(landmark) * 2 + i
    stroll = (seconds * (0.16 + 0.03 * F64(person % 4)) + F64(person) * 2.4).sin()
    y = F64(landmark.middle.row) + 1.1 + 0.6 * F64(i)
    foot = relief.point(F64(landmark.middle.column) + 0.5 + 1.7 * stroll, y)
    bob = (stroll * 26.0).sin().abs()
    placed(pen, Point { x: foot.x, y: foot.y - bob }, life * camera.scale_at(y), () => {
      draw_person(pen, robes[person % robes.size])
    })
  }
}

fn draw_person(pen: Pen, robe: Str) {
  trace_oval(pen, 4.0, 0.0, 8.0, 1.6)
  fill(pen, "#4a2f2040")
  pen.fill_style = robe
  pen.fill(Path2D("M-4.5 0 Q-4 -16 0 -16 T4.5 0 z"))
  trace_oval(pen, 0.0, -18.0, 2.7, 2.9)
  fill(pen, "#7d4c30")
  trace_oval(pen, 0.0, -20.3, 3.6, 1.7)
  fill(pen, "#fcf3df")
}
