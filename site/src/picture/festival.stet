// Bunting and kites, for when the whole market is clear.
import browser
import ../rules/market { Landmark }
import ../rules/place { Place }
import ./camera { Point }
import ./color { mix }
import ./drawing { Pen, placed, stroke, trace_line }

const colors = ["#c8442c", "#f0b21e", "#238799", "#fcf3df", "#7a3b7e"]

table strung(place: Place) -> List<(Landmark, Landmark)> {
  :old_market => [(:spices, :lamps), (:lamps, :fruit), (:cloth, :pots), (:pots, :tea)]
  :gale_gap   => [(:toll_arch, :windmill), (:windmill, :inn), (:inn, :bell), (:ropes, :kites)]
  :salt_wells => [(:scales, :dovecote), (:dovecote, :bathhouse), (:salt, :glass), (:glass, :pickles)]
}

table kite_flyers(place: Place) -> List<Landmark> {
  :old_market => [:spices, :lamps, :fruit]
  :gale_gap   => [:toll_arch, :inn, :kites]
  :salt_wells => [:scales, :dovecote, :bathhouse]
}

pub fn draw_festival(pen: Pen, place: Place, seconds: F64) {
  for (from, to) in strung(place) { draw_bunting(pen, pole_top(from), pole_top(to)) }
  for i, stall in kite_flyers(place) {
    hand = pole_top(stall)
    drift = seconds * 0.7 + 2.0 * F64(i)
    kite = Point { x: hand.x + 70.0 + 14.0 * drift.sin(), y: 70.0 + 22.0 * (drift * 0.6).cos() }
    trace_line(pen, sagging(hand, kite))
    stroke(pen, "#4a2f2070", 0.7)
    placed(pen, kite, 1.0, () => draw_kite(pen, colors[2 * i], (seconds * 4.0 + drift).sin()))
  }
}

fn pole_top(stall: Landmark) -> Point {
  foot = camera.center(stall.middle, 0.0)
  scale = camera.scale_at(F64(stall.middle.row))

  // The Old Market's stalls have a pole at the corner. Elsewhere, a cord is tied to the roof.
  east = if stall.place == :old_market { 34.0 } else { 0.0 }
  Point { x: foot.x + east * scale, y: foot.y - 62.0 * scale }
}

fn sagging(from: Point, to: Point) -> List<Point> {
  List.filled_by(13, i => {
    part = F64(i) / 12.0
    Point { x: mix(from.x, to.x, part), y: mix(from.y, to.y, part) + 26.0 * part * (1.0 - part) }
  })
}

fn draw_bunting(pen: Pen, from: Point, to: Point) {
  cord = sagging(from, to)
  trace_line(pen, cord)
  stroke(pen, "#4a2f20", 0.7)
  for i, knot in cord[1..12] {
    pen.fill_style = colors[i % colors.size]
    pen.fill(Path2D("M{knot.x - 3.5} {knot.y} h7 l-2.5 8 z"))
  }
}

fn draw_kite(pen: Pen, color: Str, flutter: F64) {
  pen.rotate(-0.6 + 0.08 * flutter)
  pen.fill_style = color
  pen.fill(Path2D("M0 -14 l11 12 l-11 21 l-11 -21 z"))
  pen.fill_style = "#ffffff80"
  pen.fill(Path2D("M0 -14 l11 12 h-22 l11 21 z"))
  pen.stroke_style = color
  pen.line_width = 1.5
  pen.stroke(Path2D("M0 19 q{9.0 * flutter} 9 0 18 t0 18"))
}
