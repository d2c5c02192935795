// What's marked on the ground to help the caretaker.
import browser
import math { tau }
import ../rules/market { first_paved_column }
import ../rules/plot { Plot, columns, rows }
import ./camera { Point }
import ./drawing { Pen, fill, stroke, trace_line, trace_oval }
import ./relief { Relief }
import ./tuft { Tuft }

pub data Marks {
  chosen: Plot,
  aimed: Plot?,
  // What would be planted on the plot that's aimed at.
  held: Tuft?,
  doomed: List<Plot>,
  // The grains that plots are about to gain or lose.
  changes: List<(Plot, Int)>,
}

pub fn Marks.draw_under_grass(self, pen: Pen, relief: Relief) {
  draw_stakes(pen, relief)
  draw_cut(pen, relief, @chosen.row)
  for (plot, change) in @changes { draw_change(pen, relief.center(plot), change) }
  if @aimed is some(plot) {
    trace_ring(pen, relief, plot)
    fill(pen, "#ffffff70")
  }
}

pub fn Marks.draw_over_grass(self, pen: Pen, relief: Relief) {
  trace_ring(pen, relief, @chosen)
  stroke(pen, "#4a2f20", 4.5)
  stroke(pen, "#fffaf0", 2.2)

  for plot in @doomed {
    crown = relief.center(plot)
    trace_oval(pen, crown.x, crown.y + 2.0, 6.5, 6.5)
    stroke(pen, "#fffaf0", 2.4)
    fill(pen, "#d02a1e")
    pen.fill_style = "#fffaf0"
    pen.fill_rect(crown.x - 0.9, crown.y - 2.0, 1.8, 5)
    pen.fill_rect(crown.x - 0.9, crown.y + 4.2, 1.8, 1.8)
  }
}

// A triangle whose area shows how much sand is coming or going.
fn draw_change(pen: Pen, middle: Point, change: Int) {
  if change.abs() < 4 { return }
  size = min(F64(change.abs()).sqrt() * 0.9, 9.5)
  rise = if change > 0 { size } else { -size }
  trace_line(pen, [
    Point { x: middle.x, y: middle.y - rise },
    Point { x: middle.x - size, y: middle.y + rise * 0.6 },
    Point { x: middle.x + size, y: middle.y + rise * 0.6 },
  ])
  fill(pen, if change > 0 { "#1c6a9cc0" } else { "#b5301ec0" })
}

// The line that the cutaway follows.
fn draw_cut(pen: Pen, relief: Relief, row: Int) {
  trace_line(pen, List.filled_by(2 * columns + 1, i => relief.point(F64(i) / 2.0, F64(row) + 0.5)))
  pen.save()
  pen.set_line_dash([5, 7])
  stroke(pen, "#4a2f2060", 1.2)
  pen.restore()
}

fn trace_ring(pen: Pen, relief: Relief, plot: Plot) {
  trace_line(pen, List.filled_by(25, i => {
    angle = tau * F64(i) / 24.0
    relief.point(
      F64(plot.column) + 0.5 + 0.55 * angle.cos(),
      F64(plot.row) + 0.5 + 0.45 * angle.sin(),
    )
  }))
}

// Stakes stand round the ground where grass can root.
fn draw_stakes(pen: Pen, relief: Relief) {
  for row in 0..=rows by 2 {
    for column in 0..=first_paved_column by 2 {
      if 0 < row < rows and 0 < column < first_paved_column { continue }
      foot = relief.point(F64(column), F64(row))
      pen.fill_style = "#6b3d2a30"
      pen.fill_rect(foot.x, foot.y - 1.0, 11, 1.6)
      pen.fill_style = "#7a563c"
      pen.fill_rect(foot.x - 1.0, foot.y - 10.0, 2, 10)
      pen.fill_style = "#fff6e4"
      pen.fill_rect(foot.x - 1.0, foot.y - 10.0, 5, 2.5)
    }
  }
}
