// What's marked on the ground to help the caretaker.
import browser
import math { tau }
import ../rules/market { first_paved_column }
import ../rules/plot { Plot, columns, rows }
import ./drawing { Pen, fill, stroke, trace_line }
import ./relief { Relief }
import ./tuft { Tuft }

// `held` is what would be planted on the plot that's aimed at.
pub data Marks { chosen: Plot, aimed: Plot?, held: Tuft? }

pub fn Marks.draw(self, pen: Pen, relief: Relief) {
  draw_stakes(pen, relief)
  draw_cut(pen, relief, @chosen.row)
  if @aimed is some(plot) {
    trace_ring(pen, relief, plot)
    fill(pen, "#ffffff70")
  }

  trace_ring(pen, relief, @chosen)
  stroke(pen, "#4a2f20", 4.5)
  stroke(pen, "#fffaf0", 2.2)
}

// The line that the cutaway follows.
fn draw_cut(pen: Pen, relief: Relief, row: Int) {
  trace_line(pen, List.filled_by(2 * columns + 1, i => relief.point(F64(i) / 2.0, F64(row) + 0.5)))
  pen.save()
  pen.set_line_dash([5, 7])
  stroke(pen, "#4a2f2060", 1.2)
  pen.restore()
}

fn trace_ring(pen: Pen, relief: Relief, plot: Plot) {
  trace_line(pen, List.filled_by(25, i => {
    angle = tau * F64(i) / 24.0
    relief.point(
      F64(plot.column) + 0.5 + 0.55 * angle.cos(),
      F64(plot.row) + 0.5 + 0.45 * angle.sin(),
    )
  }))
}

// Stakes stand round the ground where grass can root.
fn draw_stakes(pen: Pen, relief: Relief) {
  for row in 0..=rows by 2 {
    for column in 0..=first_paved_column by 2 {
      if 0 < row < rows and 0 < column < first_paved_column { continue }
      foot = relief.point(F64(column), F64(row))
      pen.fill_style = "#6b3d2a30"
      pen.fill_rect(foot.x, foot.y - 1.0, 11, 1.6)
      pen.fill_style = "#7a563c"
      pen.fill_rect(foot.x - 1.0, foot.y - 10.0, 2, 10)
      pen.fill_style = "#fff6e4"
      pen.fill_rect(foot.x - 1.0, foot.y - 10.0, 5, 2.5)
    }
  }
}
