// Streaks of blowing sand, which thin out behind grass. They're only a picture of the wind.
import browser
import ../rules/place { Place }
import ../rules/plot { all_plots, columns, rows }
import ../rules/wind { Percent }
import ./drawing { Pen, stroke }
import ./ground { fraction, speckle }
import ./relief { Relief }

// For each plot, the part of the streaks that gets that far.
pub fn dustiness(drag: [Percent]) -> List<F64> {
  var reaching = List<F64>(), left = 1.0
  for plot in all_plots {
    if plot.column == 0 { left = 1.0 }
    reaching.push(left)
    left *= 1.0 - 0.8 * F64(drag[plot.index()]) / 100.0
  }

  reaching
}

// `run` is how many plots the wind has traveled, and `gale` rises from 0 to 1 while a season blows.
pub data Breeze { run: F64 = 0.0, gale: F64 = 0.0 }

pub fn Breeze.advance(edit self, seconds: F64, is_blowing: Bool) {
  @gale = (@gale + if is_blowing { 5.0 * seconds } else { -1.5 * seconds }).clamp(0.0, 1.0)
  @run += seconds * (2.5 + 24.0 * @gale)
}

pub fn Breeze.draw(self, pen: Pen, place: Place, relief: Relief, dust: [F64]) {
  thickness = (F64(place.gust_load) / 100.0).sqrt()
  pen.begin_path()
  for i in 0..((240.0 + 700.0 * @gale) * thickness).to_int_clamped(0, 1500) {
    streak = F64(i)
    x = fraction(speckle(streak, 1.0) + @run * (1.0 + 0.6 * speckle(streak, 2.0)) / 50.0) * 50.0
      - 5.0
    y = fraction(streak * 0.618) * F64(rows)
    index = y.to_int_clamped(0, rows - 1) * columns + x.to_int_clamped(0, columns - 1)
    if speckle(streak, 3.0) + 0.5 > dust[index] { continue }

    hop = 2.0 + 5.0 * (x * 1.3 + streak).sin().abs()
    (tail, head) = (relief.point(x - 0.22 - 0.7 * @gale, y), relief.point(x, y))
    pen.move_to(tail.x, tail.y - hop)
    pen.line_to(head.x, head.y - hop)
  }

  stroke(pen, "#fffaeba8", 1.1)
}

test "dust thins out behind a clump, and only in its own row" {
  drag: List<Percent> = all_plots.map(plot => if plot.index() == 5 { 50 } else { 0 })
  dust = dustiness(drag)
  expect [5, 6, 39, 40].map(index => dust[index]) == [1.0, 0.6, 0.6, 1.0]
}
