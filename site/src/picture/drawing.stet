// Small helpers for drawing on a canvas.
import browser
import math { tau }
import ./camera { Point }

pub type Pen = CanvasRenderingContext2D

// Gives the canvas as many pixels as it covers on the screen, and scales the pen so that the canvas
// is `width` by `height` to whatever draws on it.
pub fn fit(pen: Pen, width: F64, height: F64) {
  canvas = pen.canvas
  across = (F64(canvas.client_width) * min(window.device_pixel_ratio, 2.0)).to_int_clamped(1, 4096)
  scale = F64(across) / width
  if canvas.width != across {
    canvas.width = across
    canvas.height = (height * scale).to_int_clamped(1, 4096)
  }

  pen.set_transform(scale, 0, 0, scale, 0, 0)
  pen.line_cap = :round
  pen.line_join = :round
}

// Begins a path through the points.
pub fn trace_line(pen: Pen, points: [Point]) {
  pen.begin_path()
  for point in points { pen.line_to(point.x, point.y) }
}

pub fn fill(pen: Pen, color: Str) {
  pen.fill_style = color
  pen.fill()
}

pub fn stroke(pen: Pen, color: Str, width: F64) {
  pen.stroke_style = color
  pen.line_width = width
  pen.stroke()
}

pub fn trace_oval(pen: Pen, x: F64, y: F64, half_width: F64, half_height: F64) {
  pen.begin_path()
  pen.ellipse(x, y, half_width, half_height, 0, 0, tau)
}

// Draws something whose own origin is to be at `origin`.
pub fn placed(pen: Pen, origin: Point, scale: F64, draw: fn()) {
  pen.save()
  pen.translate(origin.x, origin.y)
  pen.scale(scale, scale)
  draw()
  pen.restore()
}
