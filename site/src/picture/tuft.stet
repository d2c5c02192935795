// How a clump looks above the sand.
import browser
import ../rules/clump { Clump, leaf_height, most_shoots }
import ../rules/meadow { vigor_to_seed }
import ../rules/traits { Traits, Variety }
import ./camera { Point }
import ./color { Color, hex, mix }
import ./ground { speckle }
import ./drawing { Pen, fill, stroke, trace_oval }

const straw = hex(0xb89552)

pub table leaf_color(variety: Variety) -> Color {
  :ladder   => hex(0x24705f)
  :lace     => hex(0x6b9a2a)
  :patience => hex(0x9c3548)
}

// The numbers run from 0 to 1. A tuft of size 0 has yet to appear, or has gone.
pub data Tuft { traits: Traits, size: F64, fullness: F64, vigor: F64 }

pub fn Tuft.new(clump: Clump) -> Tuft {
  fullness = F64(clump.shoots) / F64(most_shoots)
  showing = 1.0 - 0.45 * F64(clump.cover) / F64(leaf_height)
  size = (0.72 + 0.4 * fullness) * showing
  Tuft { traits: clump.traits, size, fullness, vigor: F64(clump.vigor) / 100.0 }
}

pub fn Tuft.toward(self, other: Tuft, part: F64) -> Tuft {
  Tuft {
    traits: other.traits,
    size: mix(@size, other.size, part),
    fullness: mix(@fullness, other.fullness, part),
    vigor: mix(@vigor, other.vigor, part),
  }
}

pub fn Tuft.draw_shadow(self, pen: Pen) {
  trace_oval(pen, 9.0 * @size, 1.0, 19.0 * @size, 3.6 * @size)
  fill(pen, "#6b3d2a38")
}

// Draws it with its crown at the origin. `lean` is how far the wind bends it.
pub fn Tuft.draw(self, pen: Pen, seed: F64, lean: F64) {
  leaf = straw.toward(leaf_color(@traits.variety), min(@vigor * 1.6, 1.0))
  blades = (5.0 + 6.0 * @fullness).to_int_clamped(1, 11)
  for layer, color in [leaf.toward(hex(0x14201c), 0.35), leaf, leaf.toward(hex(0xf6f0b8), 0.35)] {
    pen.begin_path()
    for blade in 0..blades {
      fan = 2.0 * (F64(blade) + 0.25 * F64(layer + 1)) / F64(blades) - 1.0
      length = 1.0 - 0.16 * F64(layer) + 0.4 * speckle(seed + F64(layer), F64(blade))
      trace_blade(pen, fan * (2.0 + 6.0 * @fullness) * @size, @tip(fan, length, lean))
    }

    fill(pen, color.css())
  }

  if @vigor * 100.0 >= F64(vigor_to_seed) { @draw_plumes(pen, lean) }
}

// A climber stands tall, and a spreader fans out low.
fn Tuft.tip(self, fan: F64, length: F64, lean: F64) -> Point {
  rise = (20.0 + 3.2 * F64(@traits.climb)) * (1.0 - 0.55 * fan * fan) * length
  reach = fan * (11.0 + 1.9 * F64(@traits.spread)) * length
  Point { x: (reach + lean * rise) * @size, y: -rise * @size }
}

fn trace_blade(pen: Pen, root: F64, tip: Point) {
  bend = mix(root, tip.x, 0.25)
  pen.move_to(root - 0.9, 1.0)
  pen.quadratic_curve_to(bend - 1.1, tip.y * 0.85, tip.x, tip.y)
  pen.quadratic_curve_to(bend + 1.1, tip.y * 0.75, root + 0.9, 1.0)
}

fn Tuft.draw_plumes(self, pen: Pen, lean: F64) {
  for fan in [-0.3, 0.2] {
    tip = @tip(fan, 1.22, lean)
    pen.begin_path()
    pen.move_to(0, 0)
    pen.quadratic_curve_to(tip.x * 0.3, tip.y * 0.7, tip.x, tip.y)
    stroke(pen, "#9a8a4c", 0.7)
    pen.begin_path()
    pen.move_to(tip.x, tip.y)
    pen.line_to(tip.x * 1.25, tip.y * 1.12)
    stroke(pen, "#fff8e0", 1.9 * @size)
  }
}
