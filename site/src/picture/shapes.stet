// The market's buildings, as flat shapes. Each stands on the origin, so heights are negative.
import ../rules/market { Landmark }
import ./color { Color, hex }

// The outline is an SVG path.
pub data Shape { color: Color, outline: Text }

const stone = 0xf3e6cf
const shaded_stone = 0xc4a583
const brick = 0xc0714d
const wood = 0x6e4529
const linen = 0xfcf3df
const tile = 0x238799
const brass = 0xe9b23c

fn shape(color: Int, outline: Str) -> Shape { Shape { color: hex(color), outline } }

// A box or a disc is placed by the middle of its foot.
fn box(color: Int, x: Int, foot: Int, width: Int, height: Int) -> Shape {
  shape(color, "M{x} {-foot} m{F64(-width) / 2.0} 0 h{width} v{-height} h{-width} z")
}

fn disc(color: Int, x: Int, foot: Int, radius: Int) -> Shape {
  shape(color, "M{x} {-foot} a{radius} {radius} 0 1 1 0.01 0 z")
}

pub table shapes_of(landmark: Landmark) -> List<Shape> {
  :gate             => gate()
  :swallow_fountain => swallow_fountain()
  :great_fountain   => great_fountain()
  :spices           => stall(0xc8442c, [0xd9481f, 0xf0b21e, 0x8a4a20, 0x8c9a2e], "m-7 0 q5 -11 7 -11 t7 11 z")
  :cloth            => stall(0x33478f, [0x3b56b5, 0xb0306a, 0xf0c04a, 0x2a9d8f], "m-5 9 v-26 h10 v26 l-5 -3 z")
  :lamps            => stall(0x7a3b7e, [0xffd166, 0xff9f43, 0xffe9a8, 0xffb84d], lantern)
  :pots             => stall(0xc9772b, [0xd9835a, tile, 0xe8c9a0, 0xb85c38], jar)
  :fruit            => stall(0x4d8a3c, [0xf28c1e, 0xc22f3e, 0xe8d23a, 0x8e4a8e], fruit_pile)
  :tea              => stall(0x1f7f86, [0xd8dde0, brass, 0x7cc4b8, 0xd8dde0], teapot)
}

const lantern = "m-2 -1 l-3 -6 l4 -5 v-6 h2 v6 l4 5 l-3 6 z"
const jar = "m-3 0 q-6 -7 1 -10 l-2 -3 h8 l-2 3 q7 3 1 10 z"

const fruit_pile =
  "m-3.5 0 a3.3 3.3 0 1 1 .01 0 m7 0 a3.3 3.3 0 1 1 .01 0 m-3.5 -5.5 a3.3 3.3 0 1 1 .01 0"

const teapot = "m-4 0 q-3 -7 2 -8 l1 -3 l1 3 q3 1 3 4 l4 -5 q0 7 -4 9 z"

// `ware` is the outline of what's for sale, which is drawn once in each color.
fn stall(awning: Int, ware_colors: [Int], ware: Str) -> List<Shape> {
  var shapes: List<Shape> = [
    box(0x4a3026, 0, 0, 64, 42),
    box(0xa8733f, 0, 0, 68, 16),
    box(0xd3a066, 0, 15, 72, 3),
    box(wood, -34, 0, 3, 62),
    box(wood, 34, 0, 3, 62),
    shape(awning, "M35 -62 l12 3 l-12 3 z"),
  ]

  for i, color in ware_colors { shapes.push(shape(color, "M{i * 15 - 22} -18 {ware}")) }
  for i in 0..8 {
    stripe = "M{i * 8 - 32} -54 h8 L{i * 10 - 30} -40 v2 a5 4 0 0 1 -10 0 v-2 z"
    shapes.push(shape(if i % 2 == 0 { awning } else { linen }, stripe))
  }

  shapes
}

fn gate() -> List<Shape> {
  arch = "V-28 Q15 -44 0 -52 Q-15 -44 -15 -28 V0 z"
  var shapes: List<Shape> = [
    shape(brick, "M-30 0 V-66 H30 V0 H15 {arch}"),
    shape(stone, "M-19 0 V-28 Q-19 -47 0 -57 Q19 -47 19 -28 V0 H15 {arch}"),
    box(tile, 0, 60, 60, 4),
  ]

  for x in [-16, -5, 5, 16] { shapes.push(box(brick, x, 65, 6, 6)) }
  for x in [-31, 31] {
    shapes.extend([
      box(0xd68e63, x, 0, 17, 74),
      box(0xa55c40, x + 6, 0, 5, 74),
      box(0x4a3026, x - 1, 52, 3, 10),
      shape(tile, "M{x - 9} -76 q-2 -9 9 -15 q11 6 9 15 z"),
      box(stone, x, 73, 21, 4),
      disc(brass, x, 90, 2),
    ])
  }

  shapes
}

fn basin(width: Int) -> List<Shape> {
  var shapes: List<Shape> = [box(shaded_stone, 0, 0, width, 15), box(stone, 0, 14, width + 5, 4)]
  for i in 0..width / 10 {
    shapes.push(shape(tile, "M{i * 10 + 1 - width / 2} -9 l4 -4 l4 4 l-4 4 z"))
  }

  shapes
}

fn bowl(rim: Int, radius: Int) -> List<Shape> {
  [
    shape(shaded_stone, "M{-radius} {-rim} a{radius} {radius / 3} 0 0 0 {2 * radius} 0 z"),
    box(stone, 0, rim - 1, 2 * radius + 3, 3),
  ]
}

fn swallow_fountain() -> List<Shape> {
  swallow =
    "M0 -42 l-13 2 l6 -4 l-7 -2 l11 -1 q-5 -6 -4 -13 q8 4 9 11 q4 -3 6 0 l4 1 l-4 1 q-2 5 -8 5 z"
  basin(50) + [box(stone, 0, 17, 5, 26), shape(0x1f5f78, swallow)] + bowl(33, 13)
}

fn great_fountain() -> List<Shape> {
  basin(80) + [box(tile, 0, 18, 7, 42), disc(brass, 0, 59, 5)] + bowl(37, 25) + bowl(53, 14)
}
