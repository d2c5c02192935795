// The market's buildings, as flat shapes. Each stands on the origin, so heights are negative.
import ../rules/market { Landmark }
import ./color { Color, hex }

// The outline is an SVG path.
pub data Shape { color: Color, outline: Text }

const stone = 0xf3e6cf
const shaded_stone = 0xc4a583
const brick = 0xc0714d
const wood = 0x6e4529
const linen = 0xfcf3df
const tile = 0x238799
const brass = 0xe9b23c
const granite = 0xdcd8ce
const slate = 0x3f4a5c
const adobe = 0xd99a78
const gloom = 0x4a3026

fn shape(color: Int, outline: Str) -> Shape { Shape { color: hex(color), outline } }

// A box or a disc is placed by the middle of its foot.
fn box(color: Int, x: Int, foot: Int, width: Int, height: Int) -> Shape {
  shape(color, "M{x} {-foot} m{F64(-width) / 2.0} 0 h{width} v{-height} h{-width} z")
}

fn disc(color: Int, x: Int, foot: Int, radius: Int) -> Shape {
  shape(color, "M{x} {-foot} a{radius} {radius} 0 1 1 0.01 0 z")
}

pub table shapes_of(landmark: Landmark) -> List<Shape> {
  :gate             => gate()
  :swallow_fountain => swallow_fountain()
  :great_fountain   => great_fountain()
  :spices           => stall(0xc8442c, [0xd9481f, 0xf0b21e, 0x8a4a20, 0x8c9a2e], "m-7 0 q5 -11 7 -11 t7 11 z")
  :cloth            => stall(0x33478f, [0x3b56b5, 0xb0306a, 0xf0c04a, 0x2a9d8f], "m-5 9 v-26 h10 v26 l-5 -3 z")
  :lamps            => stall(0x7a3b7e, [0xffd166, 0xff9f43, 0xffe9a8, 0xffb84d], lantern)
  :pots             => stall(0xc9772b, [0xd9835a, tile, 0xe8c9a0, 0xb85c38], jar)
  :fruit            => stall(0x4d8a3c, [0xf28c1e, 0xc22f3e, 0xe8d23a, 0x8e4a8e], fruit_pile)
  :tea              => stall(0x1f7f86, [0xd8dde0, brass, 0x7cc4b8, 0xd8dde0], teapot)
  :toll_arch        => toll_arch()
  :trough           => basin(70) + [box(granite, -27, 17, 9, 42), box(brass, -19, 48, 9, 3)]
  :windmill         => windmill()
  :ropes            => booth(0x2f5d62, [0xe0c48c, 0xb98a4e, 0xf0e0b8, 0xc9a063], coil)
  :forge            => [box(brick, 19, 30, 11, 40)] + house(58, 30) + [box(0xff9f43, 0, 0, 8, 11)]
  :felt             => booth(0x8f2f3a, [0xc8442c, linen, 0x5a7fc0, 0xf0b21e], hat)
  :inn              => house(72, 50) + [box(wood, 43, 42, 16, 2), box(brass, 45, 31, 9, 10)]
  :kites            => booth(0x33478f, [0xf0b21e, 0xc8442c, linen, 0x2a9d8f], "m0 -1 l-6 -11 l6 -6 l6 6 z")
  :bell             => bell_tower()
  :bitter_well      => well(40, 0x7a3b7e)
  :scales           => domed(60, brass) + [shape(wood, balance)]
  :salt             => tent(0x238799, [0xffffff, 0xf6d5d0, 0xffffff, 0xdfe6ea], "m-6 0 l6 -15 l6 15 z")
  :mother_well      => palm(-36, 62) + palm(37, 50) + well(60, tile)
  :dovecote         => dovecote()
  :glass            => tent(0xb0306a, [0x7cc4b8, 0x6f9be0, 0xf0c04a, 0xb9e3a5], "m-4 0 v-8 l3 -2 v-5 h2 v5 l3 2 v8 z")
  :sweet_well       => palm(28, 54) + well(40, 0x4d8a3c)
  :pickles          => tent(0xd98a1f, [0xe8d23a, 0x8c9a2e, 0xc22f3e, 0xe8d23a], jar)
  :bathhouse        => palm(-40, 58) + domed(74, tile)
}

const lantern = "m-2 -1 l-3 -6 l4 -5 v-6 h2 v6 l4 5 l-3 6 z"
const jar = "m-3 0 q-6 -7 1 -10 l-2 -3 h8 l-2 3 q7 3 1 10 z"

const fruit_pile =
  "m-3.5 0 a3.3 3.3 0 1 1 .01 0 m7 0 a3.3 3.3 0 1 1 .01 0 m-3.5 -5.5 a3.3 3.3 0 1 1 .01 0"

const teapot = "m-4 0 q-3 -7 2 -8 l1 -3 l1 3 q3 1 3 4 l4 -5 q0 7 -4 9 z"

const coil = "m0 0 a6 6 0 1 1 .01 0 m0 -4 a2 2 0 1 0 -.01 0"
const hat = "m-7 0 v-2 h3 q0 -10 4 -10 t4 10 h3 v2 z"
const balance = "M-20 -30 h40 v2 h-1 l5 11 h-12 l5 -11 h-34 l5 11 h-12 l5 -11 h-1 z"

fn wares(colors: [Int], ware: Str) -> List<Shape> {
  List.filled_by(colors.size, i => shape(colors[i], "M{i * 15 - 22} -18 {ware}"))
}

// `ware` is the outline of what's for sale, which is drawn once in each color.
fn stall(awning: Int, ware_colors: [Int], ware: Str) -> List<Shape> {
  var shapes: List<Shape> = [
    box(0x4a3026, 0, 0, 64, 42),
    box(0xa8733f, 0, 0, 68, 16),
    box(0xd3a066, 0, 15, 72, 3),
    box(wood, -34, 0, 3, 62),
    box(wood, 34, 0, 3, 62),
    shape(awning, "M35 -62 l12 3 l-12 3 z"),
  ]

  shapes.append(wares(ware_colors, ware))
  for i in 0..8 {
    stripe = "M{i * 8 - 32} -54 h8 L{i * 10 - 30} -40 v2 a5 4 0 0 1 -10 0 v-2 z"
    shapes.push(shape(if i % 2 == 0 { awning } else { linen }, stripe))
  }

  shapes
}

fn gate() -> List<Shape> {
  arch = "V-28 Q15 -44 0 -52 Q-15 -44 -15 -28 V0 z"
  var shapes: List<Shape> = [
    shape(brick, "M-30 0 V-66 H30 V0 H15 {arch}"),
    shape(stone, "M-19 0 V-28 Q-19 -47 0 -57 Q19 -47 19 -28 V0 H15 {arch}"),
    box(tile, 0, 60, 60, 4),
  ]

  for x in [-16, -5, 5, 16] { shapes.push(box(brick, x, 65, 6, 6)) }
  for x in [-31, 31] {
    shapes.extend([
      box(0xd68e63, x, 0, 17, 74),
      box(0xa55c40, x + 6, 0, 5, 74),
      box(0x4a3026, x - 1, 52, 3, 10),
      shape(tile, "M{x - 9} -76 q-2 -9 9 -15 q11 6 9 15 z"),
      box(stone, x, 73, 21, 4),
      disc(brass, x, 90, 2),
    ])
  }

  shapes
}

fn basin(width: Int) -> List<Shape> {
  var shapes: List<Shape> = [box(shaded_stone, 0, 0, width, 15), box(stone, 0, 14, width + 5, 4)]
  for i in 0..width / 10 {
    shapes.push(shape(tile, "M{i * 10 + 1 - width / 2} -9 l4 -4 l4 4 l-4 4 z"))
  }

  shapes
}

fn bowl(rim: Int, radius: Int) -> List<Shape> {
  [
    shape(shaded_stone, "M{-radius} {-rim} a{radius} {radius / 3} 0 0 0 {2 * radius} 0 z"),
    box(stone, 0, rim - 1, 2 * radius + 3, 3),
  ]
}

fn swallow_fountain() -> List<Shape> {
  swallow =
    "M0 -42 l-13 2 l6 -4 l-7 -2 l11 -1 q-5 -6 -4 -13 q8 4 9 11 q4 -3 6 0 l4 1 l-4 1 q-2 5 -8 5 z"
  basin(50) + [box(stone, 0, 17, 5, 26), shape(0x1f5f78, swallow)] + bowl(33, 13)
}

fn great_fountain() -> List<Shape> {
  basin(80) + [box(tile, 0, 18, 7, 42), disc(brass, 0, 59, 5)] + bowl(37, 25) + bowl(53, 14)
}

// Gale Gap's stalls have stone walls and a pitched roof, since no awning would last.
fn booth(roof: Int, ware_colors: [Int], ware: Str) -> List<Shape> {
  walls: List<Shape> = [
    box(granite, 0, 0, 72, 42),
    box(gloom, 0, 17, 62, 22),
    box(wood, 0, 15, 68, 3),
  ]
  walls + wares(ware_colors, ware) + [shape(roof, "M-41 -40 L0 -64 L41 -40 z")]
}

fn house(width: Int, height: Int) -> List<Shape> {
  roof = "M{-width / 2 - 4} {-height} l14 -19 h{width - 20} l14 19 z"
  var shapes: List<Shape> = [
    box(granite, 0, 0, width, height),
    shape(slate, roof),
    box(gloom, 0, 0, 14, 21),
  ]
  for sill in 13..height - 10 by 21 {
    for x in [-width / 3, width / 3] { shapes.push(box(0xffd166, x, sill, 8, 9)) }
  }

  shapes
}

fn toll_arch() -> List<Shape> {
  [
    shape(granite, "M-34 0 L-29 -62 H29 L34 0 H17 V-30 a17 17 0 0 0 -34 0 V0 z"),
    shape(slate, "M-39 -61 l13 -16 h52 l13 16 z"),
    box(linen, 0, 51, 22, 7),
    shape(0xc8442c, "M-17 -12 l27 -25 l2 3 l-27 25 z"),
  ]
}

fn windmill() -> List<Shape> {
  var shapes: List<Shape> = [
    shape(granite, "M-21 0 L-13 -62 H13 L21 0 z"),
    shape(slate, "M-16 -61 q16 -28 32 0 z"),
    box(gloom, 0, 0, 11, 18),
  ]

  for (x, y) in [(1, 1), (-1, 1), (-1, -1), (1, -1)] {
    shapes.push(shape(linen, "M0 -64 l{30 * x} {30 * y} l{-8 * y} {8 * x} l{-22 * x} {-22 * y} z"))
  }

  shapes + [disc(wood, 0, 60, 4)]
}

fn bell_tower() -> List<Shape> {
  [
    box(granite, 0, 0, 46, 14),
    box(granite, 0, 0, 30, 82),
    box(gloom, 0, 52, 20, 25),
    shape(brass, "M-8 -57 q3 -2 3 -10 a5 6 0 0 1 10 0 q0 8 3 10 z"),
    shape(slate, "M-20 -81 L0 -106 L20 -81 z"),
  ]
}

// Salt Wells trades under canvas.
fn tent(canvas: Int, ware_colors: [Int], ware: Str) -> List<Shape> {
  frame: List<Shape> = [
    shape(canvas, "M-42 0 L-35 -38 Q-10 -44 0 -64 Q10 -44 35 -38 L42 0 z"),
    box(gloom, 0, 0, 62, 35),
    box(linen, 0, 35, 70, 3),
    box(adobe, 0, 0, 64, 18),
  ]

  frame + wares(ware_colors, ware)
}

fn well(width: Int, roof: Int) -> List<Shape> {
  post = width / 2 - 4
  [
    box(wood, -post, 0, 3, 44),
    box(wood, post, 0, 3, 44),
    box(wood, 0, 28, 1, 16),
    box(brass, 0, 23, 8, 7),
    box(adobe, 0, 0, width, 15),
    box(brick, 0, 14, width + 4, 4),
    shape(roof, "M{-post - 7} -42 Q0 -68 {post + 7} -42 z"),
  ]
}

fn palm(x: Int, height: Int) -> List<Shape> {
  var shapes: List<Shape> = [shape(wood, "M{x - 3} 0 l2 {-height} h2 l2 {height} z")]
  for (reach, droop) in [(-20, 11), (-19, -4), (-6, -15), (9, -14), (20, -2), (18, 12)] {
    frond =
      "q{reach / 2} {droop / 2 - 11} {reach} {droop} q{-reach / 2} {-droop / 2} {-reach} {-droop}"
    shapes.push(shape(0x3d7a45, "M{x} {-height} {frond}"))
  }

  shapes
}

fn domed(width: Int, dome: Int) -> List<Shape> {
  [
    disc(dome, 0, 36 - width / 3, width / 3),
    box(adobe, 0, 0, width, 36),
    box(linen, 0, 34, width + 4, 3),
    shape(gloom, "M-7 0 v-15 a7 7 0 0 1 14 0 v15 z"),
  ]
}

fn dovecote() -> List<Shape> {
  var shapes: List<Shape> = [
    shape(adobe, "M-23 0 Q-19 -72 0 -74 Q19 -72 23 0 z"),
    disc(linen, 0, 73, 3),
  ]
  for perch in [16, 32, 48] {
    shapes.push(box(linen, 0, perch - 2, 52 - perch / 3, 2))
    for x in [-9, 0, 9] { shapes.push(disc(gloom, x, perch + 1, 2)) }
  }

  shapes
}
