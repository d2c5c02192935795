// Paints the ground a pixel at a time: rippled sand, and the floor where that has blown thin.
import ../rules/market { Landmark, ankle_depth, first_paved_column }
import ../rules/place { Place }
import ./camera
import ./color { Color, hex }
import ./daylight { Daylight }
import ./relief { Relief, between, sample_position }

pub const pixels_across = 1200
pub const pixels_down = 590

// The ground is painted in slices, from beyond the south edge to the horizon.
const nearest_y = 23.0
const slices_a_row = 24.0
const slice_count = 660

// Four bytes for each pixel, which are clear where the sky shows.
pub fn paint(edit pixels: [u8], place: Place, relief: Relief, daylight: Daylight) {
  pixels.fill(0)

  // A slice shows only where it rises above those in front of it.
  var skyline = List.filled(pixels_across, u16(pixels_down))
  for slice in 0..slice_count {
    y = nearest_y - F64(slice) / slices_a_row
    paint_slice(edit pixels, edit skyline, place, relief, y, hazed(daylight, y))
  }
}

fn hazed(daylight: Daylight, y: F64) -> Daylight {
  haze = ((5.0 - y) / 20.0).clamp(0.0, 1.0)
  Daylight {
    ..daylight,
    sunlit: daylight.sunlit.toward(daylight.haze, haze),
    shaded: daylight.shaded.toward(daylight.haze, haze),
  }
}

fn paint_slice(
  edit pixels: [u8],
  edit skyline: [u16],
  place: Place,
  relief: Relief,
  y: F64,
  daylight: Daylight,
) {
  transect = relief.transect(y)
  west = camera.map_x(0.0, y)
  step = camera.map_x(1.0, y) - west
  floor_y = camera.project(0.0, y, 0.0).y
  scale = camera.scale_at(y)

  for across in 0..pixels_across {
    x = west + step * F64(across)
    position = sample_position(x)
    depth = max(between(transect.depths, position), 0.0)
    top = (floor_y - camera.rise(depth) * scale).to_int_clamped(0, pixels_down)
    bottom = skyline[across]
    if top >= bottom { continue }

    ripple = ripple_at(between(transect.phases, position))
    light = between(transect.lights, position) + 0.085 * ripple + 0.05 * speckle(x, y)
    var color = daylight.shaded.toward(daylight.sunlit, light)
    bareness = (F64(ankle_depth) + 28.0 - depth - 26.0 * ripple) / 60.0
    if bareness > 0.0 {
      color = color.toward(floor_color(place, x, y), min(bareness, 0.85))
    }

    for down in top..Int(bottom) { put(edit pixels, (down * pixels_across + across) * 4, color) }
    skyline[across] = u16(top)
  }
}

fn put(edit pixels: [u8], at: Int, color: Color) {
  pixels[at] = u8(color.red.to_int_clamped(0, 255))
  pixels[at + 1] = u8(color.green.to_int_clamped(0, 255))
  pixels[at + 2] = u8(color.blue.to_int_clamped(0, 255))
  pixels[at + 3] = 255
}

pub fn fraction(number: F64) -> F64 { number - number.floor() }

// A ripple brightens up its long windward side, and darkens down its short lee.
fn ripple_at(phase: F64) -> F64 {
  part = fraction(phase)
  min(part / 0.72, (1.0 - part) / 0.28) - 0.5
}

// A number from -0.5 to 0.5 that looks random, and is always the same for one place.
pub fn speckle(x: F64, y: F64) -> F64 {
  seed = fraction(x * 12.9898 + y * 78.233) * 61.7
  fraction(seed * seed) - 0.5
}

fn floor_color(place: Place, x: F64, y: F64) -> Color {
  if x < F64(first_paved_column) { return clay.toward(grout, 0.3 + 0.4 * speckle(x, y)) }

  // Rings of mosaic surround the water.
  ring = match place {
    :old_market => min(distance(x, y, :swallow_fountain) * 1.25, distance(x, y, :great_fountain))
    :gale_gap => distance(x, y, :trough) * 1.4
    :salt_wells => distance(x, y, :mother_well)
  }

  if ring < 2.4 {
    tile = if 1.9 < ring < 2.15 { white_tile } else { blue_tile }
    return tile.toward(grout, 0.2 + 0.35 * speckle((x * 7.0).floor(), (y * 7.0).floor()))
  }

  course = (y * 2.0).floor()
  along = x * 1.5 + course * 0.5
  if fraction(along) < 0.07 or fraction(y * 2.0) < 0.12 { return grout }
  flagstone.toward(white_tile, 0.2 + 0.26 * speckle(along.floor(), course))
}

fn distance(x: F64, y: F64, landmark: Landmark) -> F64 {
  (east, south) = (x - F64(landmark.middle.column) - 0.5, y - F64(landmark.middle.row) - 0.3)
  (east * east + south * south).sqrt()
}

const clay = hex(0xb99a7c)
const grout = hex(0x80786f)
const flagstone = hex(0x9d968c)
const blue_tile = hex(0x1c5578)
const white_tile = hex(0xf4e8d0)
