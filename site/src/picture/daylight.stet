// The colors of the sky and the sand in each place and season.
import ../rules/calendar { Season }
import ../rules/place { Place }
import ./color { Color, hex }

pub data Daylight { sky: Color, haze: Color, sunlit: Color, shaded: Color }

fn Daylight.new(sky: Int, haze: Int, sunlit: Int, shaded: Int) -> Daylight {
  Daylight { sky: hex(sky), haze: hex(haze), sunlit: hex(sunlit), shaded: hex(shaded) }
}

pub table daylight_in(place: Place, season: Season) -> Daylight {
  :old_market | :spring => Daylight(0x8fc3cf, 0xfbe9cd, 0xffe7b4, 0xb9815f)
  :old_market | :summer => Daylight(0x5fb0d6, 0xfff3d2, 0xffedb2, 0xc98f58)
  :old_market | :autumn => Daylight(0xd99a86, 0xffdcae, 0xffd596, 0xa5634f)
  :old_market | :winter => Daylight(0x8894b4, 0xeadfda, 0xf6e2c2, 0x94767a)
  :gale_gap   | :spring => Daylight(0x5f7c94, 0xe6c9b0, 0xf5ae78, 0x8f4a3a)
  :gale_gap   | :summer => Daylight(0x4f86ad, 0xf2d6b4, 0xfbb674, 0x9e5236)
  :gale_gap   | :autumn => Daylight(0x7c5c74, 0xeab98f, 0xf2a066, 0x7e3c36)
  :gale_gap   | :winter => Daylight(0x474f68, 0xc9b6b0, 0xe0a382, 0x6e4448)
  :salt_wells | :spring => Daylight(0x45b4c8, 0xe4f5f0, 0xfffdf8, 0xb0b2c4)
  :salt_wells | :summer => Daylight(0x2aa2dc, 0xf0faf6, 0xfffff8, 0xbfbcc4)
  :salt_wells | :autumn => Daylight(0xa890cc, 0xfde8e4, 0xfff4ee, 0xb4a0b8)
  :salt_wells | :winter => Daylight(0x7fa4c4, 0xe6eef4, 0xf6f8fc, 0x9aa4bc)
}

pub fn Daylight.toward(self, other: Daylight, part: F64) -> Daylight {
  Daylight {
    sky: @sky.toward(other.sky, part),
    haze: @haze.toward(other.haze, part),
    sunlit: @sunlit.toward(other.sunlit, part),
    shaded: @shaded.toward(other.shaded, part),
  }
}
