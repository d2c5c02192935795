// The colors of the sky and the sand in each season.
import ../rules/calendar { Season }
import ./color { Color, hex }

pub data Daylight { sky: Color, haze: Color, sunlit: Color, shaded: Color }

fn Daylight.new(sky: Int, haze: Int, sunlit: Int, shaded: Int) -> Daylight {
  Daylight { sky: hex(sky), haze: hex(haze), sunlit: hex(sunlit), shaded: hex(shaded) }
}

pub table daylight_in(season: Season) -> Daylight {
  :spring => Daylight(0x8fc3cf, 0xfbe9cd, 0xffe7b4, 0xb9815f)
  :summer => Daylight(0x5fb0d6, 0xfff3d2, 0xffedb2, 0xc98f58)
  :autumn => Daylight(0xd99a86, 0xffdcae, 0xffd596, 0xa5634f)
  :winter => Daylight(0x8894b4, 0xeadfda, 0xf6e2c2, 0x94767a)
}

pub fn Daylight.toward(self, other: Daylight, part: F64) -> Daylight {
  Daylight {
    sky: @sky.toward(other.sky, part),
    haze: @haze.toward(other.haze, part),
    sunlit: @sunlit.toward(other.sunlit, part),
    shaded: @shaded.toward(other.shaded, part),
  }
}
