// Each part runs from 0 to 255.
pub data Color { red: F64, green: F64, blue: F64 }

// Takes a color as it's written in CSS, as in `hex(0xe8c48a)`.
pub fn hex(code: Int) -> Color {
  Color { red: F64(code >> 16), green: F64((code >> 8) & 255), blue: F64(code & 255) }
}

// The number that's `part` of the way from one to the other.
pub fn mix(from: F64, to: F64, part: F64) -> F64 { from + (to - from) * part }

pub fn Color.toward(self, other: Color, part: F64) -> Color {
  Color {
    red: mix(@red, other.red, part),
    green: mix(@green, other.green, part),
    blue: mix(@blue, other.blue, part),
  }
}

pub fn Color.css(self) -> Text { "rgb({@red.round()} {@green.round()} {@blue.round()})" }
