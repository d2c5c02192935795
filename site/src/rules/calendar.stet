// The seasons, and the wind that each one brings.
import json { Json }

// `veer` is how many rows the wind drifts south in a hundred columns.
pub table Season | title: Str | wind: Str                     | gusts: Int | veer: Int {
  spring         | "Spring"   | "A fresh wind, veering north" | 14         | -12
  summer         | "Summer"   | "A light west wind"           | 8          | 0
  autumn         | "Autumn"   | "A fresh wind, veering south" | 14         | 12
  winter         | "Winter"   | "A west gale"                 | 22         | 0
}

pub data Date { seasons_past: Size = 0 }
pub Date is Json

pub fn Date.season(self) -> Season { Season.all[@seasons_past % 4] }
pub fn Date.year(self) -> Size { @seasons_past / 4 + 1 }
pub fn Date.next(self) -> Date { Date { seasons_past: @seasons_past + 1 } }
pub fn Date.is_before(self, other: Date) -> Bool { @seasons_past < other.seasons_past }
pub fn Date.title(self) -> Text { "{@season().title}, year {@year()}" }

expect Date { seasons_past: 3 }.title() == "Winter, year 1"
expect Date { seasons_past: 3 }.next().title() == "Spring, year 2"
