// Where the cutaway names each year.
import ../rules/market { first_paved_column }
import ../rules/place { Place }
import ./cutaway_scale { grain_height_in }
import ./section { Section }

// A band that's drawn thinner than this has no room for a label.
const label_height = 11.0

// Salt Wells' dunes are so narrow that most of each year's sand has roots in it.
table may_label_roots(place: Place) -> Bool {
  :old_market or :gale_gap => false
  :salt_wells              => true
}

// A year is named in the column where its band has the most room, away from buildings. That's away
// from roots too, unless the place allows a label on them and there's no room anywhere else.
pub fn label_column(section: Section, year: Int) -> Int? {
  if roomiest_column(section, year) is some(column) { return column }
  if may_label_roots(section.place) {
    roomiest_column(section, year, allows_roots: true)
  } else {
    none
  }
}

fn roomiest_column(section: Section, year: Int, allows_roots: Bool = false) -> Int? {
  rooms = List.filled_by(first_paved_column + 2, column => {
    core = section.cores[column]
    if column == 0 or (core.has_roots_in(year) and not allows_roots) {
      0
    } else {
      core.thickness_of(year)
    }
  })

  room = try rooms.max()
  if F64(room) * grain_height_in(section) < label_height { none } else { rooms.find(room) }
}
