// The map is a grid of plots. Columns run from west to east, and rows from north to south.
import json { Json }

pub const columns = 40
pub const rows = 20
pub const plot_count = columns * rows

pub type Column = Int where 0 <= it < columns
pub type Row = Int where 0 <= it < rows

pub data Plot { column: Column, row: Row }
pub Plot is Json

// Every plot, in the order of their indexes.
pub const all_plots: List<Plot> = List.filled_by(plot_count, i => Plot.at(i))

pub fn Plot.new(column: Column, row: Row) -> Plot { Plot { column, row } }

pub fn Plot.at(index: Int) -> Plot {
  require 0 <= index < plot_count
  claim result.index() == index

  Plot(index % columns, index / columns)
}

// Where this plot comes in a list that has one item for each plot.
pub fn Plot.index(self) -> Int { @row * columns + @column }

// The plot that lies this far away, or none if that's off the map.
pub fn Plot.shifted(self, east: Int, south: Int) -> Plot? {
  Plot(try Column.of(@column + east), try Row.of(@row + south))
}

pub fn Plot.is_on_edge(self) -> Bool {
  @column == 0 or @column == columns - 1 or @row == 0 or @row == rows - 1
}

// Whether the two plots share a side or a corner.
pub fn Plot.touches(self, other: Plot) -> Bool {
  self != other and (@column - other.column).abs() <= 1 and (@row - other.row).abs() <= 1
}

pub spec fn Plot.is_within(self, other: Plot, reach: Int) -> Bool {
  -reach <= @column - other.column <= reach and -reach <= @row - other.row <= reach
}

// The way that a gust takes across the map. It runs from edge to edge, and skips no plot.
pub type Track { pub readonly plots: List<Plot> }
  claim @plots.size > 0 and @plots[0].is_on_edge() and @plots[@plots.size - 1].is_on_edge()
  claim every i in 1..@plots.size { @plots[i - 1].touches(@plots[i]) }

pub type Sidestep = Int where -1 <= it <= 1

// Runs east from `start`, and on leaving each column moves south by that column's sidestep.
pub fn Track.new(start: Plot, sidesteps: [Sidestep]) -> Track {
  proved require start.is_on_edge()
  require sidesteps.size == columns

  var plots: List<Plot> = [start], here = start
  loop {
    here = here.shifted(1, sidesteps[here.column]) else return Track { plots }
    plots.push(here)
  }
}
