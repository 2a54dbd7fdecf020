// The top of the cliff, as a grid of plots. Columns run west to east, and rows north to south.
import json { Json }
import ./compass { Point }

pub const columns = 6
pub const rows = 4

pub type Column = Int where 0 <= it < columns
pub type Row = Int where 0 <= it < rows
pub data Plot { column: Column, row: Row }
pub Plot is Json

pub fn Plot.at(column: Int, row: Int) -> Plot? {
  Plot { column: try Column.of(column), row: try Row.of(row) }
}

pub fn Plot.neighbor(self, toward: Point) -> Plot? {
  Plot.at(@column + toward.dx, @row + toward.dy)
}

pub fn Plot.name(self) -> Text { "column {@column + 1}, row {@row + 1}" }

// Towers can stand on turf. A crag can't be built on, but it gives shelter.
pub data Land { turf: List<Plot> = [], crags: List<Plot> = [] }

// Reads a map with a word for each row, in which "." is turf, "#" is a crag and "~" is sea.
pub fn Land.from_map(map: Str) -> Land {
  var land = Land {}
  for row, word in map.words().list() {
    for column in 0..word.size {
      plot = Plot.at(column, row) else panic("the map is too large")
      match word[column] {
        '.' => land.turf.push(plot)
        '#' => land.crags.push(plot)
        '~' => {}
        else => panic("a map has only turf, crags and sea")
      }
    }
  }

  land
}

expect Land.from_map("~. #~")
  == Land { turf: [Plot { column: 1, row: 0 }], crags: [Plot { column: 0, row: 1 }] }
