// Where things on the headland fall in the picture. The grid is slanted, so that towers in one
// column don't hide each other.
import ../rules/land { Plot }

pub const width = 960.0
pub const height = 540.0

pub data Spot { x: F64, y: F64 }

const origin = Spot { x: 232.0, y: 222.0 }
const column_width = 106.0
const row_depth = 62.0
const row_slant = 34.0

pub fn Spot.text(self) -> Text { "{@x.to_fixed(1)} {@y.to_fixed(1)}" }

pub fn Spot.moved(self, dx: F64, dy: F64) -> Spot { Spot { x: @x + dx, y: @y + dy } }

pub fn project(column: F64, row: F64) -> Spot {
  origin.moved(column * column_width - row * row_slant, row * row_depth)
}

pub fn center(plot: Plot) -> Spot { project(F64(plot.column), F64(plot.row)) }

pub fn plot_under(spot: Spot) -> Plot? {
  row = (spot.y - origin.y) / row_depth
  column = (spot.x - origin.x + row * row_slant) / column_width
  Plot.at(try column.round().to_int(), try row.round().to_int())
}

// This transform lays a drawing flat on the turf. North is up in it, and a plot is 100 across.
pub const flat: Text =
  "matrix({column_width / 100.0} 0 {-row_slant / 100.0} {row_depth / 100.0} 0 0)"

test "the whole of a plot's drawing counts as that plot" (plot: Plot) {
  corner = project(F64(plot.column) + each(-0.45, 0.45), F64(plot.row) + each(-0.45, 0.45))
  expect plot_under(corner) == plot
}
