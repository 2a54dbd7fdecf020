import ./land { Land }

fn flute(column: land.Column, row: land.Row, cut: pipe.Cut) -> Tower {
  Tower { plot: Plot { column, row }, pipe: Pipe { kind: :flute, cut }, mouth: :west }
}

fn built(map: Str, towers: [Tower]) -> Headland {
  var headland = Headland(Land.from_map(map), 9)
  for tower in towers { headland.raise(tower) }
  headland
}

// The wind on each plot of the top row, in a 40-knot gust.
fn top_row(headland: Headland, from: Point) -> List<Int> {
  List.filled_by(6, column => {
    after_shelter(headland, Plot { column, row: 0 }, Gust { from, knots: 40 })
  })
}

test "a longer pipe throws a longer wake, and only downwind" {
  expect top_row(built("......", [flute(1, 0, 6)]), :west) == [40, 40, 20, 40, 40, 40]
  expect top_row(built("......", [flute(1, 0, 7)]), :west) == [40, 40, 20, 20, 40, 40]
  expect top_row(built("......", [flute(1, 0, 13)]), :west) == [40, 40, 20, 20, 40, 40]
  expect top_row(built("......", [flute(1, 0, 14)]), :west) == [40, 40, 20, 20, 20, 40]
  expect top_row(built("......", [flute(1, 0, 14)]), :east) == [20, 40, 40, 40, 40, 40]
}

test "each wake halves the wind again, and a crag's is two plots long" {
  expect top_row(built("#.....", [flute(1, 0, 7)]), :west) == [40, 20, 10, 20, 40, 40]
}

test "wakes follow a wind that comes across the corners" {
  headland = built("...... ...... ......", [flute(2, 2, 7)])
  expect top_row(headland, :south_west) == [40, 40, 40, 40, 20, 40]
  expect top_row(headland, :south) == [40, 40, 20, 40, 40, 40]
  expect top_row(headland, :south_east) == [20, 40, 40, 40, 40, 40]
  expect top_row(headland, :north) == [40, 40, 40, 40, 40, 40]
}

test "a mouth takes all of a head-on wind, half of a glancing one, and none of any other" {
  tower = flute(0, 0, 7)
  headland = built(".", [tower])
  winds: List<Int> = Point.all.map(from => at_mouth(headland, tower, Gust { from, knots: 25 }))
  expect winds == [0, 0, 0, 0, 0, 12, 25, 12]
}

test "shelter keeps a pipe from jumping, and silences it in a glancing wind" {
  tower = flute(1, 1, 14)
  (open, sheltered) = (built(".. ..", [tower]), built("#. #.", [tower]))
  expect note(open, tower, Gust { from: :west, knots: 40 }) == 72
  expect note(sheltered, tower, Gust { from: :west, knots: 40 }) == 60
  expect note(open, tower, Gust { from: :north_west, knots: 40 }) == 60
  expect note(sheltered, tower, Gust { from: :north_west, knots: 40 }) is none
}
