// The eight points of the compass. A wind is named for the point that it blows from.

// `dx` and `dy` are one step across the land toward that point.
pub table Point | label: Str | title: Str   | dx: Int | dy: Int {
  north         | "N"        | "north"      | 0       | -1
  north_east    | "NE"       | "north-east" | 1       | -1
  east          | "E"        | "east"       | 1       | 0
  south_east    | "SE"       | "south-east" | 1       | 1
  south         | "S"        | "south"      | 0       | 1
  south_west    | "SW"       | "south-west" | -1      | 1
  west          | "W"        | "west"       | -1      | 0
  north_west    | "NW"       | "north-west" | -1      | -1
}

// Positive steps turn clockwise, which is the way that a wind veers.
pub fn Point.turned(self, steps: Int) -> Point { Point.all[(Int(self) + steps.floor_mod(8)) % 8] }

// The shortest turn that leads to the other point.
pub fn Point.steps_to(self, other: Point) -> Int {
  claim -3 <= result <= 4 and @turned(result) == other

  (Int(other) - Int(self) + 11) % 8 - 3
}

pub fn Point.degrees(self) -> Int { Int(self) * 45 }

// Turns and degrees come from the order of the table, so its rows have to go round the compass.
pub proof fn the_next_point_is_just_clockwise(point: Point) {
  spec next = point.turned(1)
  claim (next.dx - point.dx).abs() + (next.dy - point.dy).abs() == 1
  claim point.dx * next.dy > point.dy * next.dx
  claim Point.north.degrees() == 0 and next.degrees() == (point.degrees() + 45) % 360
}

expect Point.north_west.turned(1) == :north and Point.north.turned(-2) == :west
expect Point.north_west.steps_to(:north_east) == 2 and Point.north.steps_to(:north_west) == -1
