// How a gust crosses the headland, and how much of it reaches each mouth.
import ./compass { Point }
import ./headland { Headland, Tower }
import ./land { Plot }
import ./pipe { Knots, Pipe }
import ./pitch { Pitch }

pub data Gust { from: Point, knots: Knots }

// A wake is the line of sheltered plots straight downwind of a tower or a crag.
pub const crag_wake = 2

pub fn wake_of(pipe: Pipe) -> Int {
  match pipe.decimeters() {
    0..=59 => 1
    60..=89 => 2
    else => 3
  }
}

fn is_in_wake(plot: Plot, obstacle: Plot, wake: Int, from: Point) -> Bool {
  claim result == any steps in 1..=wake {
    obstacle.column == plot.column + steps * from.dx and obstacle.row == plot.row + steps * from.dy
  }

  (dx, dy) = (obstacle.column - plot.column, obstacle.row - plot.row)
  distance = max(dx.abs(), dy.abs())
  1 <= distance <= wake and dx == distance * from.dx and dy == distance * from.dy
}

// The number of wakes that lie over a plot.
pub fn shelter(headland: Headland, plot: Plot, from: Point) -> Int {
  headland.towers.count(tower => is_in_wake(plot, tower.plot, wake_of(tower.pipe), from))
    + headland.land.crags.count(crag => is_in_wake(plot, crag, crag_wake, from))
}

// Seven halvings leave nothing of even the strongest gust.
const deepest_shelter = 7

// Each wake halves the wind, rounding down.
pub fn after_shelter(headland: Headland, plot: Plot, gust: Gust) -> Knots {
  gust.knots >> min(shelter(headland, plot, gust.from), deepest_shelter)
}

// How a mouth meets the wind.
pub type Aim = head_on | glancing | turned_away

pub fn aim(mouth: Point, from: Point) -> Aim {
  match mouth.steps_to(from).abs() {
    0 => :head_on
    1 => :glancing
    else => :turned_away
  }
}

pub fn at_mouth(headland: Headland, tower: Tower, gust: Gust) -> Knots {
  claim result <= after_shelter(headland, tower.plot, gust) <= gust.knots
  claim if shelter(headland, tower.plot, gust.from) > 0 {
    result <= gust.knots / 2
  } else if tower.mouth == gust.from {
    result == gust.knots
  }

  // A tower just upwind always gives shelter, however short it is.
  claim every other in headland.towers {
    if tower.plot.neighbor(gust.from) == other.plot { result <= gust.knots / 2 }
  }

  knots = after_shelter(headland, tower.plot, gust)
  match aim(tower.mouth, gust.from) {
    :head_on => knots
    :glancing => knots / 2
    :turned_away => 0
  }
}

// The note that a tower plays in a gust, if any.
pub fn note(headland: Headland, tower: Tower, gust: Gust) -> Pitch? {
  claim (result is not none) == (at_mouth(headland, tower, gust) > tower.pipe.kind.threshold)

  // A builder can always count on silence in a lull, and from a mouth with its back to the wind.
  claim if gust.knots <= tower.pipe.kind.threshold { result is none }
  claim every steps in 2..=6 {
    if tower.mouth.turned(steps) == gust.from { result is none }
  }

  tower.pipe.note(at_mouth(headland, tower, gust))
}
