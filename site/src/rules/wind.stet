// How a gust crosses the headland, and how much of it reaches each mouth.
import ./compass { Point }
import ./headland { Headland, Tower }
import ./land { Plot }
import ./pipe { Knots, Pipe }
import ./pitch { Pitch }

pub data Gust { from: Point, knots: Knots }

// A wake is the line of sheltered plots straight downwind of a tower or a crag.
pub const crag_wake = 2

pub fn wake_of(pipe: Pipe) -> Int {
  claim result == reach_of(pipe)

  match pipe.decimeters() {
    0..=59 => 1
    60..=89 => 2
    else => 3
  }
}

fn is_in_wake(plot: Plot, obstacle: Plot, wake: Int, from: Point) -> Bool {
  claim result == any steps in 1..=wake {
    obstacle.column == plot.column + steps * from.dx and obstacle.row == plot.row + steps * from.dy
  }

  (dx, dy) = (obstacle.column - plot.column, obstacle.row - plot.row)
  distance = max(dx.abs(), dy.abs())
  1 <= distance <= wake and dx == distance * from.dx and dy == distance * from.dy
}

// The handbook's rule of shelter. It has its own directions and lengths, so that a slip in the
// compass or in the code above can't change it too.
pub spec fn wakes_over(headland: Headland, plot: Plot, from: Point) -> Int {
  headland.towers.count(tower => is_upwind(tower.plot, plot, from, reach_of(tower.pipe)))
    + headland.land.crags.count(crag => is_upwind(crag, plot, from, 2))
}

spec fn reach_of(pipe: Pipe) -> Int {
  1 + Int(pipe.decimeters() >= 60) + Int(pipe.decimeters() >= 90)
}

spec fn is_upwind(obstacle: Plot, plot: Plot, from: Point, reach: Int) -> Bool {
  (east, south) = (obstacle.column - plot.column, obstacle.row - plot.row)
  match from {
    :north => east == 0 and 1 <= -south <= reach
    :north_east => east == -south and 1 <= east <= reach
    :east => south == 0 and 1 <= east <= reach
    :south_east => east == south and 1 <= east <= reach
    :south => east == 0 and 1 <= south <= reach
    :south_west => east == -south and 1 <= south <= reach
    :west => south == 0 and 1 <= -east <= reach
    :north_west => east == south and 1 <= -east <= reach
  }
}

pub spec fn halved(knots: Int, times: Int) -> Int {
  if times <= 0 { knots } else { halved(knots, times - 1) / 2 }
}

// The number of wakes that lie over a plot.
pub fn shelter(headland: Headland, plot: Plot, from: Point) -> Int {
  claim result == wakes_over(headland, plot, from)

  headland.towers.count(tower => is_in_wake(plot, tower.plot, wake_of(tower.pipe), from))
    + headland.land.crags.count(crag => is_in_wake(plot, crag, crag_wake, from))
}

// Seven halvings leave nothing of even the strongest gust.
const deepest_shelter = 7

proof fn shifting_halves(knots: Knots, times: Int) {
  require times >= 0
  claim halved(knots, times) == knots >> min(times, deepest_shelter)

  if times > 0 { shifting_halves(knots, times - 1) }
}

// Each wake halves the wind, rounding down.
pub fn after_shelter(headland: Headland, plot: Plot, gust: Gust) -> Knots {
  claim result == halved(gust.knots, wakes_over(headland, plot, gust.from))

  // Whatever is built, a plot on the windward edge has the whole gust.
  claim if plot.neighbor(gust.from) is none { result == gust.knots }

  proof shifting_halves(gust.knots, wakes_over(headland, plot, gust.from))
  gust.knots >> min(shelter(headland, plot, gust.from), deepest_shelter)
}

// How a mouth meets the wind.
pub type Aim = head_on | glancing | turned_away

pub fn aim(mouth: Point, from: Point) -> Aim {
  claim (result == :head_on) == (mouth == from)
  claim (result == :glancing) == ((mouth.degrees() - from.degrees()).abs() is 45 | 315)

  match mouth.steps_to(from).abs() {
    0 => :head_on
    1 => :glancing
    else => :turned_away
  }
}

pub fn at_mouth(headland: Headland, tower: Tower, gust: Gust) -> Knots {
  spec on_plot = halved(gust.knots, wakes_over(headland, tower.plot, gust.from))
  claim result == match (tower.mouth.degrees() - gust.from.degrees()).abs() {
    0 => on_plot
    45 | 315 => on_plot / 2
    else => 0
  }

  claim result <= after_shelter(headland, tower.plot, gust) <= gust.knots
  claim if shelter(headland, tower.plot, gust.from) > 0 {
    result <= gust.knots / 2
  } else if tower.mouth == gust.from {
    result == gust.knots
  }

  // A tower just upwind always gives shelter, however short it is.
  claim every other in headland.towers {
    if tower.plot.neighbor(gust.from) == other.plot { result <= gust.knots / 2 }
  }

  knots = after_shelter(headland, tower.plot, gust)
  match aim(tower.mouth, gust.from) {
    :head_on => knots
    :glancing => knots / 2
    :turned_away => 0
  }
}

// The note that a tower plays in a gust, if any.
pub fn note(headland: Headland, tower: Tower, gust: Gust) -> Pitch? {
  claim (result is not none) == (at_mouth(headland, tower, gust) > tower.pipe.kind.threshold)
  claim if result is some(pitch) {
    has_jumped = at_mouth(headland, tower, gust) > tower.pipe.kind.jump_threshold
    pitch == tower.pipe.base_note() + if has_jumped { tower.pipe.kind.jump } else { 0 }
  }

  // A builder can always count on silence in a lull, and from a mouth with its back to the wind.
  claim if gust.knots <= tower.pipe.kind.threshold { result is none }
  claim every steps in 2..=6 {
    if tower.mouth.turned(steps) == gust.from { result is none }
  }

  tower.pipe.note(at_mouth(headland, tower, gust))
}
