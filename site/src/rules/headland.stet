// The towers that stand on a piece of land, and the ways in which a builder may change them.
import json { Json }
import ./compass { Point }
import ./land { Land, Plot }
import ./pipe { Pipe }

pub data Tower { plot: Plot, pipe: Pipe, mouth: Point }
pub Tower is Json

pub type Refusal = not_turf | occupied | no_pipes_left | no_tower

pub type Headland {
  pub readonly land: Land,
  pub readonly allowance: Size,
  pub readonly towers: List<Tower>,
}
  claim @towers.size <= @allowance
  claim every tower in @towers { @land.turf.has(tower.plot) }
  claim every i, a in @towers {
    every j, b in @towers { i == j or a.plot != b.plot }
  }

pub fn Headland.new(take land: Land, allowance: Size) -> Headland {
  Headland { land, allowance, towers: [] }
}

pub fn Headland.tower_at(self, plot: Plot) -> Tower? {
  claim every tower: Tower {
    (result == tower) == (@towers.has(tower) and tower.plot == plot)
  }

  @towers.first_where(tower => tower.plot == plot)
}

fn Headland.position_of(self, plot: Plot) -> Size? {
  @towers.find_where(tower => tower.plot == plot)
}

pub fn Headland.is_vacant(self, plot: Plot) -> Bool {
  claim result == (@land.turf.has(plot) and @tower_at(plot) is none)

  @land.turf.has(plot) and @towers.all(tower => tower.plot != plot)
}

// The nearest vacant plot in a straight line, past any towers and crags.
pub fn Headland.next_vacant(self, from: Plot, toward: Point) -> Plot? {
  var plot = try from.neighbor(toward)
  while not @is_vacant(plot) { plot = try plot.neighbor(toward) }
  plot
}

fn Headland.check_vacant(self, plot: Plot) {
  if not @land.turf.has(plot) { fail Refusal.not_turf }
  if not @is_vacant(plot) { fail Refusal.occupied }
}

pub fn Headland.raise(edit self, tower: Tower) {
  claim succeeds == old (@is_vacant(tower.plot) and @towers.size < @allowance)
  claim if fails { identical(self, old self) } else { @towers == old @towers + [tower] }
  claim @land == old @land and @allowance == old @allowance

  @check_vacant(tower.plot)
  if @towers.size >= @allowance { fail Refusal.no_pipes_left }
  @towers.push(tower)
}

// Puts `tower` in place of the one on `plot`. That's how a tower is moved, cut or turned.
pub fn Headland.rebuild(edit self, plot: Plot, tower: Tower) {
  claim succeeds
    == old (@tower_at(plot) is not none and (tower.plot == plot or @is_vacant(tower.plot)))
  claim if fails { identical(self, old self) }
  claim @land == old @land and @allowance == old @allowance
  claim @towers.size == old @towers.size
  claim if succeeds {
    every i, before in old @towers {
      @towers[i] == if before.plot == plot { tower } else { before }
    }
  }

  position = @position_of(plot) else fail Refusal.no_tower
  if tower.plot != plot { @check_vacant(tower.plot) }
  @towers[position] = tower
}

pub fn Headland.pull_down(edit self, plot: Plot) {
  // The rest keep their order, which says which of two towers is the newer.
  claim @towers == (old @towers).filter(tower => tower.plot != plot)
  claim @land == old @land and @allowance == old @allowance

  if @position_of(plot) is some(position) { _ = @towers.remove(position) }
}
