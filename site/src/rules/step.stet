// One step that the keeper can give, and what it does to the towers.
import ./compass { Point }
import ./headland { Headland, Tower }
import ./land { Plot }
import ./night { Night }
import ./pipe { Cut, Kind, Pipe }

pub type Step =
  | pull_down(Tower)
  | turn(Tower, Point)
  | cut(Tower, Cut)
  | swap(Tower, Kind)
  | move(Tower, Plot)
  | raise(Tower)
  | lend(Tower, replaced: Tower?)

// The standing tower that's changed, or that goes.
pub fn Step.old_tower(self) -> Tower? {
  match self {
    :pull_down(tower) | :turn(tower, _) | :cut(tower, _) | :swap(tower, _) | :move(tower, _) =>
      tower
    :raise(_) => none
    :lend(_, replaced) => replaced
  }
}

// The changed tower, or the one that's added.
pub fn Step.new_tower(self) -> Tower? {
  match self {
    :pull_down(_) => none
    :turn(tower, mouth) => Tower { ..tower, mouth }
    :cut(tower, cut) => Tower { ..tower, pipe: Pipe { ..tower.pipe, cut } }
    :swap(tower, kind) => Tower { ..tower, pipe: Pipe.tuned(kind, tower.pipe.base_note()) }
    :move(tower, plot) => Tower { ..tower, plot }
    :raise(tower) | :lend(tower, _) => tower
  }
}

pub fn Step.adds_a_tower(self) -> Bool { self is :raise(_) | :lend(_, _) }

// Where to look: at the tower that's changed, or at the plot for one that's added.
pub fn Step.plot(self) -> Plot {
  match self {
    :pull_down(tower) | :turn(tower, _) | :cut(tower, _) | :swap(tower, _) | :move(tower, _) =>
      tower.plot
    :raise(tower) | :lend(tower, _) => tower.plot
  }
}

// A raised or lent tower is the newest, and a changed one keeps its age.
pub fn Step.make(self, edit headland: Headland) {
  if not @adds_a_tower() and @old_tower() is some(before) and @new_tower() is some(after) {
    headland.rebuild(before.plot, after)
  } else {
    if @old_tower() is some(before) { headland.pull_down(before.plot) }
    if @new_tower() is some(after) { headland.raise(after) }
  }
}

// Every change to one tower that isn't the keeper's, and every tower that could be raised. They're
// in the order that settles a tie: by the kind of change, and then from the oldest tower.
pub fn single_changes(night: Night, headland: Headland) -> List<Step> {
  others = headland.towers.filter(tower => not night.keepers_plan.has(tower))
  vacant = headland.land.turf.filter(plot => headland.is_vacant(plot))
  var steps = List<Step>()
  for tower in others { steps.push(:pull_down(tower)) }
  for tower in others {
    for mouth in Point.all { steps.push(:turn(tower, mouth)) }
  }

  for tower in others {
    for cut in 0..=pipe.longest_cut { steps.push(:cut(tower, cut)) }
  }

  for tower in others {
    for kind in night.kinds { steps.push(:swap(tower, kind)) }
  }

  for tower in others {
    for plot in vacant { steps.push(:move(tower, plot)) }
  }

  if headland.towers.size < headland.allowance {
    for plot in vacant { steps.extend(raisings(plot, night.kinds)) }
  }

  steps
}

fn raisings(plot: Plot, kinds: [Kind]) -> List<Step> {
  var steps = List<Step>()
  for kind in kinds {
    for cut in 0..=pipe.longest_cut {
      for mouth in Point.all {
        steps.push(:raise(Tower { plot, pipe: Pipe { kind, cut }, mouth }))
      }
    }
  }

  steps
}
