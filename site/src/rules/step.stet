// One step that the keeper can give, and what it does to the towers.
import ./compass { Point }
import ./headland { Headland, Tower }
import ./land { Plot }
import ./night { Night }
import ./pipe { Cut, Kind, Pipe }

pub type Step =
  | pull_down(Tower)
  | turn(Tower, Point)
  | cut(Tower, Cut)
  | swap(Tower, Kind)
  | move(Tower, Plot)
  | raise(Tower)
  | lend(Tower, replaced: Tower?)

// The standing tower that's changed, or that goes.
pub fn Step.old_tower(self) -> Tower? {
  match self {
    :pull_down(tower) | :turn(tower, _) | :cut(tower, _) | :swap(tower, _) | :move(tower, _) =>
      tower
    :raise(_) => none
    :lend(_, replaced) => replaced
  }
}

// The changed tower, or the one that's added.
pub fn Step.new_tower(self) -> Tower? {
  match self {
    :pull_down(_) => none
    :turn(tower, mouth) => Tower { ..tower, mouth }
    :cut(tower, cut) => Tower { ..tower, pipe: Pipe { ..tower.pipe, cut } }
    :swap(tower, kind) => Tower { ..tower, pipe: Pipe.tuned(kind, tower.pipe.base_note()) }
    :move(tower, plot) => Tower { ..tower, plot }
    :raise(tower) | :lend(tower, _) => tower
  }
}

pub fn Step.adds_a_tower(self) -> Bool { self is :raise(_) | :lend(_, _) }

// Where to look: at the tower that's changed, or at the plot for one that's added.
pub fn Step.plot(self) -> Plot {
  match self {
    :pull_down(tower) | :turn(tower, _) | :cut(tower, _) | :swap(tower, _) | :move(tower, _) =>
      tower.plot
    :raise(tower) | :lend(tower, _) => tower.plot
  }
}

pub spec fn Step.fits(self, headland: Headland) -> Bool {
  has_room = @old_tower() is not none or headland.towers.size < headland.allowance
  (if @old_tower() is some(before) { headland.towers.has(before) } else { true })
    and (if @new_tower() is some(after) {
      has_room and (headland.is_vacant(after.plot) or @old_tower()?.plot == after.plot)
    } else {
      true
    })
}

spec fn changing(towers: [Tower], before: Tower, after: Tower) -> [Tower] {
  towers.map(tower => if tower == before { after } else { tower })
}

// What each step says will be left. A raised or lent tower is the newest, and a changed one keeps
// its age.
pub spec fn Step.leaves(self, towers: [Tower]) -> [Tower] {
  match self {
    :pull_down(gone) => towers.filter(tower => tower != gone)
    :turn(it, mouth) => changing(towers, it, Tower { ..it, mouth })
    :cut(it, cut) => changing(towers, it, Tower { ..it, pipe: Pipe { ..it.pipe, cut } })
    :swap(it, kind) =>
      changing(towers, it, Tower { ..it, pipe: Pipe.tuned(kind, it.pipe.base_note()) })
    :move(it, plot) => changing(towers, it, Tower { ..it, plot })
    :raise(added) | :lend(added, none) => towers + [added]
    :lend(added, some(gone)) => towers.filter(tower => tower != gone) + [added]
  }
}

pub fn Step.make(self, edit headland: Headland) {
  claim if @fits(old headland) { succeeds and headland.towers == @leaves(old headland.towers) }
  claim headland.land == old headland.land and headland.allowance == old headland.allowance

  if not @adds_a_tower() and @old_tower() is some(before) and @new_tower() is some(after) {
    headland.rebuild(before.plot, after)
  } else {
    if @old_tower() is some(before) { headland.pull_down(before.plot) }
    if @new_tower() is some(after) { headland.raise(after) }
  }
}

pub spec fn Step.is_single_change(self, night: Night, headland: Headland, pins: [Tower]) -> Bool {
  is_free = @old_tower() is some(tower)
    and headland.towers.has(tower)
    and not night.keepers_plan.has(tower)
    and not pins.has(tower)
  match self {
    :pull_down(_) | :turn(_, _) | :cut(_, _) => is_free
    :swap(_, kind) => is_free and night.kinds.has(kind)
    :move(_, plot) => is_free and headland.is_vacant(plot)
    :raise(tower) => headland.towers.size < headland.allowance
      and headland.is_vacant(tower.plot)
      and night.kinds.has(tower.pipe.kind)
    :lend(_, _) => false
  }
}

// Every change to one tower that's neither the keeper's nor pinned, and every tower that could be
// raised. They're in the order that settles a tie: by the kind of change, and then from the oldest
// tower.
pub fn single_changes(night: Night, headland: Headland, pins: [Tower]) -> List<Step> {
  claim every step in result { step.is_single_change(night, headland, pins) }
  claim every step: Step {
    if step.is_single_change(night, headland, pins) { result.has(step) }
  }

  claim every later, step in result {
    if step is :pull_down(_) {
      every earlier in 0..later { result[earlier] is :pull_down(_) }
    }
  }

  others =
    headland.towers.filter(tower => not night.keepers_plan.has(tower) and not pins.has(tower))
  vacant = headland.land.turf.filter(plot => headland.is_vacant(plot))
  has_spare_pipe = headland.towers.size < headland.allowance
  others.map(tower => Step.pull_down(tower))
    + turnings(others)
    + cuttings(others)
    + swaps(others, night.kinds)
    + moves(others, vacant)
    + if has_spare_pipe { raisings(vacant, night.kinds) } else { [] }
}

fn turnings(towers: [Tower]) -> List<Step> {
  claim every step: Step {
    result.has(step) == (step is :turn(tower, _) and towers.has(tower))
  }

  combine(towers, Point.all, (tower, mouth) => Step.turn(tower, mouth))
}

fn cuttings(towers: [Tower]) -> List<Step> {
  claim every step: Step {
    result.has(step) == (step is :cut(tower, _) and towers.has(tower))
  }

  combine(towers, all_cuts(), (tower, cut) => Step.cut(tower, cut))
}

fn swaps(towers: [Tower], kinds: [Kind]) -> List<Step> {
  claim every step: Step {
    result.has(step) == (step is :swap(tower, kind) and towers.has(tower) and kinds.has(kind))
  }

  combine(towers, kinds, (tower, kind) => Step.swap(tower, kind))
}

fn moves(towers: [Tower], plots: [Plot]) -> List<Step> {
  claim every step: Step {
    result.has(step) == (step is :move(tower, plot) and towers.has(tower) and plots.has(plot))
  }

  combine(towers, plots, (tower, plot) => Step.move(tower, plot))
}

fn raisings(plots: [Plot], kinds: [Kind]) -> List<Step> {
  claim every step: Step {
    result.has(step)
      == (step is :raise(tower) and plots.has(tower.plot) and kinds.has(tower.pipe.kind))
  }

  pipes = combine(kinds, all_cuts(), (kind, cut) => Pipe { kind, cut })
  prove every fitted: Pipe { pipes.has(fitted) == kinds.has(fitted.kind) }
  fittings = combine(pipes, Point.all, (fitted, mouth) => (fitted, mouth))
  combine(plots, fittings, (plot, (fitted, mouth)) => {
    Step.raise(Tower { plot, pipe: fitted, mouth })
  })
}

fn all_cuts() -> List<Cut> {
  claim every cut: Cut { result.has(cut) }

  List.filled_by(pipe.longest_cut + 1, cut => cut)
}

// Each of the firsts in turn, with each of the seconds.
fn combine<A, B, C: Equal>(firsts: [A], seconds: [B], make: pure fn(A, B) -> C) -> List<C> {
  claim every a in firsts {
    every b in seconds { result.has(make(a, b)) }
  }

  claim every made in result {
    any a in firsts {
      any b in seconds { made == make(a, b) }
    }
  }

  firsts.flat_map(a => seconds.map(b => make(a, b)))
}
