// The keeper's advice: one step from the towers that stand toward three stars. `pins` are the
// towers that he has to leave alone.
import ./faults { faults, faults_in, total_faults }
import ./headland { Headland, Tower }
import ./night { Night }
import ./score { Score }
import ./step { Step, single_changes }

pub data Counts { missing: Int, howls: Int }

// `gust` is the first one whose faults the step would lessen.
pub data Advice { step: Step, before: Counts, after: Counts, gust: Size? }

pub type Reply = let_the_storm_in | advice(Advice) | unpin(Tower)

// If the pins leave him no step, he asks for the tower that he'd change if there were none.
pub fn reply(night: Night, headland: Headland, pins: [Tower]) -> Reply {
  claim (result is :let_the_storm_in) == (night.stars(headland) == 3)
  claim every advice: Advice {
    (result == :advice(advice)) == (advise(night, headland, pins) == advice)
  }

  claim if result is :unpin(tower) {
    pins.has(tower) and next_step(night, headland, [])?.old_tower() == tower
  }

  if night.stars(headland) == 3 { return :let_the_storm_in }
  if advise(night, headland, pins) is some(advice) { return :advice(advice) }
  in_the_way = next_step(night, headland, [])?.old_tower()
    else panic("the keeper's own towers leave pipes to spare, and earn three stars together")
  :unpin(in_the_way)
}

// There's nothing to advise once the towers would earn three stars, or if the pins leave no step.
pub fn advise(night: Night, headland: Headland, pins: [Tower]) -> Advice? {
  claim result?.step == next_step(night, headland, pins)

  // The counts are those of the storm before the step, and of the storm after it.
  claim if result is some(advice) {
    (was, will_be) =
      (Score(headland, night.beats), Score(after(headland, advice.step), night.beats))
    advice.before.missing == was.count(:missing)
      and advice.before.howls == was.count(:howl)
      and advice.after.missing == will_be.count(:missing)
      and advice.after.howls == will_be.count(:howl)
  }

  step = try next_step(night, headland, pins)
  mended = after(headland, step)
  Advice {
    step,
    before: counts(night, headland),
    after: counts(night, mended),
    gust: night.beats.find_where(beat => faults_in(mended, beat) < faults_in(headland, beat)),
  }
}

fn counts(night: Night, headland: Headland) -> Counts {
  score = Score(headland, night.beats)
  Counts { missing: score.count(:missing), howls: score.count(:howl) }
}

pub fn after(headland: Headland, step: Step) -> Headland {
  claim if step.fits(headland) { result.towers == step.leaves(headland.towers) }
  claim result.land == headland.land and result.allowance == headland.allowance

  var changed = copy headland
  step.make(edit changed) catch _ { panic("the keeper only tries steps that can be made") }
  changed
}

pub spec fn faults_after(night: Night, headland: Headland, step: Step) -> Int {
  total_faults(after(headland, step), night.beats)
}

// A change has to lower the faults, except that pulling down may leave them equal.
pub spec fn helps(night: Night, headland: Headland, pins: [Tower], step: Step) -> Bool {
  step.is_single_change(night, headland, pins)
    and faults_after(night, headland, step)
      < total_faults(headland, night.beats) + Int(step is :pull_down(_))
}

pub spec fn is_best(night: Night, headland: Headland, pins: [Tower], step: Step) -> Bool {
  helps(night, headland, pins, step) and every other: Step {
    if other.is_single_change(night, headland, pins) {
      faults_after(night, headland, step) <= faults_after(night, headland, other)
    }
  }
}

pub spec fn is_newest_other(night: Night, headland: Headland, pins: [Tower], tower: Tower) -> Bool {
  headland.towers.has(tower)
    and not night.keepers_plan.has(tower)
    and not pins.has(tower)
    and headland.towers.last_where(one => not night.keepers_plan.has(one) and not pins.has(one))
      == tower
}

pub spec fn is_loan(night: Night, headland: Headland, pins: [Tower], step: Step) -> Bool {
  step is :lend(tower, replaced)
    and night.keepers_plan.first_where(his => {
      not headland.towers.has(his)
        and not headland.towers.any(one => one.plot == his.plot and pins.has(one))
    }) == tower
    and if headland.tower_at(tower.plot) is none and headland.towers.size == headland.allowance {
      replaced is some(other) and is_newest_other(night, headland, pins, other)
    } else {
      replaced == headland.tower_at(tower.plot)
    }
}

pub fn next_step(night: Night, headland: Headland, pins: [Tower]) -> Step? {
  claim if night.stars(headland) == 3 {
    result is none
  } else if night.keepers_plan.all(his => headland.towers.has(his)) {
    every step: Step {
      (result == step)
        == (step is :pull_down(tower) and is_newest_other(night, headland, pins, tower))
    }
  } else if any other: Step { helps(night, headland, pins, other) } {
    result is some(step) and is_best(night, headland, pins, step)
  } else {
    every step: Step { (result == step) == is_loan(night, headland, pins, step) }
  }

  if night.stars(headland) == 3 { return none }

  // Even if the rest are pinned he raises nothing here, since he'd pull it down at the next ask.
  if night.keepers_plan.all(tower => headland.towers.has(tower)) {
    return :pull_down(try newest_other(night, headland, pins))
  }

  best_change(night, headland, pins) else loan(night, headland, pins)
}

fn newest_other(night: Night, headland: Headland, pins: [Tower]) -> Tower? {
  headland.towers.last_where(tower => not night.keepers_plan.has(tower) and not pins.has(tower))
}

// Of the changes that tie, this takes the first.
fn best_change(night: Night, headland: Headland, pins: [Tower]) -> Step? {
  claim if result is some(step) {
    is_best(night, headland, pins, step)
  } else {
    every step: Step { not helps(night, headland, pins, step) }
  }

  changes = single_changes(night, headland, pins)
  best = try changes.min_by(step => faults(after(headland, step), night.beats))
  (now, then) = (faults(headland, night.beats), faults(after(headland, best), night.beats))
  if then < now or (then == now and best is :pull_down(_)) { best } else { none }
}

fn loan(night: Night, headland: Headland, pins: [Tower]) -> Step? {
  tower = try night.keepers_plan.first_where(his => {
    not headland.towers.has(his)
      and not headland.towers.any(one => one.plot == his.plot and pins.has(one))
  })

  if headland.tower_at(tower.plot) is some(in_the_way) {
    :lend(tower, in_the_way)
  } else if headland.towers.size < headland.allowance {
    :lend(tower, none)
  } else {
    :lend(tower, try newest_other(night, headland, pins))
  }
}
