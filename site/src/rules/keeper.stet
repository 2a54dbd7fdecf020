// The keeper's advice: one step from the towers that stand toward three stars.
import ./faults { faults, faults_in }
import ./headland { Headland, Tower }
import ./night { Night }
import ./score { Score }
import ./step { Step, single_changes }

pub data Counts { missing: Int, howls: Int }

// `gust` is the first one whose faults the step would lessen.
pub data Advice { step: Step, before: Counts, after: Counts, gust: Size? }

// There's nothing to advise once the towers would earn three stars.
pub fn advise(night: Night, headland: Headland) -> Advice? {
  step = try next_step(night, headland)
  mended = after(headland, step)
  Advice {
    step,
    before: counts(night, headland),
    after: counts(night, mended),
    gust: night.beats.find_where(beat => faults_in(mended, beat) < faults_in(headland, beat)),
  }
}

fn counts(night: Night, headland: Headland) -> Counts {
  score = Score(headland, night.beats)
  Counts { missing: score.count(:missing), howls: score.count(:howl) }
}

fn after(headland: Headland, step: Step) -> Headland {
  var changed = copy headland
  step.make(edit changed) catch _ { panic("the keeper only tries steps that can be made") }
  changed
}

fn next_step(night: Night, headland: Headland) -> Step? {
  if night.stars(headland) == 3 { return none }
  lacking = night.keepers_plan.first_where(tower => not headland.towers.has(tower))
    else return :pull_down(newest_other(night, headland))
  best_change(night, headland) else loan(night, headland, lacking)
}

fn newest_other(night: Night, headland: Headland) -> Tower {
  headland.towers.last_where(tower => not night.keepers_plan.has(tower))
    else panic("the keeper's own towers leave pipes to spare, and earn three stars together")
}

// Of the changes that tie, this takes the first.
fn best_change(night: Night, headland: Headland) -> Step? {
  changes = single_changes(night, headland)
  best = try changes.min_by(step => faults(after(headland, step), night.beats))
  (now, then) = (faults(headland, night.beats), faults(after(headland, best), night.beats))
  if then < now or (then == now and best is :pull_down(_)) { best } else { none }
}

fn loan(night: Night, headland: Headland, tower: Tower) -> Step {
  if headland.tower_at(tower.plot) is some(in_the_way) {
    :lend(tower, in_the_way)
  } else if headland.towers.size < headland.allowance {
    :lend(tower, none)
  } else {
    :lend(tower, newest_other(night, headland))
  }
}
