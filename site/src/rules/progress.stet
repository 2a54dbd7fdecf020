// Proves that the keeper does no harm, and that doing as he says ends in three stars. The page runs
// none of this. It takes his plan to be one that can stand and that earns three stars, as
// calendar.tests finds of every night.
import ./compass { Point }
import ./faults { total_faults }
import ./headland { Headland, Tower }
import ./keeper { Advice, after, next_step, reply }
import ./land { Plot }
import ./matching { Note }
import ./night { Night }
import ./score { Beat, times_sounded }
import ./step { Step }
import ./wind

// This is true of whatever `night.build` gives.
spec fn belongs_to(night: Night, headland: Headland) -> Bool {
  headland.land == night.land
    and headland.allowance == night.keepers_plan.size + 2
    and every tower in headland.towers { night.kinds.has(tower.pipe.kind) }
}

// His step is never refused, and never touches one of his towers.
pub proof fn his_step_is_safe(night: Night, headland: Headland, pins: [Tower], step: Step) {
  require night.allows(night.keepers_plan),
    belongs_to(night, headland),
    next_step(night, headland, pins) == step
  claim step.fits(headland)
  claim if step.new_tower() is some(tower) { night.kinds.has(tower.pipe.kind) }
  claim if step.old_tower() is some(tower) { not night.keepers_plan.has(tower) }
}

// "Do it" leaves each pinned tower standing, with the same plot, pipe and mouth.
pub proof fn pinned_towers_stay(night: Night, headland: Headland, pins: [Tower], advice: Advice) {
  require night.allows(night.keepers_plan), belongs_to(night, headland)
  require reply(night, headland, pins) == :advice(advice)
  claim every tower in headland.towers {
    if pins.has(tower) { after(headland, advice.step).towers.has(tower) }
  }

  his_step_is_safe(night, headland, pins, advice.step)
  the_rest_stay(headland.towers, advice.step)
}

// He never asks for a pin in vain: with that one off, he has a step to give.
pub proof fn unpinning_frees_a_step(
  night: Night,
  headland: Headland,
  pins: [Tower],
  tower: Tower,
  rest: [Tower],
) {
  require reply(night, headland, pins) == :unpin(tower), not rest.has(tower)
  require every other in rest { pins.has(other) }
  claim headland.towers.has(tower) and next_step(night, headland, rest) is not none

  // The step that he'd give with nothing pinned is open to him again.
  if next_step(night, headland, []) is some(step) {
    if night.keepers_plan.all(his => headland.towers.has(his)) {
      prove keeper.is_newest_other(night, headland, rest, tower)
      prove next_step(night, headland, rest) == step
    } else if any other: Step { keeper.helps(night, headland, [], other) } {
      prove keeper.helps(night, headland, rest, step)
    } else {
      prove keeper.is_loan(night, headland, [], step)
      prove keeper.is_loan(night, headland, rest, step)
    }
  }
}

proof fn the_rest_stay(towers: [Tower], step: Step) {
  claim every tower in towers { step.old_tower() == tower or step.leaves(towers).has(tower) }
  claim every tower in step.leaves(towers) { step.new_tower() == tower or towers.has(tower) }
  claim if step is :lend(tower, _) { step.leaves(towers).has(tower) }
  claim if step is :pull_down(tower) and towers.has(tower) {
    step.leaves(towers).size < towers.size
  }
}

// If every tower is his, there's a pipe to spare, and if none is lacking he has nothing to say. So
// with nothing pinned, he always finds a tower to replace or pull down when he needs one.
pub proof fn his_own_towers_are_enough(night: Night, headland: Headland, his: Headland) {
  require his.land == night.land, his.towers == night.keepers_plan, night.stars(his) == 3
  require belongs_to(night, headland), every tower in headland.towers { his.towers.has(tower) }
  claim headland.towers.size < headland.allowance
  claim if lacking(his.towers, headland.towers) == 0 { night.stars(headland) == 3 }

  pigeonhole(headland.towers, tower => tower, his.towers)
  if lacking(his.towers, headland.towers) == 0 {
    prove is_permutation(headland.towers, his.towers)
    age_changes_no_sound(headland, his, night.beats)
  }
}

proof fn age_changes_no_sound(a: Headland, b: Headland, beats: [Beat]) {
  require a.land == b.land, is_permutation(a.towers, b.towers)
  claim every note: Note {
    times_sounded(a, beats, note) == times_sounded(b, beats, note)
  }

  prove every plot: Plot {
    every from: Point {
      wind.wakes_over(a, plot, from) == wind.wakes_over(b, plot, from)
    }
  }
}

spec fn lacking(plan: [Tower], towers: [Tower]) -> Int { plan.count(his => not towers.has(his)) }

proof fn fewer_are_lacking(plan: [Tower], before: [Tower], later: [Tower]) {
  require every his in plan {
    if before.has(his) { later.has(his) }
  }

  claim lacking(plan, later) <= lacking(plan, before)
  claim if any his in plan { later.has(his) and not before.has(his) } {
    lacking(plan, later) < lacking(plan, before)
  }

  if plan.size > 0 { fewer_are_lacking(plan[..plan.size - 1], before, later) }
}

// Once his whole plan stands, the faults no longer matter.
spec fn faults_to_mend(night: Night, headland: Headland) -> Int {
  if lacking(night.keepers_plan, headland.towers) == 0 {
    0
  } else {
    total_faults(headland, night.beats)
  }
}

// Each step stands another of his towers, or else lowers the faults, or else removes a tower.
proof fn each_step_gets_nearer(
  night: Night,
  now: Headland,
  pins: [Tower],
  step: Step,
  next: Headland,
) {
  require night.allows(night.keepers_plan), belongs_to(night, now)
  require next_step(night, now, pins) == step, identical(after(now, step), next)
  claim belongs_to(night, next)
  claim (lacking(night.keepers_plan, next.towers), faults_to_mend(night, next), next.towers.size)
    < (lacking(night.keepers_plan, now.towers), faults_to_mend(night, now), now.towers.size)

  his_step_is_safe(night, now, pins, step)
  the_rest_stay(now.towers, step)
  fewer_are_lacking(night.keepers_plan, now.towers, next.towers)
}

// A builder who does as he says, again and again, gets to the end, and has three stars there. That
// includes taking off a pin when he asks.
pub fn obey(night: Night, towers: [Tower], pinned: [Tower]) -> Headland {
  proved require night.allows(night.keepers_plan)
  claim terminates
  claim night.stars(result) == 3

  var headland = night.build(towers), pins: List<Tower> = pinned
  loop {
    decreases (
      pins.size,
      lacking(night.keepers_plan, headland.towers),
      faults_to_mend(night, headland),
      headland.towers.size,
    )

    match reply(night, headland, pins) {
      :let_the_storm_in => return headland
      :unpin(tower) => pins = pins.filter(other => other != tower)
      :advice(advice) => {
        next = after(headland, advice.step)
        proof each_step_gets_nearer(night, headland, pins, advice.step, next)
        headland = next
      }
    }
  }
}
