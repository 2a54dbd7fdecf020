// The towers as they're shown, and the work that a builder can do on them.
import ../rules/calendar { NightNumber }
import ../rules/compass { Point }
import ../rules/headland { Tower }
import ../rules/land { Plot }
import ../rules/pipe { Cut, Kind, Pipe }
import ../rules/reading
import ../rules/step { Step }
import ./building
import ./dragging
import ./pins
import ./selection
import ./tonight

const new_pipe_note = 67

// Whatever is drawn or heard goes by these. They're `building.saved`, but for a pipe whose length
// is being dragged.
pub live shown = if dragging.recut is some(recut) {
  towers = building.saved.towers.map(it => if it.plot == recut.plot { recut } else { it })
  tonight.night.build(towers)
} else {
  building.saved
}

pub live selected: Tower? = if selection.plot is some(plot) { @shown.tower_at(plot) } else { none }

pub live readings = reading.readings(@shown, tonight.beat)

pub type Work =
  | select(Plot?)
  | take_step(Step)
  | cut(Tower, Cut)
  | finish_cutting
  | toggle_pin
  | undo
  | redo

// All work starts here, so that a cut that's being dragged is always kept first.
pub fn perform(work: Work) {
  dragging.end(:other_work)
  match work {
    :select(plot) => selection.pick(plot)
    :take_step(step) => selection.take_step(step)
    :cut(tower, cut) => building.cut_to(tower, cut)
    :finish_cutting => building.finish_cutting()
    :toggle_pin => if @selected is some(tower) { pins.toggle(tower) }
    :undo => building.step_back()
    :redo => building.step_forward()
  }
}

pub fn open(number: NightNumber) {
  perform(:select(none))
  if number != tonight.number { pins.clear() }
  tonight.open(number)
}

pub fn replace_all(plan: [Tower]) -> ignorable Bool {
  perform(:select(none))
  building.replace_all(plan)
}

// A new tower faces the wind that's blowing, and is of the same kind as the one that's selected.
fn tower_to_raise(plot: Plot) -> Tower {
  kind = @selected?.pipe.kind else tonight.night.kinds[0]
  Tower { plot, pipe: Pipe.tuned(kind, new_pipe_note), mouth: tonight.beat.gust.from }
}

pub fn choose(plot: Plot) {
  is_empty = @shown.tower_at(plot) is none
  perform(if is_empty { :take_step(:raise(tower_to_raise(plot))) } else { :select(plot) })
}

pub fn cut_to(cut: Cut) {
  tower = @selected else return
  perform(:cut(tower, cut))
}

pub fn lengthen(marks: Int) {
  tower = @selected else return
  if Cut.of(tower.pipe.cut + marks) is some(cut) { cut_to(cut) }
}

fn alter(step_for: fn(Tower) -> Step) {
  tower = @selected else return
  perform(:take_step(step_for(tower)))
}

pub fn swap_pipe(kind: Kind) { alter(tower => :swap(tower, kind)) }

pub fn face(mouth: Point) { alter(tower => :turn(tower, mouth)) }

pub fn turn(steps: Int) { alter(tower => :turn(tower, tower.mouth.turned(steps))) }

pub fn move_toward(point: Point) {
  tower = @selected else return
  if @shown.next_vacant(tower.plot, point) is some(plot) { perform(:take_step(:move(tower, plot))) }
}

pub fn pull_down() { alter(tower => :pull_down(tower)) }
