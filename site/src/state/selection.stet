// Which tower is being worked on.
import ../rules/land { Plot }
import ../rules/step { Step }
import ./building

// This stays when its tower goes, so a tower that Undo brings back is still selected.
pub var plot: Plot? = none

pub fn pick(plot: Plot?) {
  building.finish_cutting()
  @plot = plot
}

// Makes the step, and selects the tower that it changed or added.
pub fn take_step(step: Step) {
  if building.take_step(step) { @plot = step.new_tower()?.plot else step.plot() }
}
