// Tonight's towers, and the one that's selected.
import extra/undo
import widgets/toasts
import ../rules/calendar { NightNumber }
import ../rules/compass { Point }
import ../rules/headland { Headland, Refusal, Tower }
import ../rules/land { Plot }
import ../rules/night { Stars }
import ../rules/pipe { Cut, Kind, Pipe }
import ../rules/reading
import ../rules/step { Step }
import ./pins
import ./saving
import ./tonight

const new_pipe_note = 67

live saved = saving.kept_logbook(on.outside_change: follow_other_tab())

pub var change_count = 0
var selected_plot: Plot? = none

type History = undo.History<List<Tower>>

// The steps that this tab has taken on one night, and the towers that they led to.
data Trail { history: History, towers: List<Tower> }

var trails = Map<NightNumber, Trail>()

// Finding a note takes several cuts, which are undone together. This is the tower that's being cut.
var being_cut: Plot? = none

// While its length is dragged, the selected pipe is shown and heard at this cut. That's neither
// saved nor a step until it's kept, and any other work on the towers keeps it first.
pub var trial: Cut? = none

pub live progress = @saved.value
pub live built = tonight.night.build(@progress.plan(tonight.number))

pub live headland = if @trial is some(cut) {
  tonight.night.build(@built.towers.map(it => if it.plot == @selected_plot {
    recut(it, cut)
  } else {
    it
  }))
} else {
  @built
}

// If another tab has changed tonight's towers since, going back would erase its work.
pub live history = match @trails.get(tonight.number) {
  some(trail) if trail.towers == @built.towers => trail.history
  else => History.new()
}

pub live selected: Tower? = if @selected_plot is some(plot) {
  @headland.tower_at(plot)
} else {
  none
}

pub live readings = reading.readings(@headland, tonight.beat)

table explain(refusal: Refusal) -> Str {
  :not_turf      => "A tower has to stand on open turf."
  :occupied      => "Another tower stands there."
  :no_pipes_left => "All of tonight's pipes are in use. Move a tower, or pull one down."
  :no_tower      => "That tower has gone."
}

pub fn open(number: NightNumber) {
  select(none)
  if number != tonight.number { pins.clear() }
  tonight.open(number)
}

fn follow_other_tab() {
  @being_cut = none
  pins.drop_loose(@built.towers)
}

// The next cut will be a step of its own.
pub fn finish_cutting() {
  keep_trial()
  @being_cut = none
}

pub fn award(stars: Stars) { @saved.award(tonight.number, stars) }

fn save(towers: List<Tower>, history: History) -> ignorable Bool {
  // A Headland takes any kind of pipe, but one that tonight lacks would vanish once it was saved.
  if tonight.night.build(towers).towers != towers { panic("these towers can't all stand tonight") }

  seen = @progress.plan(tonight.number)
  if not @saved.revise(tonight.number, seen, towers) {
    toasts.show("Another tab had changed these towers, so they're as it left them.", kind: :warning)
    return false
  }

  @trails[tonight.number] = Trail { history, towers }
  @change_count += 1
  pins.drop_loose(@built.towers)
  finish_cutting()
  true
}

pub fn step_back() {
  keep_trial()
  var towers = copy @headland.towers, steps = copy @history
  if steps.undo(edit towers) { save(towers, steps) }
}

pub fn step_forward() {
  keep_trial()
  var towers = copy @headland.towers, steps = copy @history
  if steps.redo(edit towers) { save(towers, steps) }
}

pub fn select(plot: Plot?) {
  finish_cutting()
  @selected_plot = plot
}

// Makes a change that can be undone. If it's refused, this says why and returns false.
fn change(make_change: fn(edit Headland) fails Refusal, cuts: Plot? = none) -> ignorable Bool {
  keep_trial()
  var changed = copy @headland
  make_change(edit changed) catch refusal {
    toasts.show(explain(refusal), kind: :warning)
    return false
  }

  if changed == @headland { return true }
  var steps = copy @history
  if cuts is none or cuts != @being_cut { steps.record(@headland.towers) }
  if not save(changed.towers, steps) { return false }
  @being_cut = cuts
  true
}

// A new tower faces the wind that's blowing, and is of the same kind as the one that's selected.
fn raise(plot: Plot) {
  kind = @selected?.pipe.kind else tonight.night.kinds[0]
  tower = Tower { plot, pipe: Pipe.tuned(kind, new_pipe_note), mouth: tonight.beat.gust.from }
  if change(it => it.raise(tower)) { @selected_plot = plot }
}

pub fn choose(plot: Plot) {
  if @headland.tower_at(plot) is none { raise(plot) } else { select(plot) }
}

fn rebuild(alter: fn(Tower) -> Tower) {
  tower = @selected else return
  altered = alter(tower)
  if change(it => it.rebuild(tower.plot, altered)) { @selected_plot = altered.plot }
}

fn recut(tower: Tower, cut: Cut) -> Tower { Tower { ..tower, pipe: Pipe { ..tower.pipe, cut } } }

pub fn cut_to(cut: Cut) {
  tower = @selected else return
  altered = recut(tower, cut)
  change(it => it.rebuild(tower.plot, altered), cuts: tower.plot)
}

pub fn begin_trial() { @trial = @selected?.pipe.cut }

pub fn try_cut(cut: Cut) {
  if @trial == cut { return }
  @trial = cut
  @change_count += 1
}

pub fn keep_trial() {
  cut = @trial.take() else return
  changes_so_far = @change_count
  cut_to(cut)

  // This cut was counted, and so heard, when it was tried.
  @change_count = changes_so_far
}

pub fn drop_trial() {
  if @headland != @built { @change_count += 1 }
  @trial = none
}

pub fn lengthen(marks: Int) {
  tower = @selected else return
  if Cut.of(tower.pipe.cut + marks) is some(cut) { cut_to(cut) }
}

// The new pipe is cut to the old one's note, or as near to it as it can be.
pub fn swap_pipe(kind: Kind) {
  rebuild(tower => Tower { ..tower, pipe: Pipe.tuned(kind, tower.pipe.base_note()) })
}

pub fn face(mouth: Point) { rebuild(tower => Tower { ..tower, mouth }) }

pub fn turn(steps: Int) {
  rebuild(tower => Tower { ..tower, mouth: tower.mouth.turned(steps) })
}

pub fn move_to(plot: Plot) { rebuild(tower => Tower { ..tower, plot }) }

pub fn move_toward(point: Point) {
  tower = @selected else return
  if @headland.next_vacant(tower.plot, point) is some(plot) { move_to(plot) }
}

pub fn pull_down() {
  tower = @selected else return
  change(it => it.pull_down(tower.plot))
}

pub fn toggle_pin() {
  keep_trial()
  if @selected is some(tower) { pins.toggle(tower) }
}

pub fn take_step(step: Step) {
  if change(it => step.make(edit it)) { @selected_plot = step.new_tower()?.plot else step.plot() }
}

pub fn replace_all(plan: [Tower]) -> ignorable Bool {
  planned = tonight.night.build(plan)
  select(none)
  change(it => it = copy planned)
}
