// This tab's logbook: tonight's towers as they're saved, the Undo steps that led to them, and the
// stars. It knows nothing of drags, so views change the towers through `workshop.perform`.
import extra/undo
import widgets/toasts
import ../rules/calendar { NightNumber }
import ../rules/headland { Headland, Refusal, Tower }
import ../rules/land { Plot }
import ../rules/night { Stars }
import ../rules/pipe { Cut }
import ../rules/step { Step }
import ./pins
import ./saving
import ./tonight

live book = saving.kept_logbook(on.outside_change: follow_other_tab())

// Undo, the pins and the keeper go by these. Whatever is drawn or heard goes by `workshop.shown`,
// which also has the cut that's being dragged.
pub live saved = tonight.night.build(@book.value.plan(tonight.number))

// How many changes this tab has made that are to be sounded.
pub var changes_to_sound = 0

type History = undo.History<List<Tower>>

// The steps that this tab has taken on one night, and the towers that they led to.
data Trail { history: History, towers: List<Tower> }

var trails = Map<NightNumber, Trail>()

// If another tab has changed tonight's towers since, going back would erase its work.
pub live history = match @trails.get(tonight.number) {
  some(trail) if trail.towers == @saved.towers => trail.history
  else => History.new()
}

// Finding a note takes several cuts, which are undone together. This is the tower that's being cut.
var being_cut: Plot? = none

pub live furthest_night = @book.value.furthest()

pub fn best_stars(number: NightNumber) -> Stars { @book.value.best(number) }

pub fn award(stars: Stars) { @book.award(tonight.number, stars) }

// The next cut will be a step of its own.
pub fn finish_cutting() { @being_cut = none }

fn follow_other_tab() {
  finish_cutting()
  pins.drop_loose(@saved.towers)
}

fn save(towers: List<Tower>, history: History, is_silent: Bool = false) -> ignorable Bool {
  // A Headland takes any kind of pipe, but one that tonight lacks would vanish once it was saved.
  if tonight.night.build(towers).towers != towers { panic("these towers can't all stand tonight") }

  // This is the plan that `saved` was built from, with any towers that couldn't stand.
  seen = @book.value.plan(tonight.number)
  if not @book.revise(tonight.number, seen, towers) {
    toasts.show("Another tab had changed these towers, so they're as it left them.", kind: :warning)
    return false
  }

  @trails[tonight.number] = Trail { history, towers }
  if not is_silent { @changes_to_sound += 1 }
  pins.drop_loose(@saved.towers)
  finish_cutting()
  true
}

pub fn step_back() {
  var towers = copy @saved.towers, steps = copy @history
  if steps.undo(edit towers) { save(towers, steps) }
}

pub fn step_forward() {
  var towers = copy @saved.towers, steps = copy @history
  if steps.redo(edit towers) { save(towers, steps) }
}

table explain(refusal: Refusal) -> Str {
  :not_turf      => "A tower has to stand on open turf."
  :occupied      => "Another tower stands there."
  :no_pipes_left => "All of tonight's pipes are in use. Move a tower, or pull one down."
  :no_tower      => "That tower has gone."
}

// Makes a change that can be undone. If it's refused, this says why and returns false.
fn change(
  make_change: fn(edit Headland) fails Refusal,
  cuts: Plot? = none,
  is_silent: Bool = false,
) -> ignorable Bool {
  var changed = copy @saved
  make_change(edit changed) catch refusal {
    toasts.show(explain(refusal), kind: :warning)
    return false
  }

  if changed == @saved { return true }
  var steps = copy @history
  if cuts is none or cuts != @being_cut { steps.record(@saved.towers) }
  if not save(changed.towers, steps, is_silent: is_silent) { return false }
  @being_cut = cuts
  true
}

// It's an Undo step of its own, even if it's a cut.
pub fn take_step(step: Step) -> Bool { change(it => step.make(edit it)) }

// It joins any run of cuts to the same tower.
pub fn cut_to(tower: Tower, cut: Cut, is_silent: Bool = false) {
  change(it => Step.cut(tower, cut).make(edit it), cuts: tower.plot, is_silent: is_silent)
}

pub fn replace_all(plan: [Tower]) -> Bool {
  planned = tonight.night.build(plan)
  change(it => it = copy planned)
}
