// A drag, from its start to each way that it can end. A tower is dragged by its body to move it, or
// by the grip at its top or the slider to cut it. Nothing is saved until the drag ends.
import browser
import ../rules/headland { Tower }
import ../rules/land { Plot }
import ../rules/pipe { Cut }
import ../rules/step { Step }
import ../scene/projection { Spot }
import ./building
import ./selection

// The grip cuts one mark for each this many units of the picture.
const units_per_mark = 5.0

const at_rest = Spot { x: 0.0, y: 0.0 }

// What's held, and how far it has got. Spots are in the picture's units, so they hold good if the
// page is scrolled.
type Hold =
  | body(start: Spot, offset: Spot)
  | grip(start: Spot, first_cut: Cut, cut: Cut)
  | slider(cut: Cut)

data Drag { plot: Plot, pointer_id: Int, hold: Hold }

var current: Drag? = none

// How many times a drag has changed the length that's shown.
pub var changes_to_sound = 0

// These are apart from `current`, so that a move of the pointer redraws only what it changed.
live held_plot = @current?.plot
live carried_by: Spot = if @current?.hold is some(:body(_, offset)) { offset } else { at_rest }

live tried_cut: Cut? = match @current?.hold {
  some(:grip(_, _, cut) | :slider(cut)) => cut
  some(:body(_, _)) | none => none
}

// The dragged tower, as it's saved. It's lost if it goes, or if another is selected.
live dragged: Tower? = if @held_plot is some(plot) and plot == selection.plot {
  building.saved.tower_at(plot)
} else {
  none
}

// The tower whose length is being dragged, as it's shown.
pub live recut: Tower? = if @dragged is some(tower) and @tried_cut is some(cut) {
  Step.cut(tower, cut).new_tower()
} else {
  none
}

// Where the tower that's held in the picture would stand if it were let go.
pub live landing: Plot? = if @current is some(drag) and drag.hold is not :slider(_) {
  projection.plot_under(foot_of(drag.plot))
} else {
  none
}

// Where to draw the tower from this plot.
pub fn foot_of(plot: Plot) -> Spot {
  offset = if @held_plot == plot { @carried_by } else { at_rest }
  projection.center(plot).moved(offset.x, offset.y)
}

// The event's element has to have the whole picture's box.
pub fn spot_of(event: PointerEvent) -> Spot {
  scale = projection.width / event.width
  Spot { x: event.x * scale, y: event.y * scale }
}

// Only the pointer that began a drag steers it or lets it go.
fn is_stray(pointer_id: Int) -> Bool { @current is some(drag) and drag.pointer_id != pointer_id }

fn can_begin(press: PointerEvent) -> Bool { press.button == 0 and not is_stray(press.id) }

// The parts of a tower that can be held in the picture.
pub type Handle = body | grip

pub fn grab(tower: Tower, handle: Handle, press: PointerEvent) {
  if not can_begin(press) { return }

  // There's still a drag if this pointer's last release was never heard.
  end(:other_work)
  selection.pick(tower.plot)
  hold: Hold = match handle {
    :body => :body(spot_of(press), at_rest)
    :grip => :grip(spot_of(press), tower.pipe.cut, tower.pipe.cut)
  }

  @current = Drag { plot: tower.plot, pointer_id: press.id, hold }
}

pub fn follow(event: PointerEvent) {
  drag = @current else return
  if is_stray(event.id) { return }
  spot = spot_of(event)
  match drag.hold {
    :body(start, _) => steer(:body(start, spot.moved(-start.x, -start.y)))
    :grip(start, first_cut, _) => {
      cut = F64(first_cut) - (spot.y - start.y) / units_per_mark
      steer(:grip(start, first_cut, cut.round().to_int_clamped(0, pipe.longest_cut)))
    }
    :slider(_) => {}
  }
}

fn steer(hold: Hold) {
  drag = @current else return
  cut_before = @tried_cut
  @current = Drag { ..drag, hold }
  if @tried_cut != cut_before { @changes_to_sound += 1 }
}

// What the length slider tells of its pointer. The browser moves the thumb for as long as a pointer
// is down on it, even one whose drag has been stopped or never began. Those moves cut nothing.
pub helper slider() {
  var is_pressed = false

  pub fn grab(tower: Tower, press: PointerEvent) {
    @is_pressed = press.button == 0
    if can_begin(press) {
      @current = Drag { plot: tower.plot, pointer_id: press.id, hold: :slider(tower.pipe.cut) }
    }
  }

  // Returns false if no pointer moved the thumb. Then a key did, which is an ordinary cut.
  pub fn follow(cut: Cut) -> Bool {
    if @current?.hold is not some(:slider(_)) { return @is_pressed }
    steer(:slider(cut))
    true
  }

  // The browser has settled on a value, as it does at an arrow key.
  pub fn settle() {
    if @current?.hold is some(:slider(_)) { end(:stopped) }
  }

  pub fn lose_pointer() { @is_pressed = false }
}

pub type Fate = kept | put_back | carried_on

// Each way that a drag can end, and what then becomes of a tower that's carried or of a cut.
pub table Ending | of_carry: Fate | of_cut: Fate {
  // Its pointer was lifted.
  let_go         | :kept          | :kept
  // One of the game's keys was pressed, or the keeper was asked or answered.
  stopped        | :put_back      | :kept
  // The workshop was given something else to do, as by a second finger.
  other_work     | :carried_on    | :kept
  // Escape was pressed, the browser took the pointer, the window's width changed, or the tower was
  // lost.
  abandoned      | :put_back      | :put_back
}

pub fn end(ending: Ending) {
  drag = @current else return
  fate = if drag.hold is :body(_, _) { ending.of_carry } else { ending.of_cut }
  match fate {
    :kept => keep()
    :put_back => if @recut is some(shown) and shown != @dragged { @changes_to_sound += 1 }
    :carried_on => return
  }

  @current = none
}

fn keep() {
  tower = @dragged else return
  if @tried_cut is some(cut) {
    // It was sounded when it was tried.
    building.cut_to(tower, cut, is_silent: true)
  } else if @landing is some(plot) {
    selection.take_step(:move(tower, plot))
  }
}

fn end_by(pointer_id: Int, ending: Ending) {
  if not is_stray(pointer_id) { end(ending) }
}

// The window hears how a drag ends, since what it began on may have gone by then.
task hear_endings {
  window.on_pointerup(event => end_by(event.pointer_id, :let_go))
  window.on_pointercancel(event => end_by(event.pointer_id, :abandoned))
  window.on_lostpointercapture(event => end_by(event.pointer_id, :abandoned))

  // Turning a phone takes the handle from under the finger. Its bars change only the height.
  loop {
    (width, _) = Window.size()
    await Window.wait_for(["resize"])
    if Window.size().0 != width { end(:abandoned) }
  }
}

task abandon_lost_tower {
  run while @current is not none and @dragged is none

  end(:abandoned)
}
