// A tower is dragged by its body to move it, or by the grip at its top or the slider to cut it.
import browser
import ../rules/headland { Tower }
import ../rules/land { Plot }
import ../rules/pipe
import ../scene/projection { Spot }
import ./workshop

// The pointer cuts one mark for each this many units of the picture.
const units_per_mark = 5.0

pub type Handle = body | grip | slider

// `start` and `offset` are in the picture's units, so they hold good if the page is scrolled. The
// slider has no use for them.
data Drag { tower: Tower, handle: Handle, pointer_id: Int, start: Spot, offset: Spot = at_rest }

const at_rest = Spot { x: 0.0, y: 0.0 }

var current: Drag? = none

// Another tab may have pulled down the tower meanwhile, or other work may have kept the cut. Then
// the drag does nothing more.
live held: Drag? = if @current is some(drag)
    and workshop.selected?.plot == drag.tower.plot
    and (drag.handle == :body or workshop.trial is not none) {
  drag
} else {
  none
}

pub live is_sliding = @held?.handle == :slider

task forget_spent_drag {
  run while @current is not none and @held is none

  abandon()
}

// The window hears how a drag ends, since what it began on may have gone by then.
task hear_endings {
  window.on_pointerup(event => release(event.pointer_id))
  window.on_pointercancel(event => interrupt(event.pointer_id))
  window.on_lostpointercapture(event => interrupt(event.pointer_id))

  // Turning a phone takes the handle from under the finger. Its bars change only the height.
  loop {
    (width, _) = Window.size()
    await Window.wait_for(["resize"])
    if Window.size().0 != width { abandon() }
  }
}

fn is_stray(pointer_id: Int) -> Bool { @held is some(drag) and drag.pointer_id != pointer_id }

// Where the carried tower would stand if it were let go.
pub live landing: Plot? = if @current is some(drag) and drag.handle != :slider {
  projection.plot_under(foot_of(drag.tower.plot))
} else {
  none
}

// Where to draw the tower from this plot.
pub fn foot_of(plot: Plot) -> Spot {
  offset = if @current is some(drag) and drag.tower.plot == plot { drag.offset } else { at_rest }
  projection.center(plot).moved(offset.x, offset.y)
}

// The event's element has to have the whole picture's box.
pub fn spot_of(event: PointerEvent) -> Spot {
  scale = projection.width / event.width
  Spot { x: event.x * scale, y: event.y * scale }
}

pub fn grab(tower: Tower, handle: Handle, event: PointerEvent) {
  if event.button != 0 or is_stray(event.id) { return }
  if handle != :slider { workshop.perform(:select(tower.plot)) }
  if handle != :body { workshop.begin_trial() }
  @current = Drag { tower, handle, pointer_id: event.id, start: spot_of(event) }
}

pub fn follow(event: PointerEvent) {
  drag = @held else return
  if is_stray(event.id) { return }
  offset = spot_of(event).moved(-drag.start.x, -drag.start.y)
  match drag.handle {
    :body => @current = Drag { ..drag, offset }
    :grip => {
      cut = F64(drag.tower.pipe.cut) - offset.y / units_per_mark
      workshop.try_cut(cut.round().to_int_clamped(0, pipe.longest_cut))
    }
    :slider => {}
  }
}

fn release(pointer_id: Int) {
  if is_stray(pointer_id) { return }
  if @held?.handle == :body and @landing is some(plot) { workshop.move_to(plot) }
  stop()
}

fn interrupt(pointer_id: Int) {
  if not is_stray(pointer_id) { abandon() }
}

// A carried tower goes back, but a pipe keeps its cut.
pub fn stop() {
  workshop.keep_trial()
  @current = none
}

pub fn abandon() {
  workshop.drop_trial()
  @current = none
}
