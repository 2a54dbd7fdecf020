// A tower is dragged by its body to move it, or by the grip at its top to cut it.
import ../rules/headland { Tower }
import ../rules/land { Plot }
import ../rules/pipe
import ../scene/projection { Spot }
import ./workshop

// The pointer cuts one mark for each this many units of the picture.
const units_per_mark = 5.0

pub type Handle = body | grip

// `start` and `offset` are in the picture's units, so they hold good if the page is scrolled.
data Drag { tower: Tower, handle: Handle, pointer_id: Int, start: Spot, offset: Spot = at_rest }

const at_rest = Spot { x: 0.0, y: 0.0 }

var current: Drag? = none

// Another tab may have pulled down the tower meanwhile, or other work may have kept the cut. Then
// the drag does nothing more.
live held: Drag? = if @current is some(drag)
    and workshop.selected?.plot == drag.tower.plot
    and (drag.handle == :body or workshop.trial is not none) {
  drag
} else {
  none
}

fn is_stray(event: PointerEvent) -> Bool { @held is some(drag) and drag.pointer_id != event.id }

// Where the carried tower would stand if it were let go.
pub live landing: Plot? = if @current is some(drag) {
  projection.plot_under(foot_of(drag.tower.plot))
} else {
  none
}

// Where to draw the tower from this plot.
pub fn foot_of(plot: Plot) -> Spot {
  offset = if @current is some(drag) and drag.tower.plot == plot { drag.offset } else { at_rest }
  projection.center(plot).moved(offset.x, offset.y)
}

// The event's element has to have the whole picture's box.
pub fn spot_of(event: PointerEvent) -> Spot {
  scale = projection.width / event.width
  Spot { x: event.x * scale, y: event.y * scale }
}

pub fn grab(tower: Tower, handle: Handle, event: PointerEvent) {
  if event.button != 0 or is_stray(event) { return }
  workshop.select(tower.plot)
  if handle == :grip { workshop.begin_trial() }
  @current = Drag { tower, handle, pointer_id: event.id, start: spot_of(event) }
}

pub fn follow(event: PointerEvent) {
  drag = @held else return
  if is_stray(event) { return }
  offset = spot_of(event).moved(-drag.start.x, -drag.start.y)
  match drag.handle {
    :body => @current = Drag { ..drag, offset }
    :grip => {
      cut = F64(drag.tower.pipe.cut) - offset.y / units_per_mark
      workshop.cut_to(cut.round().to_int_clamped(0, pipe.longest_cut))
    }
  }
}

pub fn release(event: PointerEvent) {
  if is_stray(event) { return }
  if @held?.handle == :body and @landing is some(plot) { workshop.move_to(plot) }
  stop()
}

pub fn interrupt(event: PointerEvent) {
  if not is_stray(event) { abandon() }
}

// A carried tower goes back, but a pipe keeps its cut.
pub fn stop() {
  workshop.keep_trial()
  @current = none
}

pub fn abandon() {
  workshop.drop_trial()
  @current = none
}
