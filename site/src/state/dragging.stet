// A tower is dragged by its body to move it, or by the grip at its top to cut it.
import ../rules/headland { Tower }
import ../rules/land { Plot }
import ../rules/pipe
import ../scene/projection { Spot }
import ./workshop

// The pointer cuts one mark for each this many units of the picture.
const units_per_mark = 5.0

pub type Handle = body | grip

// `start` is in the window's pixels, and `offset` is in the picture's units.
data Drag { tower: Tower, handle: Handle, pointer_id: Int, start: Spot, offset: Spot = at_rest }

const at_rest = Spot { x: 0.0, y: 0.0 }

var current: Drag? = none

// Another tab may have pulled down the tower meanwhile, and then the drag does nothing more.
live held: Drag? = if workshop.selected?.plot == @current?.tower.plot { @current } else { none }

// Where the carried tower would stand if it were let go.
pub live landing: Plot? = if @current is some(drag) {
  projection.plot_under(foot_of(drag.tower.plot))
} else {
  none
}

// Where to draw the tower from this plot.
pub fn foot_of(plot: Plot) -> Spot {
  offset = if @current is some(drag) and drag.tower.plot == plot { drag.offset } else { at_rest }
  projection.center(plot).moved(offset.x, offset.y)
}

pub fn grab(tower: Tower, handle: Handle, event: PointerEvent) {
  if event.button != 0 { return }
  workshop.select(tower.plot)
  start = Spot { x: event.client_x, y: event.client_y }
  @current = Drag { tower, handle, pointer_id: event.id, start }
}

// The event has to be the whole picture's, since its width gives the scale.
pub fn follow(event: PointerEvent) {
  drag = @held else return
  if drag.pointer_id != event.id { return }
  scale = projection.width / event.width
  offset = Spot {
    x: (event.client_x - drag.start.x) * scale,
    y: (event.client_y - drag.start.y) * scale,
  }

  match drag.handle {
    :body => @current = Drag { ..drag, offset }
    :grip => {
      cut = F64(drag.tower.pipe.cut) - offset.y / units_per_mark
      workshop.cut_to(cut.round().to_int_clamped(0, pipe.longest_cut))
    }
  }
}

pub fn release(event: PointerEvent) {
  if @held is some(drag) {
    if drag.pointer_id != event.id { return }
    if @landing is some(plot) { workshop.move_to(plot) }
  }

  cancel()
}

pub fn cancel() { @current = none }
