// Finds what a press on the picture is on. A browser hands a finger's events to whichever plot is
// nearest, and moves its click there. So only the spot where it came down can be trusted.
import browser
import ../rules/land { Plot }
import ../scene/projection
import ./dragging { Handle }
import ./tonight
import ./workshop

// The latest press. A finger that isn't on a tower is on a plot, if that's turf.
type Press = mouse | finger(Plot?)

var latest = Press.mouse

pub fn part_id(plot: Plot, handle: Handle) -> HtmlName {
  "part-{handle.name}-{plot.column}-{plot.row}"
}

// The event's element has to have the whole picture's box.
pub fn press(event: PointerEvent) {
  is_finger = event.touch or event.pen
  pressed = if is_finger {
    document.element_from_point(event.client_x, event.client_y)
  } else {
    browser.event_of(event.handle)?.target?.as<Element>()
  }

  @latest = if is_finger { :finger(none) } else { :mouse }
  id = pressed?.closest(".part")?.id
  for tower in copy workshop.shown.towers {
    for handle in [Handle.body, Handle.grip] {
      if id == part_id(tower.plot, handle) { return dragging.grab(tower, handle, event) }
    }
  }

  if is_finger and projection.plot_under(dragging.spot_of(event)) is some(plot) {
    if tonight.night.land.turf.has(plot) { @latest = :finger(plot) }
  }
}

// A screen reader may click a plot with no press before it.
fn is_tap(click: PointerEvent) -> Bool { @latest is :finger(_) and click.click_count > 0 }

pub fn click_plot(plot: Plot, click: PointerEvent) {
  if not is_tap(click) { workshop.choose(plot) }
}

pub fn click_picture(click: PointerEvent) {
  if is_tap(click) and @latest is :finger(some(plot)) { workshop.choose(plot) }
}
