// What's below the picture shrinks and grows as towers are worked on. A browser scrolls back if its
// page no longer reaches the foot of the window, which would move the plots.
import browser
import page

// While the picture is in sight, the page is kept at least this long, in pixels.
pub var least_height = 0.0

fn needed_height() -> F64? {
  if window.scroll_y <= 0.0 { return none }
  (game, stage) = (try page.rect(".game"), try page.rect("#stage"))
  if stage.y + stage.height <= 0.0 { return none }

  // A phone can be pulled past the page's end, which mustn't lengthen it.
  min(F64(Window.size().1) - game.y, game.height)
}

// Scrolling counts as input. A wait for "scroll" itself would send every page test to Chromium.
task follow_input {
  loop {
    _ = await Window.wait_for_input(takes_escape: false)
    @least_height = needed_height() else 0.0
  }
}
