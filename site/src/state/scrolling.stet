// What's below the picture shrinks and grows as towers are worked on. A browser scrolls back if its
// page no longer reaches the foot of the window, which would move the plots.
import page

// While the picture is in sight, the page is kept at least this long, in pixels.
pub var least_height = 0.0

task follow_window {
  loop {
    await Window.wait_for(["scroll", "resize"])
    game = page.rect(".game") else continue
    stage = page.rect("#stage") else continue
    is_needed = game.y < 0.0 and stage.y + stage.height > 0.0

    // A phone can be pulled past the page's end, which mustn't lengthen it.
    @least_height = if is_needed { min(F64(Window.size().1) - game.y, game.height) } else { 0.0 }
  }
}
