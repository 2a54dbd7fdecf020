// The plots stay where they are on the screen while towers are worked on. These tests' Chromium
// has no scroll bar, so test/scroll_bar.mjs tries that.
import test_tabs { BoundingBox, BrowserTab, css, open_tab }
import ./drag_helpers { Flute, d4_flute, foot, grip, mouse_drag, mouse_move }
import ./helpers { Ear, advice, open_at, play_storm, raise, three_flutes, towers, turf }
import ./sound/speaker { Speaker }

with test_tabs, Speaker = Ear {}

fn plots(tab: BrowserTab) -> List<BoundingBox> { tab.bounding_boxes(css(".turf rect")) }

test "on a laptop, a tower is dragged and another raised, and no plot moves" {
  set_time_limit(120s)
  (width, height) = each((1280, 720), (1366, 650), (1536, 730), (1024, 768), (1366, 768))
  tab = open_at(width, height, three_flutes, is_calm: true)
  at_first = plots(tab)
  mouse_drag(tab, [foot(3, 2)])
  expect plots(tab) == at_first
  mouse_move(tab, foot(4, 3))
  tab.pointer_up()
  expect tab.is_visible("D4 flute facing west, column 4, row 3") and plots(tab) == at_first
  tab.press("escape")
  expect plots(tab) == at_first
  tab.click(turf(5, 4))
  expect towers(tab).size == 4 and plots(tab) == at_first
}

// The window is made a little lower than the page, so that the picture stays in sight.
fn scroll_to_the_end(tab: BrowserTab, width: Int) {
  tab.resize(width, 4000)
  height = tab.bounding_box(css(".game")).height.ceil().to_int() else panic("a page has a height")
  tab.resize(width, height - 40)
  tab.scroll_by(css(".storm"), 0.0, 500.0)
  expect tab.bounding_box(css(".game")).y < -30.0
}

// Each of these leaves the page ready for the next.
type Work =
  | deselect
  | press
  | carry
  | drop
  | pull_grip
  | keep_cut
  | raise
  | pull_down
  | undo
  | clear

fn work(tab: BrowserTab, job: Work) {
  match job {
    :deselect => tab.press("escape")
    :press => mouse_drag(tab, [foot(3, 2)])
    :carry => mouse_move(tab, foot(4, 3))
    :drop | :keep_cut => tab.pointer_up()
    :pull_grip => {
      dropped = Flute { ..d4_flute, column: 4, row: 3 }
      mouse_drag(tab, [grip(dropped, 12), grip(dropped, 16)])
    }
    :raise => tab.click(turf(5, 4))
    :pull_down => tab.press("x")
    :undo => tab.press("ctrl+z")
    :clear => for _ in 0..4 { tab.press("ctrl+z") }
  }
}

test "in any window, however it's scrolled, no work on the towers moves a plot" {
  set_time_limit(120s)
  width = each(390, 768, 1024, 1920)
  tab = open_at(width, 650, three_flutes, is_calm: true)
  tab.set_frame_rate(4)

  // A verdict and a selected tower both take room, which the work then gives back.
  play_storm(tab)
  tab.click(css(".base-note", text: "C4"))
  if each(false, true) { scroll_to_the_end(tab, width) }
  at_first = plots(tab)
  for job in Work.all {
    work(tab, job)
    expect (job, plots(tab)) == (job, at_first)
    if job == :keep_cut {
      expect tab.is_visible("A♯3 flute facing west, column 4, row 3")
    }
  }

  expect towers(tab) == []
}

test "a carried tower stays under the pointer if the page is scrolled" {
  tab = open_at(1280, 720, three_flutes, is_calm: true)
  work(tab, :press)
  tab.scroll_by(css(".field"), 0.0, 60.0)
  expect tab.bounding_box(css(".game")).y == -60.0
  for job in [Work.carry, Work.drop] { work(tab, job) }
  expect tab.is_visible("D4 flute facing west, column 4, row 3")
}

test "advice that goes during a drag moves no plot" {
  set_time_limit(120s)
  width = each(390, 1024)
  tab = open_at(width, 650, three_flutes, is_calm: true)
  tab.press("k")
  scroll_to_the_end(tab, width)
  work(tab, :press)
  at_first = plots(tab)
  expect advice(tab) == ["Now let the storm in."]
  raise(open_tab("/"), 6, 4)
  expect advice(tab) == [] and plots(tab) == at_first
  for job in [Work.carry, Work.drop] { work(tab, job) }
  expect tab.is_visible("D4 flute facing west, column 4, row 3")
}
