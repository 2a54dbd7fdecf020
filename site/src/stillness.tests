// The plots stay where they are on the screen while towers are worked on.
import test_tabs { BoundingBox, BrowserTab, css }
import ./helpers { Ear, open_at, three_flutes, towers, turf }
import ./sound/speaker { Speaker }

with test_tabs, Speaker = Ear {}

const field = css(".field")

fn plots(tab: BrowserTab) -> List<BoundingBox> { tab.bounding_boxes(css(".turf rect")) }

test "on a laptop, a tower is dragged and another raised, and no plot moves" {
  set_time_limit(120s)
  (width, height) = each((1280, 720), (1366, 650), (1536, 730), (1024, 768), (1366, 768))
  tab = open_at(width, height, three_flutes)
  at_first = plots(tab)
  tab.point_at(field, 410.0, 284.0)
  tab.pointer_down()
  expect plots(tab) == at_first
  tab.point_at(field, 482.0, 346.0)
  tab.pointer_up()
  expect tab.is_visible("D4 flute facing west, column 4, row 3") and plots(tab) == at_first
  tab.press("escape")
  expect plots(tab) == at_first
  tab.click(turf(5, 4))
  expect towers(tab).size == 4 and plots(tab) == at_first
}
