import test_tabs { BrowserTab, css, open_tab }
import ./helpers { Ear, raise, towers }
import ./sound/speaker { Speaker }

with test_tabs, Speaker = Ear {}

const field = css(".field")
const unmoved = "G4 flute facing south-west, column 3, row 3"

// The tower's foot is at 376, 346 in the picture, and this holds it 40 above that.
fn holding_a_tower() -> BrowserTab {
  tab = open_tab("/")
  raise(tab, 3, 3)
  raise(tab, 6, 3)
  tab.point_at(field, 376.0, 306.0)
  tab.pointer_down()
  tab
}

test "a dragged tower lands where its foot is, in one step" {
  tab = holding_a_tower()
  tab.point_at(field, 482.0, 306.0)
  tab.point_at(field, 622.0, 244.0)
  expect tab.name_of(css(".turf.landing")) == "Turf, column 5, row 2, 12 knots"
  tab.pointer_up()
  expect tab.is_visible("G4 flute facing south-west, column 5, row 2") and towers(tab).size == 2
  tab.press("ctrl+z")
  expect tab.is_visible(unmoved)
}

test "a tower that's dropped in the sea, off the grid or on another goes back" {
  tab = holding_a_tower()
  tab.point_at(field, each(164.0, 900.0, 694.0), 306.0)
  tab.pointer_up()
  expect tab.is_visible(unmoved) and towers(tab).size == 2
  expect tab.count(css(".tower[transform='translate(376.0 346.0)']")) == 1
}

test "Escape abandons a drag" {
  tab = holding_a_tower()
  tab.point_at(field, 482.0, 306.0)
  tab.press("escape")
  tab.pointer_up()
  expect tab.is_visible(unmoved) and towers(tab).size == 2
}

test "a tower that's pulled down while it's held comes back in its own place" {
  tab = holding_a_tower()
  tab.point_at(field, 482.0, 306.0)
  tab.press("x")
  tab.pointer_up()
  tab.press("ctrl+z")
  expect tab.count(css(".tower[transform='translate(376.0 346.0)']")) == 1
}

test "a touch that's interrupted moves nothing" {
  tab = open_tab("/")
  raise(tab, 3, 3)
  tab.finger_down(field, 376.0, 306.0)
  tab.finger_move(field, 482.0, 306.0)
  expect tab.name_of(css(".turf.landing")) == "Turf, column 4, row 3, 12 knots"
  tab.cancel_touch()
  expect tab.is_visible(unmoved) and tab.count(css(".landing")) == 0
}

test "a finger that brushes the sea doesn't drop the tower that another is carrying" {
  tab = open_tab("/")
  raise(tab, 3, 3)
  tab.finger_down(field, 376.0, 306.0)
  tab.finger_move(field, 482.0, 306.0)
  tab.finger_down(field, 60.0, 500.0, finger: 2)
  tab.finger_up(finger: 2)
  tab.finger_up()
  expect tab.is_visible("G4 flute facing south-west, column 4, row 3")
}

test "only the finger that began a drag steers it or ends it" {
  // These are the tower's body, carried one plot east, and its grip, pulled up by three marks.
  (from, to, outcome) = each(
    ((376.0, 306.0), (482.0, 306.0), "G4 flute facing south-west, column 4, row 3"),
    ((406.0, 259.0), (406.0, 244.0), "E4 flute facing south-west, column 3, row 3"),
  )

  tab = open_tab("/")
  raise(tab, 3, 3)
  tab.finger_down(field, from.0, from.1)
  tab.finger_down(field, 728.0, 284.0, finger: 2)
  tab.finger_move(field, 60.0, 500.0, finger: 2)
  lifts_first = each(true, false)
  if lifts_first { tab.finger_up(finger: 2) }
  tab.finger_move(field, to.0, to.1)
  tab.finger_up()
  if not lifts_first { tab.finger_up(finger: 2) }
  expect tab.is_visible(outcome) and towers(tab).size == 1
}

test "pulling the grip up lengthens the pipe, as far as it can go" {
  tab = open_tab("/")
  raise(tab, 3, 3)
  tab.point_at(field, 406.0, 259.0)
  tab.pointer_down()
  tab.point_at(field, 500.0, 244.0)
  expect towers(tab) == ["E4"]
  tab.point_at(field, 500.0, 10.0)
  tab.pointer_up()
  expect tab.is_visible("G3 flute facing south-west, column 3, row 3")
}

test "Escape puts back the length from before a pull, and leaves Redo" {
  tab = open_tab("/")
  raise(tab, 3, 3)
  tab.press("e")
  tab.click("Undo")
  tab.point_at(field, 406.0, 259.0)
  tab.pointer_down()
  tab.point_at(field, 406.0, 244.0)
  expect towers(tab) == ["E4"]
  tab.press("escape")
  tab.pointer_up()
  expect tab.is_visible(unmoved)
  tab.click("Redo")
  expect tab.is_visible("G4 flute facing west, column 3, row 3")
}

test "a pull that the browser interrupts is neither a step nor saved" {
  tab = open_tab("/")
  raise(tab, 3, 3)
  tab.finger_down(field, 406.0, 259.0)
  tab.finger_move(field, 406.0, 244.0)
  expect towers(tab) == ["E4"]
  tab.cancel_touch()
  expect towers(tab) == ["G4"]
  if each(true, false) {
    tab.click("Undo")
    expect towers(tab) == []
  } else {
    tab.reload()
    expect towers(tab) == ["G4"]
  }
}

test "the keys cut, turn and move a tower, which hops over others and stops at the edge" {
  tab = open_tab("/")
  for key in ["r", "e", "w", "x"] { tab.press(key) }
  raise(tab, 3, 3)
  raise(tab, 4, 3)
  for key in ["r", "r", "r", "f", "e", "e", "q", "a", "a", "w"] { tab.press(key) }
  expect tab.is_visible("F4 flute facing west, column 2, row 2") and tab.is_visible(unmoved)
  tab.press("p")
  expect tab.is_visible("Stop the storm")
}

test "the arrows go round the gusts, unless the length slider has the focus" {
  tab = open_tab("/")
  raise(tab, 3, 3)
  tab.press("left")
  expect tab.is_visible("Gust 7 wants C4")
  tab.press_in("Length", "right")
  expect tab.is_visible("Gust 7 wants C4") and towers(tab) == ["F♯4"]
}

test "typing to find a night in the list doesn't work on the selected tower" {
  tab = open_tab("/")
  raise(tab, 3, 3)
  tab.click(css("#nights"))
  for key in ["d", "r", "x"] { tab.press(key) }
  expect tab.is_visible(unmoved)
}

test "holding P lets the storm in once, while holding R goes on cutting" {
  tab = open_tab("/")
  raise(tab, 3, 3)
  tab.key_down("r")
  tab.key_repeat("r")
  tab.key_up("r")
  expect towers(tab) == ["F4"]
  tab.key_down("p")
  for _ in 0..3 { tab.key_repeat("p") }
  expect tab.is_visible("Stop the storm")
}
