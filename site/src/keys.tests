// The game's own keys.
import test_tabs { open_tab }
import ./helpers { Ear, raise, towers }
import ./sound/speaker { Speaker }

with test_tabs, Speaker = Ear {}

test "the keys cut, turn and move a tower, which hops over others and stops at the edge" {
  tab = open_tab("/")
  for key in ["r", "e", "w", "x"] { tab.press(key) }
  raise(tab, 3, 3)
  raise(tab, 4, 3)
  for key in ["r", "r", "r", "f", "e", "e", "q", "a", "a", "w"] { tab.press(key) }
  expect tab.is_visible("F4 flute facing west, column 2, row 2")
    and tab.is_visible("G4 flute facing south-west, column 3, row 3")
  tab.press("p")
  expect tab.is_visible("Stop the storm")
}

test "the arrows go round the gusts, unless the length slider has the focus" {
  tab = open_tab("/")
  raise(tab, 3, 3)
  tab.press("left")
  expect tab.is_visible("Gust 7 wants C4")
  tab.press_in("Length", "right")
  expect tab.is_visible("Gust 7 wants C4") and towers(tab) == ["F♯4"]
}

test "holding P lets the storm in once, while holding R goes on cutting" {
  tab = open_tab("/")
  raise(tab, 3, 3)
  tab.key_down("r")
  tab.key_repeat("r")
  tab.key_up("r")
  expect towers(tab) == ["F4"]
  tab.key_down("p")
  for _ in 0..3 { tab.key_repeat("p") }
  expect tab.is_visible("Stop the storm")
}
