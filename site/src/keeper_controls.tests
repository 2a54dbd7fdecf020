// Asking the keeper and answering him: by keys or a screen reader, and what that does to the sound
// and to Undo.
import test_tabs { css, open_tab, wait }
import ./helpers { Ear, advice, ask_twice, expect_whole_step, nearly_there, raise, saved, towers }
import ./sound/speaker { Speaker }

with test_tabs, Speaker = Ear {}

test "each ask stops a storm or the tune, and makes no sound" {
  tab = open_tab(nearly_there)
  sound = each("Let the storm in", "Hear the tune")
  for _ in 0..3 {
    tab.click(sound)
    wait(1s)
    (plays, hushes) = (Speaker.play.calls.size, Speaker.hush.calls.size)
    tab.press("k")
    expect tab.is_visible(sound) and Speaker.hush.calls.size == hushes + 1
    wait(20s)
    expect Speaker.play.calls.size == plays and tab.count(css(".tally")) == 0
  }
}

test "asking leaves the logbook, Undo and Redo alone" {
  tab = open_tab("/")
  raise(tab, 3, 3)
  for key in ["r", "ctrl+z"] { tab.press(key) }
  logbook = saved(tab)
  for key in ["k", "k", "k", "escape"] { tab.press(key) }
  expect saved(tab) == logbook
  tab.click("Redo")
  expect towers(tab) == ["F♯4"] and tab.is_disabled("Redo")
  for _ in 0..2 { tab.click("Undo") }
  expect towers(tab) == [] and tab.is_disabled("Undo")
}

test "his cut is an Undo step of its own, between two of the builder's" {
  tab = open_tab("/")
  raise(tab, 3, 3)
  for key in ["r", "k", "k"] { tab.press(key) }
  tab.click("Do it")
  tab.press("r")
  for note in ["D♯4", "E4", "F♯4", "G4"] {
    expect towers(tab) == [note]
    tab.click("Undo")
  }
}

test "he can be asked, obeyed and sent away by keyboard alone" {
  tab = open_tab(nearly_there)
  (start, key) = each(("Ask the keeper", "enter"), (css("#gust-3"), "k"), (css("#nights"), "k"))
  tab.focus(start)
  for _ in 0..3 { tab.press(key) }
  expect_whole_step(tab)
  tab.press("tab")
  expect tab.is_focused("Do it")
  tab.press("enter")
  expect tab.is_visible("F4 horn facing south-west, column 3, row 2")
  expect tab.is_focused("Ask the keeper")

  tab.press("enter")
  expect advice(tab) == ["Now let the storm in."]
  tab.press_in("Close the advice", "enter")
  expect advice(tab) == [] and tab.is_focused("Ask the keeper")
}

test "a K that's held down gives only the nudge" {
  tab = open_tab(nearly_there)
  tab.key_down("k")
  tab.key_repeat("k")
  expect advice(tab)[1] == "Ask me again for the whole step."
}

test "a screen reader has the status before he speaks, and finds only his words in it" {
  tab = open_tab(nearly_there)
  status = css(".keeper [role=status]")
  expect tab.attribute(status, "role") == "status" and advice(tab) == []
  ask_twice(tab)
  expect advice(tab).size == 2 and tab.count(css(".keeper [role=status] button")) == 0
}
