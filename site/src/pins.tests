// When a pin goes on, when it stays and when it comes off. What a drag does to one is in
// drag_interruptions.tests.
import test_tabs { open_tab }
import ./helpers {
  Ear, back_flute, both_pinned, expect_pins, five_flutes, front_flute, go_to, link, pin, saved,
  select, store_towers, towers,
}
import ./sound/speaker { Speaker }

with test_tabs, Speaker = Ear {}

test "Pin and N each pin and unpin the selected tower, and a held N does so once" {
  tab = open_tab(five_flutes)
  tab.press("n")
  expect_pins(tab, [])
  select(tab, 6, 1)
  tab.click("Pin")
  expect tab.attribute("Pin", "aria-pressed") == "true"
  select(tab, 6, 4)
  expect tab.attribute("Pin", "aria-pressed") == "false"
  tab.key_down("n")
  tab.key_repeat("n")
  tab.key_up("n")
  expect_pins(tab, [back_flute, front_flute])
  tab.click("Pin")
  expect_pins(tab, [back_flute])
  pin(tab, 6, 1)
  expect_pins(tab, [])
}

test "a pin isn't saved, linked or undone, and neither makes a sound nor stops a storm" {
  tab = open_tab(five_flutes)
  select(tab, 6, 4)
  for key in ["x", "ctrl+z"] { tab.press(key) }
  select(tab, 6, 1)
  tab.click("Let the storm in")
  (logbook, plays) = (saved(tab), Speaker.play.calls.size)
  tab.press("n")
  expect tab.is_visible("The storm is playing Three Blind Mice…")
  expect Speaker.play.calls.size == plays and saved(tab) == logbook
  expect link(tab) == five_flutes
  for (button, standing) in [("Redo", 4), ("Undo", 5)] {
    tab.click(button)
    expect towers(tab).size == standing
    expect_pins(tab, [back_flute])
  }
}

test "cutting, turning, moving or pulling down takes off that pin alone, and Undo leaves it off" {
  tab = both_pinned()
  tab.press(each("r", "e", "a", "x"))
  expect link(tab) != five_flutes
  expect_pins(tab, [front_flute])
  tab.click("Undo")
  expect link(tab) == five_flutes
  expect_pins(tab, [front_flute])
}

test "a swap takes a pin off, and choosing the kind or the mouth that it has doesn't" {
  tab = open_tab("/?night=3&towers=fbbme")
  pin(tab, 6, 2)
  for button in ["Horn", "Face south"] { tab.click(button) }
  expect_pins(tab, ["C4 horn facing south, pinned, column 6, row 2"])
  tab.click("Flute")
  expect_pins(tab, [])
}

test "Clear and Undo take off the pins of the towers that go, for good" {
  tab = both_pinned()
  (away, back) = each(("Clear the headland", "Undo"), ("Undo", "Redo"))
  for button in [away, back] { tab.click(button) }
  expect link(tab) == five_flutes
  expect_pins(tab, [])
}

test "the keeper's plan leaves a pin only on a tower that's in it" {
  tab = both_pinned()
  pin(tab, 3, 2)
  for button in ["Show the keeper's plan", "Show me", "Undo"] { tab.click(button) }
  expect_pins(tab, ["D4 flute facing west, pinned, column 3, row 2"])
}

test "pins belong to one tab, follow another's changes, and go with the night or at a reload" {
  tab = both_pinned()
  other = open_tab("/")
  expect_pins(other, [])
  select(other, 6, 4)
  for key in ["e", "ctrl+z"] {
    other.press(key)
    expect_pins(tab, [back_flute])
  }

  // Picking the night that's already open isn't opening another.
  go_to(tab, "Three Blind Mice")
  expect_pins(tab, [back_flute])
  for title in ["Frère Jacques", "Three Blind Mice"] { go_to(tab, title) }
  expect_pins(tab, [])
  pin(tab, 6, 1)
  expect_pins(tab, [back_flute])
  tab.reload()
  expect towers(tab).size == 5
  expect_pins(tab, [])
}

test "a pin comes off when another tab's change is first found by a refused save" {
  tab = both_pinned()
  plan = tab.stored(:local, "logbook/1/towers") else panic("the link's towers were saved")
  store_towers(tab, 1, [], is_heard: false)
  tab.press("e")
  expect towers(tab) == []
  tab.store(:local, "logbook/1/towers", plan)
  expect towers(tab).size == 5
  expect_pins(tab, [])
}
