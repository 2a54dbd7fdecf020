// When a pin goes on, when it stays and when it comes off.
import test_tabs { BrowserTab, css, open_tab }
import ./helpers {
  Ear, expect_pins, five_flutes, go_to, link, pin, saved, select, store_towers, towers,
}
import ./sound/speaker { Speaker }

with test_tabs, Speaker = Ear {}

const back_flute = "E4 flute facing south-west, pinned, column 6, row 1"
const front_flute = "E4 flute facing south-west, pinned, column 6, row 4"

// The flute at the back is left selected.
fn both_pinned() -> BrowserTab {
  tab = open_tab(five_flutes)
  for row in [4, 1] { pin(tab, 6, row) }
  expect_pins(tab, [back_flute, front_flute])
  tab
}

test "Pin and N each pin and unpin the selected tower, and a held N does so once" {
  tab = open_tab(five_flutes)
  tab.press("n")
  expect_pins(tab, [])
  select(tab, 6, 1)
  tab.click("Pin")
  expect tab.attribute("Pin", "aria-pressed") == "true"
  select(tab, 6, 4)
  expect tab.attribute("Pin", "aria-pressed") == "false"
  tab.key_down("n")
  tab.key_repeat("n")
  tab.key_up("n")
  expect_pins(tab, [back_flute, front_flute])
  tab.click("Pin")
  expect_pins(tab, [back_flute])
  pin(tab, 6, 1)
  expect_pins(tab, [])
}

test "a pin isn't saved, linked or undone, and neither makes a sound nor stops a storm" {
  tab = open_tab(five_flutes)
  select(tab, 6, 4)
  for key in ["x", "ctrl+z"] { tab.press(key) }
  select(tab, 6, 1)
  tab.click("Let the storm in")
  (logbook, plays) = (saved(tab), Speaker.play.calls.size)
  tab.press("n")
  expect tab.is_visible("The storm is playing Three Blind Mice…")
  expect Speaker.play.calls.size == plays and saved(tab) == logbook
  expect link(tab) == five_flutes
  for (button, standing) in [("Redo", 4), ("Undo", 5)] {
    tab.click(button)
    expect towers(tab).size == standing
    expect_pins(tab, [back_flute])
  }
}

test "cutting, turning, moving or pulling down takes off that pin alone, and Undo leaves it off" {
  tab = both_pinned()
  tab.press(each("r", "e", "a", "x"))
  expect link(tab) != five_flutes
  expect_pins(tab, [front_flute])
  tab.click("Undo")
  expect link(tab) == five_flutes
  expect_pins(tab, [front_flute])
}

test "a swap takes a pin off, and choosing the kind or the mouth that it has doesn't" {
  tab = open_tab("/?night=3&towers=fbbme")
  pin(tab, 6, 2)
  for button in ["Horn", "Face south"] { tab.click(button) }
  expect_pins(tab, ["C4 horn facing south, pinned, column 6, row 2"])
  tab.click("Flute")
  expect_pins(tab, [])
}

test "Clear and Undo take off the pins of the towers that go, for good" {
  tab = both_pinned()
  (away, back) = each(("Clear the headland", "Undo"), ("Undo", "Redo"))
  for button in [away, back] { tab.click(button) }
  expect link(tab) == five_flutes
  expect_pins(tab, [])
}

test "the keeper's plan leaves a pin only on a tower that's in it" {
  tab = both_pinned()
  pin(tab, 3, 2)
  for button in ["Show the keeper's plan", "Show me", "Undo"] { tab.click(button) }
  expect_pins(tab, ["D4 flute facing west, pinned, column 3, row 2"])
}

type Handle = body | grip

// This carries the flute at the back one plot west, or pulls it to C♯4, and doesn't let go.
fn drag(tab: BrowserTab, handle: Handle) {
  (from, to) = match handle {
    :body => ((762.0, 150.0), (656.0, 150.0))
    :grip => ((792.0, 122.0), (792.0, 107.0))
  }

  tab.point_at(css(".field"), from.0, from.1)
  tab.pointer_down()
  tab.point_at(css(".field"), to.0, to.1)
  expect tab.count(css(".landing")) == 1 and towers(tab).has("C♯4") == (handle == :grip)
}

test "a drag keeps the pin if it's abandoned, and not if it's let go" {
  handle = each(Handle.body, Handle.grip)
  tab = both_pinned()
  drag(tab, handle)
  tab.press("escape")
  tab.pointer_up()
  expect_pins(tab, [back_flute, front_flute])

  select(tab, 6, 1)
  drag(tab, handle)
  tab.pointer_up()
  expect_pins(tab, [front_flute])
}

test "a pin comes off even if one key both keeps a cut and undoes it" {
  tab = both_pinned()
  drag(tab, :grip)
  tab.press("ctrl+z")
  tab.pointer_up()
  expect link(tab) == five_flutes
  expect_pins(tab, [front_flute])
}

test "N during a pull keeps the cut, and pins the pipe as it's cut" {
  tab = open_tab(five_flutes)
  select(tab, 6, 1)
  drag(tab, :grip)
  tab.press("n")
  tab.pointer_up()
  expect_pins(tab, ["C♯4 flute facing south-west, pinned, column 6, row 1"])
}

test "pins belong to one tab, follow another's changes, and go with the night or at a reload" {
  tab = both_pinned()
  other = open_tab("/")
  expect_pins(other, [])
  select(other, 6, 4)
  for key in ["e", "ctrl+z"] {
    other.press(key)
    expect_pins(tab, [back_flute])
  }

  // Picking the night that's already open isn't opening another.
  go_to(tab, "Three Blind Mice")
  expect_pins(tab, [back_flute])
  for title in ["Frère Jacques", "Three Blind Mice"] { go_to(tab, title) }
  expect_pins(tab, [])
  pin(tab, 6, 1)
  expect_pins(tab, [back_flute])
  tab.reload()
  expect towers(tab).size == 5
  expect_pins(tab, [])
}

test "a pin comes off when another tab's change is first found by a refused save" {
  tab = both_pinned()
  plan = tab.stored(:local, "logbook/1/towers") else panic("the link's towers were saved")
  store_towers(tab, 1, [], is_heard: false)
  tab.press("e")
  expect towers(tab) == []
  tab.store(:local, "logbook/1/towers", plan)
  expect towers(tab).size == 5
  expect_pins(tab, [])
}
