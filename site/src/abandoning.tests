// A drag changes nothing for good until it's let go.
import test_tabs { BrowserTab, css, open_tab, wait }
import ./helpers { Ear, advice, ask_twice, open_phone, raise, saved, select, three_flutes, towers }
import ./sound/speaker { Speaker }

with test_tabs, Speaker = Ear {}

// All that can be dragged.
type Handle = body | grip | slider

// Each holds the G4 flute on column 3, row 3. The grip and the slider then take it to E4.
table path(handle: Handle) -> (Text, (F64, F64), (F64, F64)) {
  :body   => (css(".field"), (376.0, 306.0), (482.0, 306.0))
  :grip   => (css(".field"), (406.0, 259.0), (406.0, 244.0))
  :slider => ("Length", (90.0, 12.0), (125.0, 12.0))
}

fn drag_by_mouse(tab: BrowserTab, handle: Handle) {
  (target, from, to) = path(handle)
  tab.point_at(target, from.0, from.1)
  tab.pointer_down()
  tab.point_at(target, to.0, to.1)
  expect_under_way(tab, handle)
}

fn drag_by_finger(tab: BrowserTab, handle: Handle) {
  (target, from, to) = path(handle)
  tab.finger_down(target, from.0, from.1)
  tab.finger_move(target, to.0, to.1)
  expect_under_way(tab, handle)
}

fn expect_under_way(tab: BrowserTab, handle: Handle) {
  if handle == :body {
    expect tab.count(css(".tower[transform='translate(482.0 346.0)']")) == 1
  } else {
    expect towers(tab) == ["E4"] and tab.texts(css(".length")) == ["7.1 m"]
  }
}

// This leaves a G4 flute that faces south-west, with one step to undo and two to redo.
fn tab_with_steps() -> BrowserTab {
  tab = open_tab("/")
  raise(tab, 3, 3)
  for key in ["e", "f", "ctrl+z", "ctrl+z"] { tab.press(key) }
  tab
}

// The towers now, and after each press of Undo or Redo for as long as it can be pressed.
fn steps(tab: BrowserTab, button: Str) -> List<Text> {
  var seen = List<Text>()
  loop {
    seen.push(
      tab.texts(css(".report tbody :is(td, th):is(:nth-child(1), :nth-child(3))")).join(" ")
    )
    if tab.is_disabled(button) { return seen }
    tab.click(button)
  }
}

const raised = "G4 flute SW, head-on"

type Abandoning = escape | canceled_touch

test "whatever is dragged, abandoning it leaves the towers, the logbook, Undo and Redo alone" {
  set_time_limit(120s)
  handle = each(Handle.body, Handle.grip, Handle.slider)
  tab = tab_with_steps()
  logbook = saved(tab)
  match each(Abandoning.escape, Abandoning.canceled_touch) {
    :escape => {
      drag_by_mouse(tab, handle)
      tab.press("escape")
      tab.point_at(css(".field"), 588.0, 200.0)
      tab.pointer_up()
    }
    :canceled_touch => {
      drag_by_finger(tab, handle)
      tab.cancel_touch()
    }
  }

  expect saved(tab) == logbook
  expect steps(tab, "Redo") == [raised, "G4 flute W, glancing", "G♯4 flute W, glancing"]
  expect steps(tab, "Undo").size == 4 and towers(tab) == []
}

test "a pull that's let go is saved as one step, and isn't sounded again" {
  handle = each(Handle.grip, Handle.slider)
  tab = tab_with_steps()
  by_mouse = each(true, false)
  if by_mouse { drag_by_mouse(tab, handle) } else { drag_by_finger(tab, handle) }
  sounds = Speaker.play.calls
  expect sounds.last()?.args.cues[0].tones.map(tone => tone.pitch) == [64]
  if by_mouse { tab.pointer_up() } else { tab.finger_up() }
  expect Speaker.play.calls.size == sounds.size
  expect towers(open_tab("/")) == ["E4"] and tab.is_disabled("Redo")
  expect steps(tab, "Undo") == ["E4 flute SW, head-on", raised, ""]
}

test "a pull that's let go where it began is no step" {
  tab = tab_with_steps()
  drag_by_mouse(tab, :grip)
  tab.point_at(css(".field"), 406.0, 259.0)
  tab.pointer_up()
  expect tab.is_enabled("Redo") and steps(tab, "Undo") == [raised, ""]
}

test "any other work ends a pull and keeps its cut, as a step of its own" {
  tab = tab_with_steps()
  drag_by_finger(tab, :grip)
  if each(true, false) { tab.press("e") } else { tab.press_in("Face west", "enter") }
  tab.finger_move(css(".field"), 406.0, 200.0)
  tab.cancel_touch()
  expect steps(tab, "Undo") == ["E4 flute W, glancing", "E4 flute SW, head-on", raised, ""]
}

test "a storm that's let in during a pull plays on, with the cut kept" {
  tab = tab_with_steps()
  drag_by_mouse(tab, :grip)
  tab.press("p")
  tab.pointer_up()
  wait(20s)
  expect tab.texts(css(".names .played")) == ["E4", "E4"] and towers(open_tab("/")) == ["E4"]
}

test "a second finger on a tower doesn't stop a pull from being abandoned" {
  tab = tab_with_steps()
  drag_by_finger(tab, :grip)
  tab.finger_down(css(".field"), 376.0, 306.0, finger: 2)
  tab.cancel_touch()
  expect steps(tab, "Undo") == [raised, ""]
}

test "what another tab builds during a pull is kept, however the pull ends" {
  tab = tab_with_steps()
  drag_by_mouse(tab, :grip)
  other = open_tab("/")
  raise(other, 5, 2)
  (is_abandoned, note) = each((true, "G4"), (false, "E4"))
  if is_abandoned { tab.press("escape") }
  tab.pointer_up()
  expect towers(tab) == ["G4", note] and towers(other) == ["G4", note]
}

test "the keeper's advice outlasts a canceled drag, but not one that's let go" {
  set_time_limit(120s)
  tab = tab_with_steps()
  ask_twice(tab)
  drag_by_finger(tab, each(Handle.body, Handle.grip, Handle.slider))
  is_canceled = each(true, false)
  if is_canceled { tab.cancel_touch() } else { tab.finger_up() }
  expect tab.is_visible("Do it") == is_canceled
}

test "in the middle of a pull, Do it only keeps the cut, and an ask is about the new length" {
  tab = tab_with_steps()
  ask_twice(tab)
  drag_by_finger(tab, :grip)
  if each(true, false) { tab.press_in("Do it", "enter") }
  tab.press("k")
  tab.finger_up()
  expect advice(tab)[0].starts_with("Look at the empty plot")
  tab.click(css("#gust-1"))
  expect steps(tab, "Undo") == ["E4 flute SW, head-on", raised, ""]
}

test "turning a phone abandons a drag of the slider, and later cuts are saved" {
  tab = open_phone(three_flutes)
  select(tab, 3, 2)
  slider = tab.bounding_box(css("[type=range]"))
  tab.finger_down("Length", slider.width * 0.62, slider.height / 2.0)
  tab.finger_move("Length", slider.width * 0.9, slider.height / 2.0)
  expect towers(tab) == ["G♯3", "C4", "E4"]
  tab.resize(800, 390)
  if each(true, false) { tab.finger_up() } else { tab.cancel_touch() }
  expect towers(tab) == ["D4", "C4", "E4"]
  for _ in 0..2 { tab.tap("Shorter") }
  expect towers(tab) == ["E4", "C4", "E4"]
  tab.reload()
  expect towers(tab) == ["E4", "C4", "E4"]
}
