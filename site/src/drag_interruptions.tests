// Drags that something else ends or comes in the middle of. A drag changes only what it took hold
// of, and what's shown afterward is what's saved.
import test_tabs { BrowserTab, css, open_tab, wait }
import ./drag_helpers {
  Flute, Handle, body, d4_flute, drag_g4_by_finger, drag_g4_by_mouse, finger_drag, finger_move,
  foot, g4_flute, g4_path, grip, holding_a_tower, is_drawn_at, mouse_drag, mouse_move, path, raised,
  steps, tab_with_steps, thumb, unmoved,
}
import ./helpers {
  Ear, advice, ask_twice, back_flute, both_pinned, expect_pins, five_flutes, front_flute, link,
  open_at, open_phone, raise, saved, select, three_flutes, towers,
}
import ./rules/pipe { Pipe }
import ./sound/speaker { Speaker }

with test_tabs, Speaker = Ear {}

test "Escape abandons a drag" {
  tab = holding_a_tower()
  mouse_move(tab, body(4, 3))
  tab.press("escape")
  tab.pointer_up()
  expect tab.is_visible(unmoved) and towers(tab).size == 2
}

test "a tower that's pulled down while it's held comes back in its own place" {
  tab = holding_a_tower()
  mouse_move(tab, body(4, 3))
  tab.press("x")
  tab.pointer_up()
  tab.press("ctrl+z")
  expect is_drawn_at(tab, 3, 3)
}

test "a touch that's interrupted moves nothing" {
  tab = open_tab("/")
  raise(tab, 3, 3)
  finger_drag(tab, g4_path(tab, :body))
  expect tab.name_of(css(".turf.landing")) == "Turf, column 4, row 3, 12 knots"
  tab.cancel_touch()
  expect tab.is_visible(unmoved) and tab.count(css(".landing")) == 0
}

test "Escape puts back the length from before a pull, and leaves Redo" {
  tab = open_tab("/")
  raise(tab, 3, 3)
  tab.press("e")
  tab.click("Undo")
  mouse_drag(tab, g4_path(tab, :grip))
  expect towers(tab) == ["E4"]
  tab.press("escape")
  tab.pointer_up()
  expect tab.is_visible(unmoved)
  tab.click("Redo")
  expect tab.is_visible("G4 flute facing west, column 3, row 3")
}

test "a pull that the browser interrupts is neither a step nor saved" {
  tab = open_tab("/")
  raise(tab, 3, 3)
  finger_drag(tab, g4_path(tab, :grip))
  expect towers(tab) == ["E4"]
  tab.cancel_touch()
  expect towers(tab) == ["G4"]
  if each(true, false) {
    tab.click("Undo")
    expect towers(tab) == []
  } else {
    tab.reload()
    expect towers(tab) == ["G4"]
  }
}

type Abandoning = escape | canceled_touch

test "whatever is dragged, abandoning it leaves the towers, the logbook, Undo and Redo alone" {
  set_time_limit(120s)
  handle = each(Handle.body, Handle.grip, Handle.slider)
  tab = tab_with_steps()
  logbook = saved(tab)
  match each(Abandoning.escape, Abandoning.canceled_touch) {
    :escape => {
      drag_g4_by_mouse(tab, handle)
      tab.press("escape")
      mouse_move(tab, foot(4, 1).up(22.0))
      tab.pointer_up()
    }
    :canceled_touch => {
      drag_g4_by_finger(tab, handle)
      tab.cancel_touch()
    }
  }

  expect saved(tab) == logbook
  expect steps(tab, "Redo") == [raised, "G4 flute W, glancing", "G♯4 flute W, glancing"]
  expect steps(tab, "Undo").size == 4 and towers(tab) == []
}

test "any other work ends a pull and keeps its cut, as a step of its own" {
  tab = tab_with_steps()
  drag_g4_by_finger(tab, :grip)
  if each(true, false) { tab.press("e") } else { tab.press_in("Face west", "enter") }
  finger_move(tab, grip(g4_flute, 19))
  tab.cancel_touch()
  expect steps(tab, "Undo") == ["E4 flute W, glancing", "E4 flute SW, head-on", raised, ""]
}

test "a tower is still carried after work at the workbench, but not once another is selected" {
  tab = holding_a_tower()
  mouse_move(tab, body(4, 3))
  is_left_behind = each(false, true)
  if is_left_behind { select(tab, 6, 3) } else { tab.press_in("Face west", "enter") }
  tab.pointer_up()
  expect tab.is_visible(
    if is_left_behind { unmoved } else { "G4 flute facing west, column 4, row 3" }
  )
}

test "when a pull is canceled, the pipe is heard at its old length" {
  tab = tab_with_steps()
  drag_g4_by_finger(tab, each(Handle.grip, Handle.slider))
  tab.cancel_touch()
  expect Speaker.play.calls.last()?.args.cues[0].tones.map(tone => tone.pitch) == [67]
}

test "a storm that's let in during a pull plays on, with the cut kept" {
  tab = tab_with_steps()
  drag_g4_by_mouse(tab, :grip)
  tab.press("p")
  tab.pointer_up()
  wait(20s)
  expect tab.texts(css(".names .played")) == ["E4", "E4"] and towers(open_tab("/")) == ["E4"]
}

test "a second finger on a tower doesn't stop a pull from being abandoned" {
  tab = tab_with_steps()
  drag_g4_by_finger(tab, :grip)
  finger_drag(tab, [body(3, 3)], finger: 2)
  tab.cancel_touch()
  expect steps(tab, "Undo") == [raised, ""]
}

test "what another tab builds during a pull is kept, however the pull ends" {
  tab = tab_with_steps()
  drag_g4_by_mouse(tab, :grip)
  other = open_tab("/")
  raise(other, 5, 2)
  (is_abandoned, note) = each((true, "G4"), (false, "E4"))
  if is_abandoned { tab.press("escape") }
  tab.pointer_up()
  expect towers(tab) == ["G4", note] and towers(other) == ["G4", note]
}

test "the keeper's advice outlasts a canceled drag, but not one that's let go" {
  set_time_limit(120s)
  tab = tab_with_steps()
  ask_twice(tab)
  drag_g4_by_finger(tab, each(Handle.body, Handle.grip, Handle.slider))
  is_canceled = each(true, false)
  if is_canceled { tab.cancel_touch() } else { tab.finger_up() }
  expect tab.is_visible("Do it") == is_canceled
}

test "in the middle of a pull, Do it only keeps the cut, and an ask is about the new length" {
  tab = tab_with_steps()
  ask_twice(tab)
  drag_g4_by_finger(tab, :grip)
  if each(true, false) { tab.press_in("Do it", "enter") }
  tab.press("k")
  tab.finger_up()
  expect advice(tab)[0].starts_with("Look at the empty plot")
  tab.click(css("#gust-1"))
  expect steps(tab, "Undo") == ["E4 flute SW, head-on", raised, ""]
}

test "turning a phone abandons a drag of the slider, and later cuts are saved" {
  tab = open_phone(three_flutes)
  select(tab, 3, 2)
  finger_drag(tab, [thumb(tab, 12), thumb(tab, 18)])
  expect towers(tab) == ["G♯3", "C4", "E4"]
  tab.resize(800, 390)
  if each(true, false) { tab.finger_up() } else { tab.cancel_touch() }
  expect towers(tab) == ["D4", "C4", "E4"]
  for _ in 0..2 { tab.tap("Shorter") }
  expect towers(tab) == ["E4", "C4", "E4"]
  tab.reload()
  expect towers(tab) == ["E4", "C4", "E4"]
}

test "a drag of the slider outlasts a change of height, as when a phone's bars come in" {
  tab = open_phone(three_flutes)
  select(tab, 3, 2)
  finger_drag(tab, [thumb(tab, 12), thumb(tab, 18)])
  tab.resize(390, 740)
  expect towers(tab) == ["G♯3", "C4", "E4"]
  tab.finger_up()
  tab.reload()
  expect towers(tab) == ["G♯3", "C4", "E4"]
}

// The D4 flute, of the five, at the start of a drag, halfway and at the end. Its pipe goes to B3
// and then to G♯3, or its body goes to row 3.
const d4_stages = [
  d4_flute,
  Flute { column: 3, row: 3, cut: 15 },
  Flute { column: 4, row: 3, cut: 18 },
]

type Fate = abandoned | stopped | carried_on

table outcome(handle: Handle, fate: Fate) -> Str {
  :body | :carried_on => "E4 C4 D4 C4 E4"
  :body | _           => "E4 D4 C4 C4 E4"
  _     | :abandoned  => "E4 D4 C4 C4 E4"
  _     | :stopped    => "E4 B3 C4 C4 E4"
  _     | :carried_on => "E4 G♯3 C4 C4 E4"
}

table Interruption | fate: Fate {
  phone_turns      | :abandoned
  tablet_turns     | :abandoned
  tower_goes       | :abandoned
  pin_key          | :stopped
  ask_key          | :stopped
  ask_button       | :stopped
  stray_finger     | :carried_on
  other_tower_goes | :carried_on
}

// Another tab pulls down a tower, and then puts it back.
fn take_away(column: Int, row: Int) {
  other = open_tab("/")
  select(other, column, row)
  for key in ["x", "ctrl+z"] { other.press(key) }
  other.close()
}

fn interrupt(tab: BrowserTab, interruption: Interruption) {
  match interruption {
    :phone_turns => tab.resize(800, 390)
    :tablet_turns => tab.resize(1024, 768)
    :tower_goes => take_away(3, 2)
    :pin_key => tab.press("n")
    :ask_key => tab.press("k")
    :ask_button => tab.press_in("Ask the keeper", "enter")
    :stray_finger => {
      finger_drag(tab, [foot(6, 1)], finger: 2)
      tab.finger_up(finger: 2)
    }
    :other_tower_goes => take_away(6, 1)
  }
}

fn expect_saved(tab: BrowserTab, notes: Str) {
  other = open_tab("/")
  expect towers(tab).join(" ") == notes and towers(other) == towers(tab)
  other.close()
}

test "an interrupted drag is abandoned, stopped or carried on, and later cuts are saved" {
  set_time_limit(120s)
  handle = each(Handle.slider, Handle.grip, Handle.body)
  interruption = Interruption.all[each(0..Interruption.all.size)]
  (width, height) = if interruption == :tablet_turns { (768, 1024) } else { (390, 800) }
  tab = open_at(width, height, five_flutes, is_calm: true, is_touched: true)
  select(tab, 3, 2)
  places = path(tab, handle, d4_stages)
  finger_drag(tab, places[..2])
  interrupt(tab, interruption)

  // Turning takes the slider off the screen.
  is_turned = interruption is :phone_turns | :tablet_turns
  finger_move(tab, if is_turned { foot(5, 3) } else { places[2] })
  tab.finger_up()
  wanted = outcome(handle, interruption.fate)
  expect_saved(tab, wanted)

  // The slider is back in step with the selected pipe.
  cut = tab.value("Length").to_int() else panic("a slider holds a number")
  expect tab.texts(css("aside h2")) == [Pipe { kind: :flute, cut }.title()]
  select(tab, 6, 4)
  tab.press_in("Length", "left")
  expect_saved(tab, "{wanted[..wanted.size - 2]}F4")
}

test "once a key has stopped a slider's drag, moving the mouse cuts nothing" {
  tab = open_at(1366, 768, five_flutes, is_calm: true)
  select(tab, 3, 2)
  places = path(tab, :slider, d4_stages)
  mouse_drag(tab, [places[0]])
  (key, note) = each(("n", "D4"), ("k", "D4"), ("right", "C♯4"))
  tab.press(key)
  mouse_move(tab, places[2])
  tab.press("escape")
  tab.pointer_up()
  expect_saved(tab, "E4 {note} C4 C4 E4")
}

// This carries the flute at the back one plot west, or pulls it to C♯4, and doesn't let go.
fn drag_back_flute(tab: BrowserTab, handle: Handle) {
  stages = [Flute { column: 6, row: 1, cut: 10 }, Flute { column: 5, row: 1, cut: 13 }]
  mouse_drag(tab, path(tab, handle, stages))
  expect tab.count(css(".landing")) == 1 and towers(tab).has("C♯4") == (handle == :grip)
}

test "a drag keeps the pin if it's abandoned, and not if it's let go" {
  handle = each(Handle.body, Handle.grip)
  tab = both_pinned()
  drag_back_flute(tab, handle)
  tab.press("escape")
  tab.pointer_up()
  expect_pins(tab, [back_flute, front_flute])

  select(tab, 6, 1)
  drag_back_flute(tab, handle)
  tab.pointer_up()
  expect_pins(tab, [front_flute])
}

test "a pin comes off even if one key both keeps a cut and undoes it" {
  tab = both_pinned()
  drag_back_flute(tab, :grip)
  tab.press("ctrl+z")
  tab.pointer_up()
  expect link(tab) == five_flutes
  expect_pins(tab, [front_flute])
}

test "N during a pull keeps the cut, and pins the pipe as it's cut" {
  tab = open_tab(five_flutes)
  select(tab, 6, 1)
  drag_back_flute(tab, :grip)
  tab.press("n")
  tab.pointer_up()
  expect_pins(tab, ["C♯4 flute facing south-west, pinned, column 6, row 1"])
}
