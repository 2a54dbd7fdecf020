// Drags that run their course: what begins one, who steers it, and what letting go does.
import test_tabs { css, open_tab }
import ./drag_helpers {
  Handle, Place, body, drag_g4_by_finger, drag_g4_by_mouse, finger_drag, finger_move, foot,
  g4_flute, g4_path, grip, holding_a_tower, is_drawn_at, mouse_drag, mouse_move, raised, sea, steps,
  tab_with_steps, unmoved,
}
import ./helpers { Ear, raise, towers }
import ./sound/speaker { Speaker }

with test_tabs, Speaker = Ear {}

test "a dragged tower lands where its foot is, in one step" {
  tab = holding_a_tower()
  mouse_move(tab, body(4, 3))
  mouse_move(tab, body(5, 2))
  expect tab.name_of(css(".turf.landing")) == "Turf, column 5, row 2, 12 knots"
  tab.pointer_up()
  expect tab.is_visible("G4 flute facing south-west, column 5, row 2") and towers(tab).size == 2
  tab.press("ctrl+z")
  expect tab.is_visible(unmoved)
}

test "a tower that's dropped in the sea, off the grid or on another goes back" {
  tab = holding_a_tower()
  mouse_move(tab, body(each(1, 8, 6), 3))
  tab.pointer_up()
  expect tab.is_visible(unmoved) and towers(tab).size == 2
  expect is_drawn_at(tab, 3, 3)
}

test "pulling the grip up lengthens the pipe, as far as it can go" {
  tab = open_tab("/")
  raise(tab, 3, 3)

  // It makes no difference how far to the side the pointer strays.
  mouse_drag(tab, [grip(g4_flute, 7), Place { ..grip(g4_flute, 10), x: 500.0 }])
  expect towers(tab) == ["E4"]
  mouse_move(tab, Place { x: 500.0, y: 10.0 })
  tab.pointer_up()
  expect tab.is_visible("G3 flute facing south-west, column 3, row 3")
}

test "a pull that's let go is saved as one step, and isn't sounded again" {
  handle = each(Handle.grip, Handle.slider)
  tab = tab_with_steps()
  by_mouse = each(true, false)
  if by_mouse { drag_g4_by_mouse(tab, handle) } else { drag_g4_by_finger(tab, handle) }
  sounds = Speaker.play.calls
  expect sounds.last()?.args.cues[0].tones.map(tone => tone.pitch) == [64]
  if by_mouse { tab.pointer_up() } else { tab.finger_up() }
  expect Speaker.play.calls.size == sounds.size
  expect towers(open_tab("/")) == ["E4"] and tab.is_disabled("Redo")
  expect steps(tab, "Undo") == ["E4 flute SW, head-on", raised, ""]
}

test "a pull that's let go where it began is no step" {
  tab = tab_with_steps()
  drag_g4_by_mouse(tab, :grip)
  mouse_move(tab, grip(g4_flute, 7))
  tab.pointer_up()
  expect tab.is_enabled("Redo") and steps(tab, "Undo") == [raised, ""]
}

test "a finger that brushes the sea doesn't drop the tower that another is carrying" {
  tab = open_tab("/")
  raise(tab, 3, 3)
  finger_drag(tab, g4_path(tab, :body))
  finger_drag(tab, [sea], finger: 2)
  tab.finger_up(finger: 2)
  tab.finger_up()
  expect tab.is_visible("G4 flute facing south-west, column 4, row 3")
}

test "only the finger that began a drag steers it or ends it" {
  (handle, outcome) = each(
    (Handle.body, "G4 flute facing south-west, column 4, row 3"),
    (Handle.grip, "E4 flute facing south-west, column 3, row 3"),
  )

  tab = open_tab("/")
  raise(tab, 3, 3)
  places = g4_path(tab, handle)
  finger_drag(tab, [places[0]])
  finger_drag(tab, [foot(6, 2), sea], finger: 2)
  lifts_first = each(true, false)
  if lifts_first { tab.finger_up(finger: 2) }
  finger_move(tab, places[1])
  tab.finger_up()
  if not lifts_first { tab.finger_up(finger: 2) }
  expect tab.is_visible(outcome) and towers(tab).size == 1
}
