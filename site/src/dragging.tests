// Drags that run their course: what begins one, who steers it, and what letting go does.
// test/right_button.mjs tries the mouse's other button.
import test_tabs { css, open_tab }
import ./drag_helpers {
  Flute, Handle, Place, body, d4_flute, drag_g4_by_finger, drag_g4_by_mouse, finger_drag,
  finger_move, foot, g4_flute, g4_path, grip, holding_a_tower, is_drawn_at, mouse_drag, mouse_move,
  path, raised, sea, steps, tab_with_steps, thumb, unmoved,
}
import ./helpers { Ear, open_at, open_phone, raise, select, three_flutes, towers }
import ./sound/speaker { Speaker }

with test_tabs, Speaker = Ear {}

test "a dragged tower lands where its foot is, in one step" {
  tab = holding_a_tower()
  mouse_move(tab, body(4, 3))
  mouse_move(tab, body(5, 2))
  expect tab.name_of(css(".turf.landing")) == "Turf, column 5, row 2, 12 knots"
  tab.pointer_up()
  expect tab.is_visible("G4 flute facing south-west, column 5, row 2") and towers(tab).size == 2
  tab.press("ctrl+z")
  expect tab.is_visible(unmoved)
}

test "a tower that's dropped in the sea, off the grid or on another goes back" {
  tab = holding_a_tower()
  mouse_move(tab, body(each(1, 8, 6), 3))
  tab.pointer_up()
  expect tab.is_visible(unmoved) and towers(tab).size == 2
  expect is_drawn_at(tab, 3, 3)
}

test "pulling the grip up lengthens the pipe, as far as it can go" {
  tab = open_tab("/")
  raise(tab, 3, 3)

  // It makes no difference how far to the side the pointer strays.
  mouse_drag(tab, [grip(g4_flute, 7), Place { ..grip(g4_flute, 10), x: 500.0 }])
  expect towers(tab) == ["E4"]
  mouse_move(tab, Place { x: 500.0, y: 10.0 })
  tab.pointer_up()
  expect tab.is_visible("G3 flute facing south-west, column 3, row 3")
}

test "a pull that's let go is saved as one step, and isn't sounded again" {
  handle = each(Handle.grip, Handle.slider)
  tab = tab_with_steps()
  by_mouse = each(true, false)
  if by_mouse { drag_g4_by_mouse(tab, handle) } else { drag_g4_by_finger(tab, handle) }
  sounds = Speaker.play.calls
  expect sounds.last()?.args.cues[0].tones.map(tone => tone.pitch) == [64]
  if by_mouse { tab.pointer_up() } else { tab.finger_up() }
  expect Speaker.play.calls.size == sounds.size
  expect towers(open_tab("/")) == ["E4"] and tab.is_disabled("Redo")
  expect steps(tab, "Undo") == ["E4 flute SW, head-on", raised, ""]
}

test "a pull that's let go where it began is no step" {
  tab = tab_with_steps()
  drag_g4_by_mouse(tab, :grip)
  mouse_move(tab, grip(g4_flute, 7))
  tab.pointer_up()
  expect tab.is_enabled("Redo") and steps(tab, "Undo") == [raised, ""]
}

test "a finger that brushes the sea doesn't drop the tower that another is carrying" {
  tab = open_tab("/")
  raise(tab, 3, 3)
  finger_drag(tab, g4_path(tab, :body))
  finger_drag(tab, [sea], finger: 2)
  tab.finger_up(finger: 2)
  tab.finger_up()
  expect tab.is_visible("G4 flute facing south-west, column 4, row 3")
}

test "only the finger that began a drag steers it or ends it" {
  (handle, outcome) = each(
    (Handle.body, "G4 flute facing south-west, column 4, row 3"),
    (Handle.grip, "E4 flute facing south-west, column 3, row 3"),
  )

  tab = open_tab("/")
  raise(tab, 3, 3)
  places = g4_path(tab, handle)
  finger_drag(tab, [places[0]])
  finger_drag(tab, [foot(6, 2), sea], finger: 2)
  lifts_first = each(true, false)
  if lifts_first { tab.finger_up(finger: 2) }
  finger_move(tab, places[1])
  tab.finger_up()
  if not lifts_first { tab.finger_up(finger: 2) }
  expect tab.is_visible(outcome) and towers(tab).size == 1
}

test "a click or a tap at the end of the slider's track is saved, as one step" {
  is_tap = each(false, true)
  tab = if is_tap { open_phone(three_flutes) } else { open_at(1366, 768, three_flutes) }
  select(tab, 3, 2)
  if is_tap {
    finger_drag(tab, [thumb(tab, 19)])
    tab.finger_up()
  } else {
    mouse_drag(tab, [thumb(tab, 19)])
    tab.pointer_up()
  }

  expect towers(tab) == ["G3", "C4", "E4"] and towers(open_tab("/")) == towers(tab)
  tab.click("Undo")
  expect towers(tab) == ["D4", "C4", "E4"]
}

test "a drag of the slider goes on with a run of cuts, but a pull of the grip starts a new one" {
  (handle, undone) = each((Handle.slider, "D4"), (Handle.grip, "C♯4"))
  tab = open_at(1366, 768, three_flutes)
  select(tab, 3, 2)
  tab.click("Longer")
  expect towers(tab)[0] == "C♯4"
  mouse_drag(tab, path(tab, handle, [13, 19].map(cut => Flute { ..d4_flute, cut })))
  tab.pointer_up()
  expect towers(tab)[0] == "G3"
  tab.click("Undo")
  expect towers(tab) == [undone, "C4", "E4"]
}

test "a second finger on the slider cuts nothing, even once the first has let its tower go" {
  tab = open_tab("/")
  raise(tab, 3, 3)
  drag_g4_by_finger(tab, :body)
  finger_drag(tab, [thumb(tab, 7), thumb(tab, 10)], finger: 2)
  tab.finger_up()
  finger_move(tab, thumb(tab, 14), finger: 2)
  tab.finger_up(finger: 2)
  expect tab.is_visible("G4 flute facing south-west, column 4, row 3")
}
