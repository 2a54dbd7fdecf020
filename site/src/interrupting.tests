// Whatever happens in the middle of a drag, it changes only what it took hold of, and what's shown
// afterward is what's saved.
import test_tabs { BrowserTab, css, open_tab }
import ./helpers { Ear, five_flutes, open_at, select, towers }
import ./rules/pipe { Pipe }
import ./sound/speaker { Speaker }

with test_tabs, Speaker = Ear {}

type Handle = body | grip | slider

// Where a finger is at the start of a drag, halfway and at the end. The grip and the slider take
// the pipe to B3 and then to G♯3, and the body goes to row 3.
fn path(tab: BrowserTab, handle: Handle) -> (Text, List<(F64, F64)>) {
  slider = tab.bounding_box(css("[type=range]"))
  match handle {
    :body => (css(".field"), [(410.0, 284.0), (376.0, 346.0), (482.0, 346.0)])
    :grip => (css(".field"), [(440.0, 174.0), (440.0, 159.0), (440.0, 144.0)])
    :slider => (
      "Length",
      [12.0, 15.0, 18.0].map(cut => {
        (8.0 + (slider.width - 16.0) * cut / 19.0, slider.height / 2.0)
      }),
    )
  }
}

type Fate = abandoned | stopped | carried_on

table outcome(handle: Handle, fate: Fate) -> Str {
  :body | :carried_on => "E4 C4 D4 C4 E4"
  :body | _           => "E4 D4 C4 C4 E4"
  _     | :abandoned  => "E4 D4 C4 C4 E4"
  _     | :stopped    => "E4 B3 C4 C4 E4"
  _     | :carried_on => "E4 G♯3 C4 C4 E4"
}

table Interruption | fate: Fate {
  phone_turns      | :abandoned
  tablet_turns     | :abandoned
  tower_goes       | :abandoned
  pin_key          | :stopped
  ask_key          | :stopped
  ask_button       | :stopped
  stray_finger     | :carried_on
  other_tower_goes | :carried_on
}

// Another tab pulls down a tower, and then puts it back.
fn take_away(column: Int, row: Int) {
  other = open_tab("/")
  select(other, column, row)
  for key in ["x", "ctrl+z"] { other.press(key) }
  other.close()
}

fn interrupt(tab: BrowserTab, interruption: Interruption) {
  match interruption {
    :phone_turns => tab.resize(800, 390)
    :tablet_turns => tab.resize(1024, 768)
    :tower_goes => take_away(3, 2)
    :pin_key => tab.press("n")
    :ask_key => tab.press("k")
    :ask_button => tab.press_in("Ask the keeper", "enter")
    :stray_finger => {
      tab.finger_down(css(".field"), 762.0, 222.0, finger: 2)
      tab.finger_up(finger: 2)
    }
    :other_tower_goes => take_away(6, 1)
  }
}

fn expect_saved(tab: BrowserTab, notes: Str) {
  other = open_tab("/")
  expect towers(tab).join(" ") == notes and towers(other) == towers(tab)
  other.close()
}

test "an interrupted drag is abandoned, stopped or carried on, and later cuts are saved" {
  set_time_limit(120s)
  handle = each(Handle.slider, Handle.grip, Handle.body)
  interruption = Interruption.all[each(0..Interruption.all.size)]
  (width, height) = if interruption == :tablet_turns { (768, 1024) } else { (390, 800) }
  tab = open_at(width, height, five_flutes, is_calm: true, is_touched: true)
  select(tab, 3, 2)
  (target, spots) = path(tab, handle)
  tab.finger_down(target, spots[0].0, spots[0].1)
  tab.finger_move(target, spots[1].0, spots[1].1)
  interrupt(tab, interruption)

  // Turning takes the slider off the screen.
  if interruption is :phone_turns | :tablet_turns {
    tab.finger_move(css(".field"), 588.0, 346.0)
  } else {
    tab.finger_move(target, spots[2].0, spots[2].1)
  }

  tab.finger_up()
  wanted = outcome(handle, interruption.fate)
  expect_saved(tab, wanted)

  // The slider is back in step with the selected pipe.
  cut = tab.value("Length").to_int() else panic("a slider holds a number")
  expect tab.texts(css("aside h2")) == [Pipe { kind: :flute, cut }.title()]
  select(tab, 6, 4)
  tab.press_in("Length", "left")
  expect_saved(tab, "{wanted[..wanted.size - 2]}F4")
}

test "once a key has stopped a slider's drag, moving the mouse cuts nothing" {
  tab = open_at(1366, 768, five_flutes, is_calm: true)
  select(tab, 3, 2)
  (_, spots) = path(tab, :slider)
  tab.point_at("Length", spots[0].0, spots[0].1)
  tab.pointer_down()
  (key, note) = each(("n", "D4"), ("k", "D4"), ("right", "C♯4"))
  tab.press(key)
  tab.point_at("Length", spots[2].0, spots[2].1)
  tab.press("escape")
  tab.pointer_up()
  expect_saved(tab, "E4 {note} C4 C4 E4")
}
