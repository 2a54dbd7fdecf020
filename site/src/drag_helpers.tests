// Where to press to drag a tower. The picture's measures are written out here, and not imported, so
// that a slip in the page's own moves its towers from under these tests.
import test_tabs { BrowserTab, css, open_tab }
import ./helpers { raise, towers }
import ./rules/pipe { Cut, Pipe }

pub type Handle = body | grip | slider

// A point on the picture is in the picture's units, and one on the slider is in pixels.
pub data Place { target: Text = css(".field"), x: F64, y: F64 }

pub const sea = Place { x: 60.0, y: 500.0 }

pub fn Place.up(self, distance: F64) -> Place { Place { ..self, y: @y - distance } }

// The middle of a plot. Columns and rows count from 1, as they do on the page.
pub fn foot(column: Int, row: Int) -> Place {
  Place { x: F64(232 + 106 * (column - 1) - 34 * (row - 1)), y: F64(222 + 62 * (row - 1)) }
}

// A tower that's held here has its foot on that plot.
pub fn body(column: Int, row: Int) -> Place { foot(column, row).up(40.0) }

// A flute's plot and cut.
pub data Flute { column: Int, row: Int, cut: Cut }

// Where the flute's grip is once it has been pulled to `cut`.
pub fn grip(flute: Flute, cut: Cut) -> Place {
  base = foot(flute.column, flute.row)
  height = 18.0 + 1.15 * F64(Pipe { kind: :flute, cut: flute.cut }.decimeters())
  Place { x: base.x + 30.0, y: base.y }.up(height.round() + 5.0 * F64(cut - flute.cut))
}

pub fn thumb(tab: BrowserTab, cut: Cut) -> Place {
  track = tab.bounding_box(css("[type=range]"))
  Place { target: "Length", x: 8.0 + (track.width - 16.0) * F64(cut) / 19.0, y: track.height / 2.0 }
}

// Where the pointer is at each stage of a drag, starting with the flute as it stands. Its body goes
// to each stage's plot, and its grip or the slider to each stage's cut.
pub fn path(tab: BrowserTab, handle: Handle, stages: [Flute]) -> List<Place> {
  stages.map(stage => match handle {
    :body => body(stage.column, stage.row)
    :grip => grip(stages[0], stage.cut)
    :slider => thumb(tab, stage.cut)
  })
}

pub fn mouse_move(tab: BrowserTab, to: Place) { tab.point_at(to.target, to.x, to.y) }

pub fn finger_move(tab: BrowserTab, to: Place, finger: Int = 1) {
  tab.finger_move(to.target, to.x, to.y, finger: finger)
}

// These press at the first place, go through the rest, and don't let go.
pub fn mouse_drag(tab: BrowserTab, places: [Place]) {
  mouse_move(tab, places[0])
  tab.pointer_down()
  for place in places[1..] { mouse_move(tab, place) }
}

pub fn finger_drag(tab: BrowserTab, places: [Place], finger: Int = 1) {
  tab.finger_down(places[0].target, places[0].x, places[0].y, finger: finger)
  for place in places[1..] { finger_move(tab, place, finger: finger) }
}

// Whether a tower is drawn with its foot on this plot, standing or carried.
pub fn is_drawn_at(tab: BrowserTab, column: Int, row: Int) -> Bool {
  at = foot(column, row)
  tab.count(css(".tower[transform='translate({at.x.to_fixed(1)} {at.y.to_fixed(1)})']")) == 1
}

// Raising a tower on column 3, row 3 of the first night gives this flute.
pub const g4_flute = Flute { column: 3, row: 3, cut: 7 }
pub const unmoved = "G4 flute facing south-west, column 3, row 3"

// The way to carry it one plot east, or cut it to E4.
pub fn g4_path(tab: BrowserTab, handle: Handle) -> List<Place> {
  path(tab, handle, [g4_flute, Flute { column: 4, row: 3, cut: 10 }])
}

pub fn drag_g4_by_mouse(tab: BrowserTab, handle: Handle) {
  mouse_drag(tab, g4_path(tab, handle))
  expect_under_way(tab, handle)
}

pub fn drag_g4_by_finger(tab: BrowserTab, handle: Handle) {
  finger_drag(tab, g4_path(tab, handle))
  expect_under_way(tab, handle)
}

fn expect_under_way(tab: BrowserTab, handle: Handle) {
  if handle == :body {
    expect is_drawn_at(tab, 4, 3)
  } else {
    expect towers(tab) == ["E4"] and tab.texts(css(".length")) == ["7.1 m"]
  }
}

// A second tower stands on column 6, row 3.
pub fn holding_a_tower() -> BrowserTab {
  tab = open_tab("/")
  raise(tab, 3, 3)
  raise(tab, 6, 3)
  mouse_drag(tab, [body(3, 3)])
  tab
}

// This leaves a G4 flute that faces south-west, with one step to undo and two to redo.
pub fn tab_with_steps() -> BrowserTab {
  tab = open_tab("/")
  raise(tab, 3, 3)
  for key in ["e", "f", "ctrl+z", "ctrl+z"] { tab.press(key) }
  tab
}

// The towers now, and after each press of Undo or Redo for as long as it can be pressed.
pub fn steps(tab: BrowserTab, button: Str) -> List<Text> {
  var seen = List<Text>()
  loop {
    seen.push(
      tab.texts(css(".report tbody :is(td, th):is(:nth-child(1), :nth-child(3))")).join(" ")
    )
    if tab.is_disabled(button) { return seen }
    tab.click(button)
  }
}

// How `steps` lists the flute as it was raised.
pub const raised = "G4 flute SW, head-on"

// It's among the three flutes, and the five.
pub const d4_flute = Flute { column: 3, row: 2, cut: 12 }
