// A finger on a phone does what a mouse does on the same spot.
import test_tabs { BrowserTab, css }
import ./helpers { Ear, open_phone, play_storm, three_flutes, towers, turf }
import ./sound/speaker { Speaker }

with test_tabs, Speaker = Ear {}

// The picture is wider than a phone, so points are given in pixels from the page's corner.
const page = css(".game")

fn tap_at(tab: BrowserTab, x: F64, y: F64) {
  tab.finger_down(page, x, y)
  tab.finger_up()
}

fn middle(tab: BrowserTab, selector: Str) -> (F64, F64) {
  box = tab.bounding_box(css(selector))
  (box.x + box.width / 2.0, box.y + box.height / 2.0)
}

test "a tap anywhere down a flute selects it, and one on the open turf behind raises a tower" {
  set_time_limit(120s)
  tab = open_phone(three_flutes)
  tab.set_frame_rate(4)

  // They're drawn from the back row to the front.
  names = ["D4 flute", "C4 flute", "E4 flute"]
  (bores, plinths) = (tab.bounding_boxes(css(".bore")), tab.bounding_boxes(css(".plinth")))
  flute = each(0..3)
  (bore, plinth) = (bores[flute], plinths[flute])
  var y = bore.y + bore.height / 2.0
  while y < plinth.y + plinth.height {
    tap_at(tab, bore.x + bore.width / 2.0, y)
    expect tab.texts(css("aside h2")) == [names[flute]]
    tab.press("escape")
    y += 4.0
  }

  expect towers(tab) == ["D4", "C4", "E4"]
  play_storm(tab)
  expect tab.texts(css(".verdict .star-row")) == ["★★★"]
  behind = middle(tab, "[aria-label*='column 3, row 1'] rect")
  tap_at(tab, behind.0, behind.1)
  expect towers(tab).size == 4 and tab.name_of(css(".turf.selected")).ends_with("column 3, row 1")
}

test "a finger pulls a grip that's just off the plot behind" {
  tab = open_phone("/?night=1&towers=dbakg")
  foot = middle(tab, ".plinth")
  tap_at(tab, foot.0, foot.1)
  (x, y) = middle(tab, ".grip")
  tab.finger_down(page, x, y)
  tab.finger_move(page, x, y - 30.0)
  tab.finger_up()
  expect towers(tab) == ["G3"]
  tab.reload()
  expect towers(tab) == ["G3"]
}

test "a tap between two plots raises a tower on the nearer, and one on a crag or the sea none" {
  tab = open_phone("/?night=4")

  // These are the crag at column 3, row 3, and the sea just west of column 2, row 2.
  crag = tab.bounding_boxes(css(".rock:not(.lit, .unlit)"))[1]
  tap_at(tab, crag.x + crag.width / 2.0, crag.y + crag.height * 0.8)
  (x, y) = middle(tab, "[aria-label*='column 2, row 2'] rect")
  tap_at(tab, x - 32.0, y)
  expect towers(tab) == []
  tap_at(tab, x + 25.0, y)
  expect towers(tab) == ["G4"] and tab.name_of(css(".turf.selected")).ends_with("column 2, row 2")

  // A mouse is still heard afterward.
  tab.click(turf(5, 4))
  expect towers(tab) == ["G4", "G4"]
}
