// Raising a tower, and working on it at the workbench.
import test_tabs { css, open_tab }
import ./helpers { Ear, go_to, play_storm, raise, raise_for, select, towers, turf }
import ./sound/speaker { Speaker }

with test_tabs, Speaker = Ear {}

test "a click on the turf raises a tower that faces the wind" {
  tab = open_tab("/")
  expect tab.count(css(".turf")) == 18 and towers(tab) == []
  tab.click(turf(3, 3))
  expect tab.is_visible("G4 flute facing south-west, column 3, row 3")
  expect tab.attribute(css(".catchment"), "transform") == "rotate(225)"
  expect tab.texts(css(".sound.howl")) == ["G4"]
}

test "the two plots downwind of a tower show half the wind" {
  tab = open_tab("/")
  raise(tab, 3, 3)
  expect tab.texts(css(".turf.sheltered")) == ["6", "6"]
  expect tab.texts(turf(4, 2)) == ["6"] and tab.texts(turf(5, 1)) == ["6"]
  expect tab.texts(turf(4, 3)) == ["12"]
}

test "a sixth tower is refused on a night with five pipes" {
  tab = open_tab("/")
  for column in 1..=6 { raise(tab, column, 2) }
  expect towers(tab).size == 5
  expect tab.has_text(css(".toast"), "All of tonight's pipes are in use.")
}

test "a longer pipe is drawn taller, and has a lower note" {
  tab = open_tab("/")
  raise(tab, 3, 3)
  expect tab.texts(css(".length")) == ["6.0 m"] and tab.attribute(css(".bore"), "cy") == "-91"
  tab.type("Length", "12")
  expect tab.texts(css(".length")) == ["8.0 m"] and tab.attribute(css(".bore"), "cy") == "-114"
  expect towers(tab) == ["D4"]
  tab.click("Longer")
  expect towers(tab) == ["C♯4"] and tab.is_visible("Shelters 2 plots downwind")
  tab.click("Longer")
  expect towers(tab) == ["C4"] and tab.is_visible("Shelters 3 plots downwind")
}

test "a pipe can't be cut past either end" {
  tab = open_tab("/")
  raise(tab, 3, 3)
  tab.type("Length", "1")
  tab.click("Shorter")
  expect towers(tab) == ["D5"] and tab.is_disabled("Shorter")
  tab.type("Length", "19")
  expect towers(tab) == ["G3"] and tab.is_disabled("Longer")
}

test "turning the mouth aside halves its wind, and the gauge shows where that falls" {
  tab = open_tab("/")
  raise(tab, 3, 3)
  expect tab.texts(css(".gauge li")) == ["silent to 10 kn", "G4 11–30 kn", "G5 ↑ over 30 kn"]
  expect tab.texts(css(".gauge .reached b")) == ["G4"]
  tab.click("Face west")
  expect tab.texts(css(".at-mouth")) == ["6 kn"] and tab.count(css(".sound")) == 0
  expect tab.texts(css(".gauge .reached b")) == ["silent"]
}

test "pulling a tower down frees its pipe, and leaves the others" {
  tab = open_tab("/")
  raise(tab, 3, 3)
  tab.click("Longer")
  raise(tab, 4, 3)
  expect tab.is_visible("2 of 5 pipes in use")
  tab.press_in("F♯4 flute facing south-west, column 3, row 3", "enter")
  tab.click("Pull down")
  expect towers(tab) == ["G4"] and tab.is_visible("1 of 5 pipes in use")
  expect not tab.is_visible("Pull down")
}

test "a horn keeps the flute's note, and jumps a fifth in the strong gusts" {
  tab = open_tab("/")
  raise(tab, 3, 3)
  expect tab.is_disabled("Horn")
  go_to(tab, "Twinkle, Twinkle")
  raise_for(tab, 3, "14", 3, 3)
  expect tab.texts(css(".sound.howl")) == ["C5↑"]
  tab.click("Horn")
  expect tab.texts(css(".sound")) == ["G4↑"] and tab.texts(css(".length")) == ["8.0 m"]
  play_storm(tab)
  expect tab.texts(css(".names .played")) == ["C4", "C4", "G4", "G4", "G4"]

  // The next tower is a horn too.
  raise(tab, 5, 3)
  expect tab.texts(css("aside h2")) == ["G4 horn"]
}

test "a swap to a kind that can't reach the note takes the nearest, and Undo takes back each swap" {
  tab = open_tab("/?night=3&towers=bbaag")
  select(tab, 2, 2)
  for (button, fitted) in [
    ("Horn", "C5 horn"), ("Flute", "C5 flute"), ("Undo", "C5 horn"), ("Undo", "D5 flute"),
  ] {
    tab.click(button)
    expect tab.is_visible("{fitted} facing west, column 2, row 2")
  }
}
