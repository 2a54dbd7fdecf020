import test_tabs { css, open_tab }
import ./helpers { raise, towers }

with test_tabs

test "a click on the turf raises a tower that faces the wind" {
  tab = open_tab("/")
  expect tab.count(css(".turf")) == 18 and towers(tab) == []
  tab.click("Turf, column 3, row 3")
  expect tab.is_visible("G4 flute facing south-west, column 3, row 3")
  expect tab.attribute(css(".catchment"), "transform") == "rotate(225)"
  expect tab.texts(css(".sound.howl")) == ["G4"]
}

test "the two plots downwind of a tower show half the wind" {
  tab = open_tab("/")
  raise(tab, 3, 3)
  expect tab.texts(css(".turf.sheltered")) == ["6", "6"]
  expect tab.texts("Turf, column 4, row 2") == ["6"] and tab.texts("Turf, column 5, row 1") == ["6"]
  expect tab.texts("Turf, column 4, row 3") == ["12"]
}

test "a sixth tower is refused on a night with five pipes" {
  tab = open_tab("/")
  for column in 1..=6 { raise(tab, column, 2) }
  expect towers(tab).size == 5
  expect tab.has_text(css(".toast"), "All of tonight's pipes are in use.")
}
