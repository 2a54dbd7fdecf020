// What the sheet, the picture and the report show of the wind and the tune.
import test_tabs { css, open_tab }
import ./helpers { Ear, go_to, raise, raise_for, turf }
import ./sound/speaker { Speaker }

with test_tabs, Speaker = Ear {}

test "the sheet gives each gust's wind, and its note on the right line of the staff" {
  tab = open_tab("/")
  expect tab.texts(css(".bar .wind")) == ["SW 12", "W 13", "NW 14", "W 6", "SW 16", "W 18", "NW 20"]
  expect tab.texts(css(".names span")) == ["E4", "D4", "C4", "E4", "D4", "C4"]
  expect tab.name_of(css("#gust-4")) == "Gust 4: west, 6 knots, wants silence"

  // E4 is on the bottom line, and C4 is on a ledger line below it.
  expect tab.attribute(css("#gust-1 .line:first-child"), "d") == "M-200 66h400"
  expect tab.attribute(css("#gust-1 .placed"), "transform") == "translate(0 66)"
  expect tab.attribute(css("#gust-3 .placed"), "transform") == "translate(0 75)"
  expect tab.count(css(".ledger")) == 2 and tab.count(css("#gust-4 .rest")) == 1
}

test "picking a gust swings the wakes round, and new towers face it" {
  tab = open_tab("/")
  raise(tab, 3, 3)
  tab.click(css("#gust-6"))
  expect tab.texts(css(".vane p > *")) == ["18 knots from the west", "Gust 6 wants D4"]
  expect tab.attribute(css(".needle"), "style") is some(style) and style.contains("270deg")
  expect tab.texts(turf(4, 3)) == ["9"] and tab.texts(turf(4, 2)) == ["18"]
  raise(tab, 1, 2)
  expect tab.is_visible("G4 flute facing west, column 1, row 2")
}

test "a screen reader is told each plot's wind in the chosen gust" {
  tab = open_tab("/")
  raise(tab, 3, 3)
  expect tab.name_of(turf(5, 1)) == "Turf, column 5, row 1, 6 knots, sheltered"
  expect tab.name_of(turf(4, 3)) == "Turf, column 4, row 3, 12 knots"
  tab.click(css("#gust-2"))
  expect tab.name_of(turf(5, 1)) == "Turf, column 5, row 1, 13 knots"
  expect tab.name_of(turf(4, 3)) == "Turf, column 4, row 3, 6 knots, sheltered"
}

test "whatever an empty plot shows, its label says" {
  // Both nights have crags, and the second has plots in several wakes at once.
  (address, gusts) =
    each(("/?night=4", [1, 11]), ("/?night=6&towers=ecatgebatgedatgeaatg", [5, 11]))
  tab = open_tab(address)
  for gust in gusts {
    tab.click(css("#gust-{gust}"))
    expect tab.count(css(".turf.sheltered:has(text)")) > 0
    for row in 1..=4 {
      for column in 1..=6 {
        [knots] = tab.texts(turf(column, row)) else continue
        is_dark = tab.attribute(turf(column, row), "class")?.contains("sheltered") == true
        wind = if knots == "1" { "1 knot" } else { "{knots} knots" }
        shelter = if is_dark { ", sheltered" } else { "" }
        expect tab.name_of(turf(column, row)) == "Turf, column {column}, row {row}, {wind}{shelter}"
      }
    }
  }
}

test "the report traces a gust to every mouth" {
  tab = open_tab("/")
  expect tab.is_visible("Raise a tower, and its wind will be traced here.")
  go_to(tab, "Twinkle, Twinkle")
  raise_for(tab, 3, "19", 3, 3)
  raise_for(tab, 5, "5", 3, 2)
  raise_for(tab, 5, "10", 5, 2)
  raise_for(tab, 8, "9", 3, 1)
  tab.click(css("#gust-3"))
  expect tab.texts(css(".report tbody tr")) == [
    "G3 flute 42 kn S, head-on 42 kn 10 kn Plays G4, jumped",
    "A4 flute 21 kn SW, glancing 10 kn 10 kn Silent",
    "E4 flute 42 kn SW, glancing 21 kn 10 kn Howls E4",
    "F4 flute 10 kn W, turned away 0 kn 10 kn Silent",
  ]
}

test "the arrows on the sheet and the turf point the way that the wind blows" {
  tab = open_tab("/")
  expect tab.attribute(css("#gust-1 .arrow"), "style") == "rotate: 225deg;"
  expect tab.count(css(".drift[transform='rotate(225)']")) == 18
}

test "notes are written with their lengths, and a chord has one flag" {
  tab = open_tab("/")
  go_to(tab, "Going Home")

  // These are a dotted quarter, an eighth, two halves, two eighths and two whole notes.
  shapes: List<Text> = [1, 2, 3, 8, 11].map(gust => {
    parts = [".head", ".open", ".stem", ".stem[d*='c']", ".dot"]
    parts.map(part => "{tab.count(css("#gust-{gust} {part}"))}").join(" ")
  })

  expect shapes == ["1 0 1 0 1", "1 0 1 1 0", "2 2 2 0 0", "2 0 2 1 0", "2 2 0 0 0"]
}

test "crags are drawn where they stand, and shelter the plots behind them" {
  tab = open_tab("/")
  go_to(tab, "Drunken Sailor")
  tab.click(css("#gust-11"))
  expect tab.count(css(".crag")) == 2
  expect tab.count(css(".crag[transform='translate(656.0 222.0)']")) == 1
  expect tab.texts(turf(6, 1)) == ["17"] and tab.count(css(".turf.sheltered")) == 3
}
