// What the keeper says and does when towers are pinned.
import test_tabs { BrowserTab, css, open_tab }
import ./helpers {
  Ear, advice, ask_twice, back_flute, expect_pins, five_flutes, link, nearly_there, pin, play_storm,
}
import ./sound/speaker { Speaker }

with test_tabs, Speaker = Ear {}

const mends_two_howls = "That takes none missing and 2 howls to none missing and no howls."

fn expect_three_stars(tab: BrowserTab) {
  play_storm(tab)
  expect tab.texts(css(".verdict .star-row")) == ["★★★"]
}

test "pinning the flute that he'd pull down has him pull down its twin" {
  tab = open_tab(five_flutes)
  ask_twice(tab)
  expect advice(tab)[0] == "Pull down the E4 flute at column 6, row 1."
  tab.press("n")
  expect_pins(tab, [back_flute])
  expect advice(tab) == [] and not tab.is_visible("Do it")

  tab.press("k")
  expect advice(tab)[0] == "Look at the E4 flute at column 6, row 4, in gust 1."
  tab.press("k")
  expect advice(tab) == ["Pull down the E4 flute at column 6, row 4.", mends_two_howls]
  tab.click("Do it")
  ask_twice(tab)
  expect advice(tab)[0] == "Pull down the C4 flute at column 4, row 2."
  tab.click("Do it")
  expect_three_stars(tab)
  expect_pins(tab, [back_flute])
}

test "he moves another reed while one is pinned, and turns that one once it's unpinned" {
  tab = open_tab("/?night=6&towers=fdakffacqdcaatbeacohbcaogbbahgecame")
  pin(tab, 6, 1)
  ask_twice(tab)
  expect tab.attribute(css(".bar[aria-pressed=true]"), "id") == "gust-5"
  expect advice(tab) == ["Move the D4 reed at column 5, row 1 to column 6, row 3.", mends_two_howls]
  pin(tab, 6, 1)
  expect advice(tab) == []
  ask_twice(tab)
  expect advice(tab) == ["Turn the C4 reed at column 6, row 1 to face east.", mends_two_howls]
}

test "he lends a later tower of his plan if the first one's plot is pinned" {
  tab = open_tab("/?night=3&towers=ebbmbdbbmefbbihccbhgcbbka")
  ask_twice(tab)
  expect advice(tab)[0].ends_with("in place of the F4 horn at column 3, row 3.")
  pin(tab, 3, 3)
  ask_twice(tab)
  expect advice(tab)[0]
    == "From my plan, take an A4 horn facing south-west at column 3, row 1, replacing nothing."
  expect advice(tab)[1].contains(" to 2 missing and no howls.")
  tab.click("Do it")
  ask_twice(tab)
  expect advice(tab)[0] == "Move the D4 horn at column 3, row 2 to column 4, row 1."
  tab.click("Do it")
  expect_three_stars(tab)
}

test "five pins change no score, no link and no advice about a sixth tower, and outlast his step" {
  tab = open_tab(nearly_there)
  for (column, row) in [(3, 1), (5, 4), (6, 3), (5, 2), (6, 1)] { pin(tab, column, row) }
  play_storm(tab)
  expect tab.texts(css(".tally li")) == ["18 of 20 played", "2 missing", "3 howls"]
  expect link(tab) == nearly_there and tab.count(css(".pin")) == 5
  ask_twice(tab)
  expect advice(tab)[0] == "Move the F4 horn at column 4, row 1 to column 3, row 2."
  for button in ["Do it", "Undo"] {
    tab.click(button)
    expect tab.count(css(".pin")) == 5 and (link(tab) == nearly_there) == (button == "Undo")
  }
}

test "once a cut has taken a pin off, he picks that tower again, though the cut is undone" {
  tab = open_tab(five_flutes)
  pin(tab, 6, 1)
  tab.press("r")
  expect tab.is_visible("D♯4 flute facing south-west, column 6, row 1")
  tab.click("Undo")
  expect_pins(tab, [])
  ask_twice(tab)
  expect advice(tab)[0] == "Pull down the E4 flute at column 6, row 1."
}

test "if the pins leave him no step, he names, marks and selects a tower to unpin" {
  tab = open_tab("/?night=1&towers=bcakfcbamgebaohfdahcfaaac")
  for row in [1, 4] { pin(tab, 6, row) }
  for _ in 0..2 {
    tab.press("k")
    expect advice(tab) == [
      "I can do no more with your pins in.",
      "Unpin the D5 flute at column 6, row 1, and ask me again.",
    ]
    expect tab.name_of(css(".turf.selected:has(.chalk)"))
      == "D5 flute facing east, pinned, column 6, row 1"
    expect not tab.is_visible("Do it")
  }

  for key in ["n", "k", "k"] { tab.press(key) }
  expect advice(tab)[0] == "Pull down the D5 flute at column 6, row 1."
  tab.click("Do it")
  expect_pins(tab, ["G4 flute facing east, pinned, column 6, row 4"])
}

test "with every tower pinned, doing as he says still ends in three stars" {
  tab = open_tab(five_flutes)
  for (column, row) in [(6, 1), (3, 2), (4, 2), (5, 3), (6, 4)] { pin(tab, column, row) }
  ask_twice(tab)
  while advice(tab) != ["Now let the storm in."] {
    tab.click(if tab.is_visible("Do it") { "Do it" } else { "Pin" })
    ask_twice(tab)
  }

  // He lends whenever a pipe comes free, so only the tower from his plan keeps its pin.
  expect_pins(tab, ["D4 flute facing west, pinned, column 3, row 2"])
  expect_three_stars(tab)
}
