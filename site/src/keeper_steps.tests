// What the keeper says, marks and does.
import test_tabs { BrowserTab, css, open_tab }
import ./helpers { Ear, advice, ask_twice, link, nearly_there, play_storm, raise, stars, towers }
import ./sound/speaker { Speaker }

with test_tabs, Speaker = Ear {}

const marked = css(".turf:has(.chalk:not(.destination))")
const destination = css(".turf:has(.destination)")
const selected = css(".turf.selected")

fn chosen_gust(tab: BrowserTab) -> Text? { tab.attribute(css(".bar[aria-pressed=true]"), "id") }

test "the first ask is a nudge, the second tells the step, and Do it makes it" {
  tab = open_tab("/")
  raise(tab, 3, 3)
  tab.press("r")
  tab.click(css("#gust-5"))
  tab.press("k")
  expect advice(tab)
    == ["Look at the F♯4 flute at column 3, row 3, in gust 1.", "Ask me again for the whole step."]
  expect tab.name_of(marked) == "F♯4 flute facing south-west, column 3, row 3"
  expect chosen_gust(tab) == "gust-1" and not tab.is_visible("Do it")

  for _ in 0..2 {
    tab.press("k")
    expect advice(tab) == [
      "Cut the F♯4 flute at column 3, row 3 to E4.",
      "That takes 6 missing and 2 howls to 4 missing and no howls.",
    ]
    expect towers(tab) == ["F♯4"] and tab.count(destination) == 0
  }

  tab.click("Do it")
  expect towers(tab) == ["E4"] and advice(tab) == [] and tab.count(marked) == 0
  expect towers(open_tab("/")) == ["E4"]
  play_storm(tab)
  expect tab.texts(css(".tally li")) == ["2 of 6 played", "4 missing"]
  tab.click("Undo")
  expect towers(tab) == ["F♯4"]
}

test "he moves a tower, and then leaves the stars to the storm" {
  tab = open_tab(nearly_there)
  tab.click("Ask the keeper")
  expect advice(tab)[0] == "Look at the F4 horn at column 4, row 1, in gust 10."
  expect tab.name_of(marked) == "F4 horn facing south-west, column 4, row 1"
  expect tab.name_of(selected) == tab.name_of(marked) and chosen_gust(tab) == "gust-10"
  expect tab.count(destination) == 0

  tab.click("Ask the keeper")
  expect advice(tab) == [
    "Move the F4 horn at column 4, row 1 to column 3, row 2.",
    "That takes 2 missing and 3 howls to none missing and no howls.",
  ]
  expect tab.name_of(destination).starts_with("Turf, column 3, row 2")
  tab.click("Do it")
  expect tab.name_of(selected) == "F4 horn facing south-west, column 3, row 2"

  for _ in 0..2 {
    tab.click("Ask the keeper")
    expect advice(tab) == ["Now let the storm in."]
    expect not tab.is_visible("Do it") and tab.count(css(".chalk")) == 0
  }

  expect stars(tab)[3] == "☆☆☆"
  play_storm(tab)
  expect stars(tab)[3] == "★★★"
}

test "he marks the empty plot for a tower that he'd raise" {
  tab = open_tab("/?night=4&towers=ebafdddbkeacbhfecbfgfbbmhcdbic")
  tab.press("k")
  expect advice(tab)[0] == "Look at the empty plot at column 4, row 2, in gust 11."
  expect tab.name_of(marked).starts_with("Turf, column 4, row 2") and chosen_gust(tab) == "gust-11"
  tab.press("k")
  expect advice(tab) == [
    "Raise a G4 horn facing west at column 4, row 2.",
    "That takes 8 missing and 3 howls to 1 missing and 3 howls.",
  ]
  tab.click("Do it")
  expect tab.name_of(selected) == "G4 horn facing west, column 4, row 2"
}

test "he swaps a pipe's kind" {
  tab = open_tab("/?night=3&towers=fbbmefaaffdabhgcbbihddbkaedbmb")
  ask_twice(tab)
  expect advice(tab) == [
    "Swap the A4 flute at column 6, row 1 for an A4 horn.",
    "That takes 1 missing and 2 howls to none missing and no howls.",
  ]
  tab.click("Do it")
  expect tab.name_of(selected) == "A4 horn facing south-west, column 6, row 1"
}

test "he turns a mouth" {
  tab = open_tab("/?night=1&towers=bcakbcbamgebaoh")
  ask_twice(tab)
  expect advice(tab) == [
    "Turn the E4 flute at column 2, row 3 to face south-west.",
    "That takes 2 missing and no howls to none missing and no howls.",
  ]
  tab.click("Do it")
  expect tab.name_of(selected) == "E4 flute facing south-west, column 2, row 3"
}

test "he pulls down spare towers, and leaves the chosen gust alone" {
  (code, first, second) = each(
    ("bbakfdcamgdaaohfdahcfcaac", "G4 flute at column 6, row 4", "D5 flute at column 6, row 3"),
    ("bcakfcbamgebaohfdahcfaaac", "D5 flute at column 6, row 1", "G4 flute at column 6, row 4"),
  )

  tab = open_tab("/?night=1&towers={code}")
  tab.click(css("#gust-3"))
  for spare in [first, second] {
    tab.press("k")
    expect advice(tab)[0] == "Look at the {spare}." and chosen_gust(tab) == "gust-3"
    tab.press("k")
    expect advice(tab)[0] == "Pull down the {spare}."
    tab.click("Do it")
  }

  expect towers(tab).sorted() == ["C4", "D4", "E4"] and tab.count(selected) == 0
}

test "he lends a tower, and one Undo takes back the whole of that" {
  (address, sight, loan, counts, lent) = each(
    (
      "/?night=2&towers=fdaoecdamfccakgfcaha",
      "the empty plot at column 5, row 4",
      "a C4 flute facing south at column 5, row 4, replacing nothing",
      "2 missing and no howls to 2 missing and 4 howls",
      "/?night=2&towers=fdaoecdamfccakgfcahaedaoe",
    ),
    (
      "/?night=3&towers=dbaoedabfecbbdfedbhgfbbihbbbmbccama",
      "the plot at column 3, row 3",
      "a C4 horn facing south at column 3, row 3, in place of the D4 flute at column 3, row 3",
      "none missing and 3 howls to 2 missing and 8 howls",
      "/?night=3&towers=dbaoedabfecbbdfedbhgfbbihbbbmbccbme",
    ),
    (
      "/?night=5&towers=fbcofebadgcdafddccmeeaakecccha",
      "the empty plot at column 4, row 1",
      "an A4 reed facing north-west at column 4, row 1, in place of the A4 reed at column 3, row 3",
      "1 missing and no howls to none missing and 5 howls",
      "/?night=5&towers=fbcofebadgcdafddccmeeaakedachh",
    ),
  )

  tab = open_tab(address)
  tab.press("k")
  expect advice(tab)[0].starts_with("Look at {sight}") and tab.count(selected) == 0
  tab.press("k")
  expect advice(tab)
    == ["From my plan, take {loan}.", "That takes {counts}. Things may get worse first."]
  plot = tab.attribute(marked, "transform")
  tab.click("Do it")
  expect link(tab) == lent and tab.attribute(selected, "transform") == plot
  tab.click("Undo")
  expect link(tab) == address
}

test "from a bare headland, asking twice and doing it ends in three stars" {
  set_time_limit(120s)
  tab = open_tab("/?night={each(1, 4, 8, 200)}")
  ask_twice(tab)
  while advice(tab) != ["Now let the storm in."] {
    tab.click("Do it")
    ask_twice(tab)
  }

  play_storm(tab)
  expect tab.texts(css(".verdict .star-row")) == ["★★★"]
}
