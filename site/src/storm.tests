// Letting the storm in, and the score and the stars that it leaves.
import test_tabs { css, open_tab, wait }
import ./helpers { Ear, build_three_blind_mice, play_storm, raise, raise_for }
import ./sound/speaker { Speaker }

with test_tabs, Speaker = Ear {}

test "three tuned towers play the first night for three stars" {
  tab = open_tab("/")
  expect tab.is_visible("For three stars, play all 6 notes with no howls, on 3 towers.")
  build_three_blind_mice(tab)
  play_storm(tab)
  expect tab.texts(css(".tally li")) == ["6 of 6 played"]
  expect tab.texts(css(".verdict .star-row")) == ["★★★"] and tab.count(css(".aurora")) == 1
  expect tab.texts(css(".names .played")) == ["E4", "D4", "C4", "E4", "D4", "C4"]
}

test "the score marks missing notes and howls, and the page turns to the first fault" {
  tab = open_tab("/")
  raise_for(tab, 1, "10", 2, 3)
  raise_for(tab, 2, "11", 3, 2)
  play_storm(tab)
  expect tab.texts(css(".tally li")) == ["2 of 6 played", "4 missing", "2 howls"]
  expect tab.texts(css(".verdict .star-row")) == ["☆☆☆"] and tab.count(css(".aurora")) == 0
  expect tab.texts(css(".names .missing")) == ["D4", "C4", "D4", "C4"]
  expect tab.texts(css(".names .howl")) == ["D♯4", "D♯4"]
  expect tab.count(css(".mark.missing")) == 4 and tab.count(css(".mark.played")) == 2
  expect tab.attribute(css("#gust-6 .mark.howl .placed"), "transform") == "translate(0 70.5)"
  expect tab.texts(css(".mark text")) == ["♯", "♯"]
  expect tab.name_of(css("#gust-2")) == "Gust 2: west, 13 knots, wants D4, D4 missing, D♯4 howl"
  expect tab.is_visible("Gust 2 wants D4")
}

test "a tower in another's wake misses its notes" {
  tab = open_tab("/")
  raise_for(tab, 1, "10", 2, 2)
  raise_for(tab, 2, "12", 3, 2)
  raise_for(tab, 3, "14", 6, 1)
  play_storm(tab)
  expect tab.texts(css(".names .missing")) == ["D4", "D4"]
}

test "the score is marked gust by gust, and a storm that's stopped gets no verdict" {
  tab = open_tab("/")
  build_three_blind_mice(tab)
  tab.click("Let the storm in")
  wait(900ms)
  expect tab.texts(css(".names .played")) == ["E4", "D4"] and tab.texts(css(".sound")) == ["D4"]
  tab.click("Stop the storm")
  wait(10s)
  expect tab.texts(css(".names .played")) == ["E4", "D4"]
  expect tab.texts(css(".verdict")) == ["The storm was stopped before the end."]

  tab.click("Let the storm in")
  expect tab.texts(css(".names .played")) == ["E4"]
}

test "changing a tower stops the storm, and its marks are shown as old" {
  tab = open_tab("/")
  build_three_blind_mice(tab)
  tab.click("Let the storm in")
  raise(tab, 6, 4)
  wait(10s)
  expect tab.texts(css(".verdict")) == ["The towers have changed since these marks were made."]
  expect tab.texts(css(".names .played")) == ["E4"]
}

test "picking a gust stops the storm there" {
  tab = open_tab("/")
  tab.click("Let the storm in")
  tab.click(css("#gust-5"))
  wait(10s)
  expect tab.is_visible("Gust 5 wants E4") and tab.is_visible("Let the storm in")
}

test "a spare tower costs one star, and a howl from it costs another" {
  tab = open_tab("/")
  build_three_blind_mice(tab)
  raise(tab, 6, 4)
  play_storm(tab)
  expect tab.texts(css(".verdict .star-row")) == ["★☆☆"] and tab.count(css(".aurora")) == 0
  expect tab.texts(css(".tally li")) == ["6 of 6 played", "2 howls"]
  tab.click("Face east")
  play_storm(tab)
  expect tab.texts(css(".verdict .star-row")) == ["★★☆"] and tab.count(css(".aurora")) == 1
  expect tab.is_visible("Flawless! The keeper does it with 3 towers, though.")
}
