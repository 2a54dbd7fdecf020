// Going from one night to another.
import test_tabs { css, open_tab, wait }
import ./helpers { Ear, build_three_blind_mice, go_to, play_storm, stars, towers }
import ./sound/speaker { Speaker }

with test_tabs, Speaker = Ear {}

test "a night that's played leads on to the next" {
  tab = open_tab("/")
  play_storm(tab)
  expect not tab.is_visible("Next night")
  build_three_blind_mice(tab)
  play_storm(tab)
  tab.click("Next night")
  expect tab.texts(css("#nights")) == ["Night 2 Frère Jacques"]
  expect towers(tab) == [] and tab.count(css(".mark")) == 0 and tab.is_visible("Gust 1 wants C4")
}

test "leaving in the middle of a storm stops it, and earns nothing" {
  tab = open_tab("/")
  build_three_blind_mice(tab)
  tab.click("Let the storm in")
  go_to(tab, "Drunken Sailor")
  wait(10s)
  expect tab.is_visible("Gust 1 wants A4") and tab.count(css(".mark")) == 0
  tab.click(css("#gust-20"))
  go_to(tab, "Three Blind Mice")
  expect stars(tab)[..4] == ["☆☆☆", "☆☆☆", "☆☆☆", "☆☆☆"]
}

test "an uncharted night can be won, and brings another into the list" {
  tab = open_tab("/")
  go_to(tab, "The Biscay Reel")
  tab.click("Show the keeper's plan")
  tab.click("Show me")
  play_storm(tab)
  expect tab.texts(css(".tally li")) == ["14 of 14 played"]
  go_to(tab, "Three Blind Mice")
  tab.click(css("#nights"))
  expect tab.texts(css("[role=option] .title"))[8..] == ["The Biscay Reel", "The Viking Lullaby"]
}

test "the year's last night leads on to no other, and ends the list" {
  set_time_limit(120s)
  tab = open_tab("/?night=365&towers=bccoefcakfddchgccarhcabaa")
  play_storm(tab)
  expect tab.texts(css(".verdict .star-row")) == ["★★★"]
  expect tab.texts(css(".tally li")) == ["14 of 14 played"] and not tab.is_visible("Next night")
  listed = stars(tab)
  expect listed.size == 365 and listed.last() == "★★★"
}
