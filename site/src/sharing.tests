// Links that carry towers.
import test_tabs { css, open_tab }
import ./helpers { Ear, go_to, play_storm, raise, raise_for, towers }
import ./sound/speaker { Speaker }

with test_tabs, Speaker = Ear {}

test "a friend who opens the link gets the same night and towers, and no sound until they ask" {
  tab = open_tab("/")
  go_to(tab, "Frère Jacques")
  raise_for(tab, 3, "10", 2, 3)
  tab.click("Copy a link to these towers")
  expect (tab.copied() else "").ends_with("/?night=2&towers=bcakg")

  sounds = Speaker.play.calls.size
  friend = open_tab("/?night=2&towers=bcakg", browser: "friend")
  expect friend.texts(css("#nights")) == ["Night 2 Frère Jacques"]
  expect friend.is_visible("E4 flute facing west, column 2, row 3")
  expect Speaker.play.calls.size == sounds

  raise(friend, 4, 4)
  friend.reload()
  expect towers(friend) == ["E4", "G4"] and friend.count(css("dialog")) == 0
}

test "a link asks before it replaces someone's own towers" {
  tab = open_tab("/")
  raise(tab, 3, 3)
  tab.visit("/?night=1&towers=bcakg")
  (answer, left) = each(("Keep mine", "G4"), ("Replace mine", "E4"))
  tab.click(answer)
  expect towers(tab) == [left]
}

test "a damaged link changes nothing" {
  tab = open_tab("/")
  raise(tab, 3, 3)
  tab.visit(each("/?night=1&towers=bca", "/?night=366&towers=bcakg", "/?night=x"))
  expect towers(tab) == ["G4"] and tab.has_text(css(".toast"), "That link is damaged")
}

// The page composes its nights in JavaScript, which the calendar's own tests don't run.
test "a link that was sent for the year's last night still opens it, and wins it" {
  tab = open_tab("/?night=365&towers=bccoefcakfddchgccarhcabaa")
  expect tab.texts(css(".bar .wind")).join(", ")
    == "S 16, SW 14, SE 20, S 18, W 20, W 30, NW 32, W 30, NW 32, W 34, NW 32, W 42, NE 44, NE 42"
  play_storm(tab)
  expect tab.texts(css(".names .played")).join(" ") == "D4 E4 D4 D4 A4 D5 A4 D5 A4 D5 A4 D5 C5 C5"
  expect tab.texts(css(".verdict .star-row")) == ["★★★"]
}

test "a link whose tower stands in the sea is damaged, and replaces nothing" {
  tab = open_tab("/")
  raise(tab, 3, 3)
  tab.visit("/?night=1&towers=aaakg")
  expect tab.count(css("dialog")) == 0
  expect towers(tab) == ["G4"] and tab.has_text(css(".toast"), "That link is damaged")
}
