import test_tabs { css, open_tab }
import ./helpers { Ear, go_to, raise, raise_for, towers }
import ./sound/speaker { Speaker }

with test_tabs, Speaker = Ear {}

test "a friend who opens the link gets the same night and towers, and no sound until they ask" {
  tab = open_tab("/")
  go_to(tab, "Frère Jacques")
  raise_for(tab, 3, "10", 2, 3)
  tab.click("Copy a link to these towers")
  expect (tab.copied() else "").ends_with("/?night=2&towers=bcakg")

  sounds = Speaker.play.calls.size
  friend = open_tab("/?night=2&towers=bcakg", browser: "friend")
  expect friend.texts(css("#nights")) == ["Night 2 Frère Jacques"]
  expect friend.is_visible("E4 flute facing west, column 2, row 3")
  expect Speaker.play.calls.size == sounds

  raise(friend, 4, 4)
  friend.reload()
  expect towers(friend) == ["E4", "G4"] and friend.count(css("dialog")) == 0
}

test "a link asks before it replaces someone's own towers" {
  tab = open_tab("/")
  raise(tab, 3, 3)
  tab.visit("/?night=1&towers=bcakg")
  (answer, left) = each(("Keep mine", "G4"), ("Replace mine", "E4"))
  tab.click(answer)
  expect towers(tab) == [left]
}

test "a damaged link changes nothing" {
  tab = open_tab("/")
  raise(tab, 3, 3)
  tab.visit(each("/?night=1&towers=bca", "/?night=366&towers=bcakg", "/?night=x"))
  expect towers(tab) == ["G4"] and tab.has_text(css(".toast"), "That link is damaged")
}
