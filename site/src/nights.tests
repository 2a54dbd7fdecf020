import test_tabs { css, open_blank_tab, open_tab, wait }
import ./helpers {
  Ear, build_three_blind_mice, go_to, play_storm, raise, raise_for, stars, store_towers, tower_json,
  towers, turf,
}
import ./sound/speaker { Speaker }

with test_tabs, Speaker = Ear {}

test "a night that's played leads on to the next" {
  tab = open_tab("/")
  play_storm(tab)
  expect not tab.is_visible("Next night")
  build_three_blind_mice(tab)
  play_storm(tab)
  tab.click("Next night")
  expect tab.texts(css("#nights")) == ["Night 2 Frère Jacques"]
  expect towers(tab) == [] and tab.count(css(".mark")) == 0 and tab.is_visible("Gust 1 wants C4")
}

test "each night keeps its towers and its best stars, through a reload" {
  tab = open_tab("/")
  build_three_blind_mice(tab)
  play_storm(tab)
  tab.click("Pull down")
  play_storm(tab)
  go_to(tab, "Frère Jacques")
  raise(tab, 4, 4)
  tab.reload()
  expect towers(tab) == ["G4"]
  go_to(tab, "Three Blind Mice")
  expect towers(tab) == ["D4", "E4"]
  expect stars(tab)[..2] == ["★★★", "☆☆☆"]
}

test "leaving in the middle of a storm stops it, and earns nothing" {
  tab = open_tab("/")
  build_three_blind_mice(tab)
  tab.click("Let the storm in")
  go_to(tab, "Drunken Sailor")
  wait(10s)
  expect tab.is_visible("Gust 1 wants A4") and tab.count(css(".mark")) == 0
  tab.click(css("#gust-20"))
  go_to(tab, "Three Blind Mice")
  expect stars(tab)[..4] == ["☆☆☆", "☆☆☆", "☆☆☆", "☆☆☆"]
}

test "a horn keeps the flute's note, and jumps a fifth in the strong gusts" {
  tab = open_tab("/")
  raise(tab, 3, 3)
  expect tab.is_disabled("Horn")
  go_to(tab, "Twinkle, Twinkle")
  raise_for(tab, 3, "14", 3, 3)
  expect tab.texts(css(".sound.howl")) == ["C5↑"]
  tab.click("Horn")
  expect tab.texts(css(".sound")) == ["G4↑"] and tab.texts(css(".length")) == ["8.0 m"]
  play_storm(tab)
  expect tab.texts(css(".names .played")) == ["C4", "C4", "G4", "G4", "G4"]

  // The next tower is a horn too.
  raise(tab, 5, 3)
  expect tab.texts(css("aside h2")) == ["G4 horn"]
}

test "two tabs build on the same headland without losing a tower" {
  (first, second) = (open_tab("/"), open_tab("/"))
  raise_for(first, 1, "10", 2, 3)
  raise_for(second, 2, "12", 3, 2)
  first.click("Shorter")
  expect towers(first) == ["D4", "F4"] and towers(second) == ["D4", "F4"]
}

test "a tab that hasn't yet heard of another's tower doesn't erase it" {
  tab = open_tab("/")
  raise(tab, 3, 3)
  tower = tower_json("flute", 14, "south", 2, 3)
  store_towers(tab, 1, [tower], is_heard: false)
  tab.click(each(turf(5, 3), "Longer", "Undo", "Clear the headland"))
  expect towers(tab) == ["C4"] and tab.is_disabled("Undo")
  expect tab.has_text(css(".toast"), "Another tab had changed these towers")
  raise(tab, 5, 3)
  tab.reload()
  expect towers(tab) == ["C4", "G4"]
}

test "the game can be played when storage is damaged or full" {
  tab = open_blank_tab()
  tab.store(:local, "logbook", "[nonsense")
  tab.store(:local, "night", "0")
  tab.visit("/")
  tab.set_storage_full(true)
  build_three_blind_mice(tab)
  expect towers(tab) == ["C4", "D4", "E4"]
}

test "a logbook that can't be read is owned up to, and its text is kept" {
  damaged = each("[nonsense", `{"plans":[],"stars":[[1,3],[2,4]]}`)
  tab = open_tab("/")
  expect tab.count(css(".toast")) == 0
  tab.store(:local, "logbook", damaged)
  tab.reload()
  wait(1m)
  expect tab.count(css(".toast"), showing: "Your saved towers and stars couldn't be read") == 1
  raise(tab, 3, 3)
  expect tab.stored(:local, "logbook.unread") == damaged
  tab.reload()
  expect tab.count(css(".toast")) == 0 and towers(tab) == ["G4"]
}

test "an uncharted night can be won, and brings another into the list" {
  tab = open_tab("/")
  go_to(tab, "The Biscay Reel")
  tab.click("Show the keeper's plan")
  tab.click("Show me")
  play_storm(tab)
  expect tab.texts(css(".tally li")) == ["14 of 14 played"]
  go_to(tab, "Three Blind Mice")
  tab.click(css("#nights"))
  expect tab.texts(css("[role=option] .title"))[8..] == ["The Biscay Reel", "The Viking Lullaby"]
}
