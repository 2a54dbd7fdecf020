// Undo and Redo: what makes one step, and how long the steps are kept.
import test_tabs { BrowserTab, css, open_tab }
import ./helpers {
  Ear, build_three_blind_mice, go_to, play_storm, raise, store_towers, tower_json, towers,
}
import ./sound/speaker { Speaker }

with test_tabs, Speaker = Ear {}

test "a run of cuts is undone as one step, and a press that changes nothing isn't a step" {
  tab = open_tab("/")
  raise(tab, 3, 3)
  for _ in 0..3 { tab.click("Longer") }
  tab.click("Face south-west")
  tab.click("Undo")
  expect towers(tab) == ["G4"]
  tab.click("Undo")
  expect towers(tab) == [] and tab.is_disabled("Undo")
  tab.click("Redo")
  tab.click("Redo")
  expect towers(tab) == ["E4"] and tab.is_disabled("Redo")
}

test "a cut that follows an undo is a step of its own" {
  tab = open_tab("/")
  raise(tab, 3, 3)
  tab.click("Longer")
  tab.click("Undo")
  tab.click("Shorter")
  tab.click("Undo")
  expect towers(tab) == ["G4"]
}

test "undoing a clearance brings back the towers and their verdict" {
  tab = open_tab("/")
  build_three_blind_mice(tab)
  play_storm(tab)
  tab.click("Clear the headland")
  expect towers(tab) == [] and not tab.is_visible("6 of 6 played")
  tab.click("Undo")
  expect towers(tab) == ["C4", "D4", "E4"] and tab.is_visible("6 of 6 played")
}

test "undo never reaches into another night, or over another tab's work" {
  tab = open_tab("/")
  raise(tab, 3, 3)
  go_to(tab, "Frère Jacques")
  expect tab.is_disabled("Undo")
  raise(tab, 3, 3)
  expect tab.is_enabled("Undo")
  raise(open_tab("/"), 4, 3)
  expect tab.is_disabled("Undo")
}

test "the keeper's plan is shown only after asking, and can be undone" {
  tab = open_tab("/")
  raise(tab, 3, 3)
  tab.click("Show the keeper's plan")
  tab.click("Keep trying")
  expect towers(tab) == ["G4"]
  tab.click("Show the keeper's plan")
  tab.click("Show me")
  expect towers(tab) == ["D4", "C4", "E4"]
  tab.click("Undo")
  expect towers(tab) == ["G4"]
}

test "Undo still brings one's own towers back after a look at the next night" {
  tab = open_tab("/")
  raise(tab, 3, 3)
  tab.click("Show the keeper's plan")
  tab.click("Show me")
  play_storm(tab)
  tab.click("Next night")
  go_to(tab, "Three Blind Mice")
  expect tab.is_enabled("Undo")
  tab.click("Undo")
  expect towers(tab) == ["G4"]
}

test "a link to another night, opened in a new tab, leaves Undo alone" {
  tab = open_tab("/")
  build_three_blind_mice(tab)
  tab.click("Clear the headland")
  expect towers(open_tab("/?night=2&towers=bcakg")) == ["E4"]
  expect tab.is_enabled("Undo")
  tab.click("Undo")
  expect towers(tab) == ["C4", "D4", "E4"]
}

// Things that a builder may do meanwhile, none of which changes the first night's towers.
type Detour = same_night | other_night | undo_elsewhere | storm | tab_builds | tab_plays | tab_mutes

fn make_detour(tab: BrowserTab, detour: Detour) {
  match detour {
    :same_night => go_to(tab, "Three Blind Mice")
    :other_night | :undo_elsewhere => {
      go_to(tab, "Frère Jacques")
      tab.press_in(css("[aria-label*='column 4, row 4']"), "enter")
      tab.press("e")
      if detour == :undo_elsewhere { tab.click("Undo") }
      go_to(tab, "Three Blind Mice")
    }
    :storm => play_storm(tab)
    :tab_builds => {
      other = open_tab("/?night=3")
      other.press_in(css("[aria-label*='column 4, row 4']"), "enter")
      other.press("e")
      other.close()
    }
    :tab_plays => play_storm(open_tab("/?night=1"))
    :tab_mutes => open_tab("/").click("Mute")
  }
}

test "only a change to a night's own towers affects its Undo and Redo" {
  detour = Detour.all[each(0..Detour.all.size)]
  tab = open_tab("/")
  raise(tab, 3, 3)
  make_detour(tab, detour)
  tab.click("Clear the headland")
  make_detour(tab, detour)
  tab.click("Undo")
  expect towers(tab) == ["G4"]
  tab.click("Undo")
  expect towers(tab) == [] and tab.is_disabled("Undo")
  make_detour(tab, detour)
  tab.click("Redo")
  expect towers(tab) == ["G4"]
}

test "a stray cut after a storm is undone by itself" {
  tab = open_tab("/")
  build_three_blind_mice(tab)
  play_storm(tab)
  tab.press("r")
  tab.click("Undo")
  expect towers(tab) == ["C4", "D4", "E4"] and tab.is_visible("6 of 6 played")
}

// The ways to leave off cutting the tower on column 3, row 3, and come back to it.
type Pause = whole_storm | part_of_a_storm | let_go | other_tower | other_night

test "Undo stops at any length that a builder has settled on" {
  tab = open_tab("/")
  raise(tab, 5, 3)
  raise(tab, 3, 3)
  tab.type("Length", "10")
  pause = Pause.all[each(0..Pause.all.size)]
  match pause {
    :whole_storm => play_storm(tab)
    :part_of_a_storm => for _ in 0..2 { tab.press("p") }
    :let_go => tab.press("escape")
    :other_tower => tab.press_in(css("[aria-label$='column 5, row 3']"), "enter")
    :other_night => for title in ["Frère Jacques", "Three Blind Mice"] { go_to(tab, title) }
  }

  if pause is :let_go | :other_tower | :other_night {
    tab.press_in(css("[aria-label$='column 3, row 3']"), "enter")
  }

  // Listening to a gust is part of finding a note.
  tab.click("Longer")
  tab.click(css("#gust-2"))
  tab.click("Longer")
  expect towers(tab) == ["G4", "D4"]
  tab.click("Undo")
  expect towers(tab) == ["G4", "E4"]
}

test "a cut that follows another tab's is a step of its own, even if the news came late" {
  tab = open_tab("/")
  raise(tab, 3, 3)
  tab.click("Longer")
  tower = tower_json("flute", 14, "south", 3, 3)
  is_heard = each(true, false)
  store_towers(tab, 1, [tower], is_heard: is_heard)
  if not is_heard { tab.click("Longer") }
  tab.click("Longer")
  expect towers(tab) == ["B3"]
  tab.click("Undo")
  expect towers(tab) == ["C4"] and tab.is_disabled("Undo")
}
