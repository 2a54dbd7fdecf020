import test_tabs { BrowserTab, css, open_tab }
import ./helpers { Ear, go_to, raise, towers }
import ./sound/speaker { Speaker }
import ./state/commands

with test_tabs, Speaker = Ear {}

const nights = css("#nights")

fn list_is_open(tab: BrowserTab) -> Bool { tab.is_visible(css("[role=listbox]")) }

test "P lets the storm in on a night that has just been picked" {
  tab = open_tab("/")
  if each(true, false) {
    go_to(tab, "Frère Jacques")
  } else {
    tab.focus(nights)
    for key in ["enter", "down", "enter"] { tab.press(key) }
  }

  tab.press("p")
  expect not list_is_open(tab) and tab.is_visible("The storm is playing Frère Jacques…")
}

test "R cuts the pipe once Escape has closed the list, and X in the open list does nothing" {
  tab = open_tab("/")
  raise(tab, 3, 3)
  tab.click(nights)
  tab.press("escape")
  tab.press("r")
  expect towers(tab) == ["F♯4"] and not list_is_open(tab)
  tab.click(nights)
  tab.press("x")
  expect towers(tab) == ["F♯4"] and list_is_open(tab)
}

const selected = css(".turf.selected")

// This raises the tower if it isn't there.
fn select_a_tower(tab: BrowserTab) {
  if tab.count(selected) == 0 {
    tab.press_in(css("[aria-label*='column 3, row 2']"), "enter")
  }
}

fn game_state(tab: BrowserTab) -> List<Text> {
  tab.texts(css("#nights, .base-note, .vane span, .storm"))
    + [if tab.count(selected) == 0 { "nothing is selected" } else { tab.name_of(selected) }]
}

const game_keys = commands.all.map(command => command.keys.replace("mod", "ctrl"))

// The ways to be left with the list closed.
type Leaving = never_opened | escape | tab_and_back | click_outside | pick_by_pointer | pick_by_key

fn leave_list(tab: BrowserTab, leaving: Leaving) {
  if leaving == :never_opened { tab.focus(nights) } else { tab.click(nights) }
  match leaving {
    :never_opened => {}
    :escape => tab.press("escape")
    :tab_and_back => for key in ["tab", "shift+tab"] { tab.press(key) }
    :click_outside => tab.click(css(".floating-backdrop"))
    :pick_by_pointer => tab.click(css("[role=option]", showing: "Three Blind Mice"))
    :pick_by_key => tab.press("enter")
  }
}

test "however the list was left, each of the handbook's keys does what it does elsewhere" {
  set_time_limit(120s)
  leaving = Leaving.all[each(0..Leaving.all.size)]
  (tab, twin) = (open_tab("/"), open_tab("/", browser: "twin"))
  for key in game_keys {
    for one in [tab, twin] { select_a_tower(one) }
    leave_list(tab, leaving)
    if leaving is :pick_by_pointer | :pick_by_key { go_to(twin, "Three Blind Mice") }
    tab.press(key)
    twin.press_in(css("#gust-1"), key)
    expect not list_is_open(tab) and game_state(tab) == game_state(twin)
  }
}

test "no letter, arrow or Escape reaches the game from the open list" {
  tab = open_tab("/")
  select_a_tower(tab)
  before = game_state(tab)
  for key in game_keys.filter(key => not key.starts_with("ctrl")) {
    if not list_is_open(tab) { tab.click(nights) }
    tab.press(key)
    expect game_state(tab) == before
  }
}

test "the list can be opened, searched and picked from by keys, just after one of the game's" {
  tab = open_tab("/")
  tab.press_in(nights, "f")
  tab.press(each("enter", "space", "down"))
  expect tab.is_focused(css("[role=option]", showing: "Three Blind Mice"))

  // The list is searched by the start of a row, which is its number.
  for key in ["4", "enter"] { tab.press(key) }
  expect tab.texts(nights) == ["Night 4 Drunken Sailor"] and tab.is_focused(nights)
}
