// The list of nights: what it lists, which keys are its own, and typing a night's number in it.
import random
import test_tabs { BrowserTab, css, open_tab, wait }
import ./helpers { Ear, go_to, raise, towers }
import ./sound/speaker { Speaker }
import ./state/commands

with test_tabs, Speaker = Ear {}

const nights = css("#nights")

fn list_is_open(tab: BrowserTab) -> Bool { tab.is_visible(css("[role=listbox]")) }

test "P lets the storm in on a night that has just been picked" {
  tab = open_tab("/")
  if each(true, false) {
    go_to(tab, "Frère Jacques")
  } else {
    tab.focus(nights)
    for key in ["enter", "down", "enter"] { tab.press(key) }
  }

  tab.press("p")
  expect not list_is_open(tab) and tab.is_visible("The storm is playing Frère Jacques…")
}

test "R cuts the pipe once Escape has closed the list, and X in the open list does nothing" {
  tab = open_tab("/")
  raise(tab, 3, 3)
  tab.click(nights)
  tab.press("escape")
  tab.press("r")
  expect towers(tab) == ["F♯4"] and not list_is_open(tab)
  tab.click(nights)
  tab.press("x")
  expect towers(tab) == ["F♯4"] and list_is_open(tab)
}

const selected = css(".turf.selected")

// This raises the tower if it isn't there.
fn select_a_tower(tab: BrowserTab) {
  if tab.count(selected) == 0 {
    tab.press_in(css("[aria-label*='column 3, row 2']"), "enter")
  }
}

fn game_state(tab: BrowserTab) -> List<Text> {
  tab.texts(css("#nights, .base-note, .vane span, .storm"))
    + [if tab.count(selected) == 0 { "nothing is selected" } else { tab.name_of(selected) }]
}

const game_keys = commands.all.map(command => command.keys.replace("mod", "ctrl"))

// The ways to be left with the list closed.
type Leaving = never_opened | escape | tab_and_back | click_outside | pick_by_pointer | pick_by_key

fn leave_list(tab: BrowserTab, leaving: Leaving) {
  if leaving == :never_opened { tab.focus(nights) } else { tab.click(nights) }
  close_list(tab, leaving)
}

fn close_list(tab: BrowserTab, leaving: Leaving) {
  match leaving {
    :never_opened => {}
    :escape => tab.press("escape")
    :tab_and_back => for key in ["tab", "shift+tab"] { tab.press(key) }
    :click_outside => tab.click(css(".floating-backdrop"))
    :pick_by_pointer => tab.click(css("[role=option]", showing: "Three Blind Mice"))
    :pick_by_key => tab.press("enter")
  }
}

test "however the list was left, each of the handbook's keys does what it does elsewhere" {
  set_time_limit(120s)
  leaving = Leaving.all[each(0..Leaving.all.size)]
  (tab, twin) = (open_tab("/"), open_tab("/", browser: "twin"))
  for key in game_keys {
    for one in [tab, twin] { select_a_tower(one) }
    leave_list(tab, leaving)
    if leaving is :pick_by_pointer | :pick_by_key { go_to(twin, "Three Blind Mice") }
    tab.press(key)
    twin.press_in(css("#gust-1"), key)
    expect not list_is_open(tab) and game_state(tab) == game_state(twin)
  }
}

test "no letter, arrow or Escape reaches the game from the open list" {
  tab = open_tab("/")
  select_a_tower(tab)
  before = game_state(tab)
  for key in game_keys.filter(key => not key.starts_with("ctrl")) {
    if not list_is_open(tab) { tab.click(nights) }
    tab.press(key)
    expect game_state(tab) == before
  }
}

test "the list can be opened, searched and picked from by keys, just after one of the game's" {
  tab = open_tab("/")
  tab.press_in(nights, "f")
  tab.press(each("enter", "space", "down"))
  expect tab.is_focused(css("[role=option]", showing: "Three Blind Mice"))

  // The list is searched by the start of a row, which is its number.
  for key in ["4", "enter"] { tab.press(key) }
  expect tab.texts(nights) == ["Night 4 Drunken Sailor"] and tab.is_focused(nights)
}

test "typing to find a night in the list doesn't work on the selected tower" {
  tab = open_tab("/")
  raise(tab, 3, 3)
  tab.click(nights)
  for key in ["d", "r", "x"] { tab.press(key) }
  expect tab.is_visible("G4 flute facing south-west, column 3, row 3")
}

fn open_night(tab: BrowserTab) -> Text { tab.texts(css("#nights .muted"))[0] }

test "a night's number, typed in the list, opens that night" {
  set_time_limit(120s)
  (from, digits, to) = each(
    (12, "11", 11),
    (22, "22", 22),
    (9, "1", 1),
    (120, "12", 12),
    (365, "111", 111),
    (12, "99", 9),
  )

  tab = open_tab("/?night={from}")
  gap = each(100ms, 400ms)
  tab.click(nights)
  for digit in digits.chars {
    tab.press("{digit}")
    wait(gap)
  }

  tab.press("enter")
  expect open_night(tab) == "Night {to}"
}

// The ways to be about to type. A digit on the closed list's button opens it.
type Start = clicked | by_key | pointer_gone | closed

fn begin(tab: BrowserTab, start: Start) {
  match start {
    :clicked => tab.click(nights)
    :by_key => tab.press_in(nights, "enter")
    :pointer_gone => {
      tab.click(nights)
      tab.hover(css("[aria-selected=true]"))
      tab.hover(css(".floating-backdrop"))
    }
    :closed => tab.focus(nights)
  }
}

test "from any night, the highlight is on the last listed number that the digits have made" {
  set_time_limit(120s)
  (from, listed) = each((1, 9), (12, 13), (120, 121))
  tab = open_tab("/?night={from}")
  var rng = random.new(from)

  // The list is closed and opened again at once, which mustn't carry a number over.
  for round in 0..12 {
    begin(tab, Start.all[round % Start.all.size])
    var number = 0
    var wanted: Int? = none
    for _ in 0..5 {
      gap = [0ms, 400ms, 900ms, 1s][rng.below(4)]
      digit = [0, 1, 1, 1, 2, 3, 9][rng.below(7)]
      wait(gap)
      tab.press("{digit}")
      number = if gap < 1s { 10 * number + digit } else { digit }
      if 1 <= number <= listed { wanted = number }
      if wanted is some(night) {
        expect tab.texts(css("[role=option]:focus .muted")) == ["{night}"]
      } else if Start.all[round % Start.all.size] != :pointer_gone {
        expect tab.texts(css("[role=option]:focus .muted")) == ["{from}"]
      }
    }

    tab.press("escape")
  }

  expect open_night(tab) == "Night {from}"
}

test "a leading zero counts for nothing, and a digit that's typed with Ctrl isn't part of a number" {
  (keys, night) = each(("0 7", 7), ("0", 12), ("ctrl+3 7", 7))
  tab = open_tab("/?night=12")
  tab.click(nights)
  for key in keys.split(' ') {
    tab.press(key)
    wait(200ms)
  }

  tab.press("enter")
  expect open_night(tab) == "Night {night}"
}

test "closing the list ends a number, however it's closed" {
  leaving = each(Leaving.escape, Leaving.tab_and_back, Leaving.click_outside, Leaving.pick_by_key)
  tab = open_tab("/?night=12")
  tab.press_in(nights, "1")
  close_list(tab, leaving)
  if each(true, false) { tab.click(nights) }
  for key in ["2", "enter"] { tab.press(key) }
  expect open_night(tab) == "Night 2"
}
