// What the page tests share. Those that drag have more in drag_helpers.tests.
import test_tabs { BrowserTab, css, open_blank_tab, open_tab, wait }
import ./sound/cue { Cue }
import ./sound/speaker { Speaker }

// A speaker that makes no sound. A test reads what it was asked to play from `Speaker.play.calls`.
pub data Ear {}

pub Ear is Speaker {
  fn play(self, _cues: [Cue]) {}
  fn hush(self) {}
  fn set_muted(self, _is_muted: Bool) {}
}

// These earn three stars on night 1. The D4 flute stands at column 3, row 2.
pub const three_flutes = "/?night=1&towers=bcakfcbamgebaoh"

// The same D4 flute is among these. Two are E4, in column 6, and the keeper would pull down the one
// in row 1.
pub const five_flutes = "/?night=1&towers=faakfcbamgdbaohecaohfdakf"

// One move wins night 4 from these: the F4 horn at column 4, row 1 goes to column 3, row 2.
pub const nearly_there = "/?night=4&towers=caafdedbkedabhffcbfgebbmhfabic"

// Chromium takes each step much sooner in a calm tab, which has no weather to draw.
pub fn open_at(
  width: Int,
  height: Int,
  address: Str,
  is_calm: Bool = false,
  is_touched: Bool = false,
) -> BrowserTab {
  tab = open_blank_tab()
  if is_touched { tab.add_touch_screen() }
  if is_calm { tab.set_reduced_motion(true) }
  tab.resize(width, height)
  tab.visit(address)
  tab
}

pub fn open_phone(address: Str) -> BrowserTab {
  open_at(390, 800, address, is_calm: true, is_touched: true)
}

// An empty plot. Columns and rows count from 1, as they do on the page.
pub fn turf(column: Int, row: Int) -> Text {
  css("[aria-label^='Turf, column {column}, row {row}']")
}

// This uses the keyboard, since a tall tower may cover the middle of the plot behind it.
pub fn raise(tab: BrowserTab, column: Int, row: Int) { tab.press_in(turf(column, row), "enter") }

// The base note of each tower, from the back row to the front.
pub fn towers(tab: BrowserTab) -> List<Text> { tab.texts(css(".base-note")) }

pub fn raise_for(tab: BrowserTab, gust: Int, cut: Str, column: Int, row: Int) {
  tab.click(css("#gust-{gust}"))
  raise(tab, column, row)
  tab.type("Length", cut)
}

pub fn build_three_blind_mice(tab: BrowserTab) {
  raise_for(tab, 1, "10", 2, 3)
  raise_for(tab, 2, "12", 3, 2)
  raise_for(tab, 3, "14", 6, 1)
}

pub fn play_storm(tab: BrowserTab) {
  tab.click("Let the storm in")
  wait(20s)
}

pub fn ask_twice(tab: BrowserTab) {
  for _ in 0..2 { tab.click("Ask the keeper") }
}

// What the keeper is saying, a paragraph at a time.
pub fn advice(tab: BrowserTab) -> List<Text> { tab.texts(css(".keeper [role=status] p")) }

pub fn select(tab: BrowserTab, column: Int, row: Int) {
  tab.press_in(css("[aria-label$='column {column}, row {row}']"), "enter")
}

pub fn go_to(tab: BrowserTab, title: Str) {
  tab.click(css("#nights"))
  tab.click(css("[role=option]", showing: title))
}

// Each listed night's stars, from the first night on.
pub fn stars(tab: BrowserTab) -> List<Text> {
  tab.click(css("#nights"))
  rows = tab.texts(css("[role=option] .star-row"))
  tab.press("escape")
  rows
}

pub fn pin(tab: BrowserTab, column: Int, row: Int) {
  select(tab, column, row)
  tab.press("n")
}

// The towers from the oldest to the newest, as a link gives them.
pub fn link(tab: BrowserTab) -> Text {
  tab.click("Copy a link to these towers")
  "/?{tab.copied()?.cut('?').1 else panic("no link was copied")}"
}

// The picture and a screen reader have to agree.
pub fn expect_pins(tab: BrowserTab, names: [Str]) {
  expect tab.count(css(".pin")) == names.size
  expect tab.count(css("[aria-label*=pinned]")) == names.size
  for name in names { expect tab.is_visible(name) }
}

// All that's in storage.
pub fn saved(tab: BrowserTab) -> Map<Text, Text> {
  Map.of(tab.stored_keys(:local), key => (key, tab.stored(:local, key) else panic("it's listed")))
}

// A tower as storage holds it. It's spelled out, since the page's own encoder would follow a change
// that old saves can't. Columns and rows count from 1 here too.
pub fn tower_json(kind: Str, cut: Int, mouth: Str, column: Int, row: Int) -> Text {
  plot = "\{\"column\":{column - 1},\"row\":{row - 1}}"
  "\{\"plot\":{plot},\"pipe\":\{\"kind\":\"{kind}\",\"cut\":{cut}},\"mouth\":\"{mouth}\"}"
}

// Saves a night's towers as another tab would. Each is what `tower_json` gives.
pub fn store_towers(tab: BrowserTab, night: Int, plan: [Text], is_heard: Bool = true) {
  tab.store(:local, "logbook/{night}/towers", "[{plan.join(",")}]", is_heard: is_heard)
}

// The five flutes' two E4s, once they're pinned.
pub const back_flute = "E4 flute facing south-west, pinned, column 6, row 1"
pub const front_flute = "E4 flute facing south-west, pinned, column 6, row 4"

// The flute at the back is left selected.
pub fn both_pinned() -> BrowserTab {
  tab = open_tab(five_flutes)
  for row in [4, 1] { pin(tab, 6, row) }
  expect_pins(tab, [back_flute, front_flute])
  tab
}

// He has told the whole of the one step that `nearly_there` needs.
pub fn expect_whole_step(tab: BrowserTab) {
  expect advice(tab)[0] == "Move the F4 horn at column 4, row 1 to column 3, row 2."
  expect tab.is_visible("Do it") and tab.count(css(".chalk")) == 2
}
