// What's kept between visits, and what two tabs can do to it.
import test_tabs { BrowserTab, css, open_blank_tab, open_tab }
import ./helpers { Ear, go_to, play_storm, select, three_flutes, towers }
import ./sound/speaker { Speaker }

with test_tabs, Speaker = Ear {}

const one_flute = "/?night=2&towers=faakf"

fn saved(tab: BrowserTab) -> Map<Text, Text> {
  Map.of(tab.stored_keys(:local), key => (key, tab.stored(:local, key) else panic("it's listed")))
}

// Two tabs that save in the same instant both start from what was there before. This has each work
// in a browser of its own, and then lands the second one's writes on top of the first one's.
fn at_once(first: BrowserTab, second: BrowserTab, work: fn()) {
  before = saved(second)
  work()
  for key, text in saved(second) {
    if before.get(key) != text { first.store(:local, key, text) }
  }

  first.reload()
}

fn open_both_nights(browser: Str) -> BrowserTab {
  tab = open_tab(three_flutes, browser: browser)
  tab.visit(one_flute)
  tab
}

// The first two nights' stars.
fn stars(tab: BrowserTab) -> List<Text> {
  tab.click(css("#nights"))
  rows = tab.texts(css("[role=option] .star-row"))
  tab.press("escape")
  copy rows[..2]
}

test "stars and another night's turn that are saved in the same instant are both kept" {
  (playing, building) = (open_both_nights("one"), open_both_nights("two"))
  playing.visit("/?night=1")
  select(building, 6, 1)
  (tab, other) = each((playing, building), (building, playing))
  at_once(tab, other, () => {
    play_storm(playing)
    for _ in 0..2 { building.press("e") }
  })

  go_to(tab, "Three Blind Mice")
  expect towers(tab) == ["D4", "C4", "E4"] and stars(tab) == ["★★★", "☆☆☆"]
  go_to(tab, "Frère Jacques")
  expect tab.is_visible("E4 flute facing north-west, column 6, row 1")
}
