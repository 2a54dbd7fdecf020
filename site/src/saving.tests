// What's kept between visits, and what two tabs can do to it.
import test_tabs { BrowserTab, css, open_blank_tab, open_tab, wait }
import ./helpers {
  Ear, build_three_blind_mice, go_to, link, play_storm, raise, raise_for, saved, select, stars,
  store_towers, three_flutes, tower_json, towers, turf,
}
import ./sound/speaker { Speaker }

with test_tabs, Speaker = Ear {}

const one_flute = "/?night=2&towers=faakf"

// Two tabs that save in the same instant both start from what was there before. This has each work
// in a browser of its own, and then lands the second one's writes on top of the first one's.
fn at_once(first: BrowserTab, second: BrowserTab, work: fn()) {
  before = saved(second)
  work()
  for key, text in saved(second) {
    if before.get(key) != text { first.store(:local, key, text) }
  }

  first.reload()
}

fn open_both_nights(browser: Str) -> BrowserTab {
  tab = open_tab(three_flutes, browser: browser)
  tab.visit(one_flute)
  tab
}

test "stars and another night's turn that are saved in the same instant are both kept" {
  (playing, building) = (open_both_nights("one"), open_both_nights("two"))
  playing.visit("/?night=1")
  select(building, 6, 1)
  (tab, other) = each((playing, building), (building, playing))
  at_once(tab, other, () => {
    play_storm(playing)
    for _ in 0..2 { building.press("e") }
  })

  go_to(tab, "Three Blind Mice")
  expect towers(tab) == ["D4", "C4", "E4"] and stars(tab)[..2] == ["★★★", "☆☆☆"]
  go_to(tab, "Frère Jacques")
  expect tab.is_visible("E4 flute facing north-west, column 6, row 1")
}

// The page once kept everything in one record. Each of `plans` is a night's number and its towers.
fn old_record(plans: [(Int, List<Text>)], stars: Str) -> Text {
  nights = plans.map(((number, plan)) => "[{number},[{plan.join(",")}]]")
  "\{\"plans\":[{nights.join(",")}],\"stars\":{stars}}"
}

const three_flutes_json: List<Text> = [
  tower_json("flute", 10, "south_west", 2, 3),
  tower_json("flute", 12, "west", 3, 2),
  tower_json("flute", 14, "north_west", 5, 2),
]

// The old record has the three flutes, and night 2's one.
fn open_old(address: Str, stars: Str, browser: Str = "tab") -> BrowserTab {
  tab = open_blank_tab(browser: browser)
  lone_flute = tower_json("flute", 10, "south_west", 6, 1)
  tab.store(:local, "logbook", old_record([(1, three_flutes_json), (2, [lone_flute])], stars))
  tab.visit(address)
  tab.set_frame_rate(4)
  tab
}

type Job = reload | clear | take_plan | storm

fn work(tab: BrowserTab, job: Job) {
  match job {
    :reload => tab.reload()
    :clear => tab.click("Clear the headland")
    :take_plan => for button in ["Show the keeper's plan", "Show me"] { tab.click(button) }
    :storm => play_storm(tab)
  }
}

fn towers_on(tab: BrowserTab, night: Int) -> Text {
  tab.visit("/?night={night}")
  link(tab)
}

test "whatever two tabs save in the same instant, each keeps its towers, and no stars are lost" {
  set_time_limit(120s)
  job = Job.all[each(0..Job.all.size)]
  (other_job, other_night, lands_first) = each(
    (Job.reload, 2, true),
    (Job.clear, 2, true),
    (Job.take_plan, 2, true),
    (Job.storm, 2, true),
    (Job.storm, 1, true),
    (Job.storm, 1, false),
  )

  tab = open_old("/?night=1", "[[2,1]]", browser: "one")
  other = open_old("/?night={other_night}", "[[2,1]]", browser: "two")
  var shown = List<Text>()
  (merged, later) = if lands_first { (tab, other) } else { (other, tab) }
  at_once(merged, later, () => {
    work(tab, job)
    work(other, other_job)
    shown = [link(tab), link(other)]
  })

  expect towers_on(merged, 1) == shown[0]
  expect towers_on(merged, 2) == if other_night == 2 { shown[1] } else { one_flute }
  is_played = job == :storm or other_night == 1
  expect stars(merged)[..2] == [if is_played { "★★★" } else { "☆☆☆" }, "★☆☆"]
}

test "the one record of old opens, and a night that's cleared stays so, with its stars" {
  tab = open_old("/?night=2", "[[1,3]]")
  expect link(tab) == one_flute and towers_on(tab, 1) == three_flutes
  expect stars(tab)[..2] == ["★★★", "☆☆☆"]
  tab.click("Clear the headland")
  tab.reload()
  expect towers(tab) == [] and stars(tab)[..2] == ["★★★", "☆☆☆"]
  play_storm(tab)
  expect towers_on(tab, 2) == one_flute and stars(tab)[..2] == ["★★★", "☆☆☆"]
}

test "a storm doesn't lower the stars that another tab has won, even if the news hasn't come" {
  tab = open_tab("/")
  tab.store(:local, "logbook/1/stars", "2", is_heard: false)
  play_storm(tab)
  tab.reload()
  expect stars(tab)[..2] == ["★★☆", "☆☆☆"]
}

const no_room = css(".toast", showing: "Your changes couldn't be saved on this device.")

// Night 1's three stars, and a fourth tower on it, are shown but not saved. Night 2 is open.
fn open_with_no_room() -> BrowserTab {
  tab = open_tab(three_flutes)
  tab.set_storage_full(true)
  play_storm(tab)
  raise(tab, 6, 4)
  go_to(tab, "Frère Jacques")
  tab
}

test "while there's no room the page says so, and the next save that works keeps all that's shown" {
  tab = open_with_no_room()
  expect tab.count(no_room) == 1 and stars(tab)[..2] == ["★★★", "☆☆☆"]
  tab.click("Try again")
  expect tab.count(no_room) == 1
  tab.set_storage_full(false)
  if each(true, false) { tab.click("Try again") } else { raise(tab, 4, 4) }
  wait(1s)
  expect tab.count(no_room) == 0
  tab.visit("/?night=1")
  expect towers(tab) == ["D4", "C4", "E4", "G4"] and stars(tab)[..2] == ["★★★", "☆☆☆"]
}

test "towers that there was no room for don't later erase another tab's" {
  tab = open_with_no_room()
  tab.set_storage_full(false)
  tower = tower_json("flute", 14, "south", 2, 3)
  store_towers(tab, 1, [tower], is_heard: each(true, false))
  raise(tab, 4, 4)
  tab.visit("/?night=1")
  expect towers(tab) == ["C4"] and stars(tab)[..2] == ["★★★", "☆☆☆"]
}

test "a damaged value is owned up to until it's set aside, and costs nothing else" {
  (key, damaged) = each(("logbook/2/towers", "[nonsense"), ("logbook/2/stars", "4"))
  warning = css(".toast", showing: "Some of your saved towers or stars couldn't be read")
  tab = open_tab(three_flutes)
  play_storm(tab)
  expect tab.count(warning) == 0
  tab.store(:local, key, damaged)
  tab.reload()
  expect tab.count(warning) == 1 and towers(tab).size == 3 and stars(tab)[..2] == ["★★★", "☆☆☆"]
  raise(tab, 6, 4)
  tab.reload()
  expect tab.count(warning) == 0 and tab.stored(:local, "{key}.unread") == damaged
}

test "a logbook that the first version saved opens on the same night, with its tower and stars" {
  tower = tower_json("reed", 14, "south", 2, 3)
  tab = open_blank_tab()
  tab.store(:local, "logbook", old_record([(365, [tower])], "[[2,1]]"))
  tab.store(:local, "night", "365")
  tab.visit("/")
  expect tab.is_visible("D4 reed facing south, column 2, row 3")
  expect tab.texts(css(".report tbody tr")) == ["D4 reed 16 kn S, head-on 16 kn 8 kn Plays D4"]
  expect stars(tab)[..3] == ["☆☆☆", "★☆☆", "☆☆☆"]
}

test "each night keeps its towers and its best stars, through a reload" {
  tab = open_tab("/")
  build_three_blind_mice(tab)
  play_storm(tab)
  tab.click("Pull down")
  play_storm(tab)
  go_to(tab, "Frère Jacques")
  raise(tab, 4, 4)
  tab.reload()
  expect towers(tab) == ["G4"]
  go_to(tab, "Three Blind Mice")
  expect towers(tab) == ["D4", "E4"]
  expect stars(tab)[..2] == ["★★★", "☆☆☆"]
}

test "two tabs build on the same headland without losing a tower" {
  (first, second) = (open_tab("/"), open_tab("/"))
  raise_for(first, 1, "10", 2, 3)
  raise_for(second, 2, "12", 3, 2)
  first.click("Shorter")
  expect towers(first) == ["D4", "F4"] and towers(second) == ["D4", "F4"]
}

test "a tab that hasn't yet heard of another's tower doesn't erase it" {
  tab = open_tab("/")
  raise(tab, 3, 3)
  tower = tower_json("flute", 14, "south", 2, 3)
  store_towers(tab, 1, [tower], is_heard: false)
  tab.click(each(turf(5, 3), "Longer", "Undo", "Clear the headland"))
  expect towers(tab) == ["C4"] and tab.is_disabled("Undo")
  expect tab.has_text(css(".toast"), "Another tab had changed these towers")
  raise(tab, 5, 3)
  tab.reload()
  expect towers(tab) == ["C4", "G4"]
}

test "the game can be played when storage is damaged or full" {
  tab = open_blank_tab()
  tab.store(:local, "logbook", "[nonsense")
  tab.store(:local, "night", "0")
  tab.visit("/")
  tab.set_storage_full(true)
  build_three_blind_mice(tab)
  expect towers(tab) == ["C4", "D4", "E4"]
}

test "a logbook that can't be read is owned up to, and its text is kept" {
  damaged = each("[nonsense", `{"plans":[],"stars":[[1,3],[2,4]]}`)
  tab = open_tab("/")
  expect tab.count(css(".toast")) == 0
  tab.store(:local, "logbook", damaged)
  tab.reload()
  wait(1m)
  expect tab.count(css(".toast"), showing: "Your saved towers and stars couldn't be read") == 1
  raise(tab, 3, 3)
  expect tab.stored(:local, "logbook.unread") == damaged
  tab.reload()
  expect tab.count(css(".toast")) == 0 and towers(tab) == ["G4"]
}

test "a night's damaged towers fall back on the old record's, and it has the better stars" {
  warning = css(".toast", showing: "Some of your saved towers or stars couldn't be read")
  tab = open_blank_tab()
  tab.store(:local, "logbook", old_record([(1, three_flutes_json)], "[[1,3],[2,1]]"))
  for (key, text) in [("1/towers", "[nonsense"), ("1/stars", "1"), ("2/stars", "2")] {
    tab.store(:local, "logbook/{key}", text)
  }

  tab.visit("/")
  expect towers(tab) == ["D4", "C4", "E4"] and tab.count(warning) == 1
  expect stars(tab)[..2] == ["★★★", "★★☆"]
  select(tab, 3, 2)
  tab.click("Longer")
  tab.reload()
  expect towers(tab) == ["C♯4", "C4", "E4"] and stars(tab)[..2] == ["★★★", "★★☆"]
  expect tab.count(css(".toast")) == 0
  expect tab.stored(:local, "logbook/1/towers.unread") == "[nonsense"
}
