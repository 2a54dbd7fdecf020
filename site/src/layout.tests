// What has to be on the screen together, and what must never be covered.
import test_tabs { BoundingBox, BrowserTab, css, open_tab }
import ./helpers {
  Ear, advice, ask_twice, go_to, nearly_there, open_at, pin, play_storm, raise, select, turf,
}
import ./rules/calendar
import ./rules/headland { Tower }
import ./rules/night { Night }
import ./rules/pipe { Pipe }
import ./rules/plan_code
import ./rules/wind
import ./sound/speaker { Speaker }

with test_tabs, Speaker = Ear {}

// The page mustn't have been scrolled to bring them there.
fn expect_on_screen(tab: BrowserTab, width: F64, height: F64, selectors: [Str]) {
  expect tab.bounding_box(css(".game")).y == 0.0
  for selector in selectors {
    for box in tab.bounding_boxes(css(selector)) {
      expect box.x >= 0.0 and box.x + box.width <= width
      expect box.y >= 0.0 and box.y + box.height <= height
    }
  }
}

fn expect_caption_is_clear(tab: BrowserTab) {
  towers = tab.bounding_boxes(css(".tower, .grip"))
  for part in tab.bounding_boxes(css(".vane p, .compass")) {
    expect towers.filter(tower => tower.overlaps(part)) == []
  }
}

const four_tall_flutes = "/?night=6&towers=ecatgebatgedatgeaatg"
const tuning_parts: List<Str> = [".tower", ".grip", "[type=range]", ".dial button"]

test "on a phone, the caption is clear of a tall tower in the back row" {
  tab = open_at(390, 800, four_tall_flutes)
  select(tab, 5, 1)
  expect tab.texts(css(".vane span")) == ["Gust 1 wants E4"]
  expect_caption_is_clear(tab)
}

test "a phone shows a selected tower with its length slider and its whole mouth dial" {
  tab = open_at(390, 800, four_tall_flutes)
  select(tab, 5, 1)
  expect tab.count(css(".dial button")) == 8
  expect_on_screen(tab, 390.0, 800.0, tuning_parts)
}

test "in any window, the caption is clear of the tallest towers, front and back" {
  set_time_limit(120s)

  // All eight are sounding, so each has its glow and its note too.
  tab = open_at(1280, 800, "/?night=8&towers=bactecacteeactefactebdctecdcteedctefdcte")
  expect tab.count(css(".sound")) == 8
  for (width, height) in [
    (320, 568), (390, 800), (599, 900), (600, 900), (568, 320), (640, 360), (844, 390), (768, 1024),
    (960, 600), (1366, 768), (1920, 1080),
  ] {
    tab.resize(width, height)
    for column in [2, 6] {
      select(tab, column, 1)
      expect_caption_is_clear(tab)
    }
  }
}

const nine_howlers = "/?night=6&towers=caaahebaahfaabheaachbbadhfbaehfcafhfdaghcbahh"

test "on a phone, a tower can be tuned in sight of it, however long the score has grown" {
  tab = open_at(390, 800, nine_howlers)
  select(tab, 3, 1)
  play_storm(tab)
  expect_on_screen(tab, 390.0, 800.0, tuning_parts + [".storm", ".vane"])
  tab.tap("Face east")
  tab.tap("Longer")
  expect tab.is_visible("C♯5 flute facing east, column 3, row 1")
  expect_on_screen(tab, 390.0, 800.0, tuning_parts)
  expect not tab.overflows_horizontally(css("html"))
}

test "the length slider and the mouth dial are there just once, as a window is resized" {
  tab = open_at(390, 800, four_tall_flutes)
  select(tab, 5, 1)
  for width in [599, 600, 1280, 390] {
    tab.resize(width, 800)
    expect tab.count(css("[type=range]")) == 1 and tab.count(css(".dial")) == 1
    expect tab.is_visible("Pull down") and tab.is_visible("Horn")
  }
}

const laptop_parts: List<Str> = [".stage", "aside", "aside footer", ".sheet", ".names span"]
const advice_parts: List<Str> = [".stage", ".keeper", ".keeper p", ".keeper button"]

test "a small laptop shows the picture, the workbench and a score with two lines of names" {
  tab = open_at(1366, 768, nine_howlers)
  select(tab, 3, 1)
  play_storm(tab)
  expect tab.texts(css(".tally li")) == ["0 of 16 played", "16 missing", "10 howls"]
  expect_on_screen(tab, 1366.0, 768.0, laptop_parts)
}

// All of the night's pipes howl in its strongest gust, on G♯, which is the widest name.
fn noisiest_plan(night: Night) -> List<Tower> {
  gust = night.beats.max_by(beat => beat.gust.knots)?.gust else panic("a night has gusts")
  var plan = List<Tower>()
  for plot in night.land.turf {
    built = night.build(plan + [Tower { plot, pipe: Pipe.tuned(:flute, 68), mouth: gust.from }])
    if built.towers.all(tower => wind.note(built, tower, gust) is not none) { plan = built.towers }
  }

  expect plan.size == night.par() + 2
  plan
}

test "a small laptop fits every night's workbench above its most crowded score" {
  set_time_limit(120s)

  // The composed nights all have the ninth's advice, allowance and number of gusts.
  number = each(1..=9)
  plan = noisiest_plan(calendar.night_for(number))
  tab = open_at(1366, 768, "/?night={number}&towers={plan_code.write(plan)}")
  tab.set_frame_rate(4)
  expect_on_screen(tab, 1366.0, 768.0, laptop_parts)
  select(tab, plan[0].plot.column + 1, plan[0].plot.row + 1)
  play_storm(tab)
  expect tab.count(css(".names .howl")) >= plan.size
  expect_on_screen(tab, 1366.0, 768.0, laptop_parts)
  ask_twice(tab)
  expect_on_screen(tab, 1366.0, 768.0, laptop_parts + advice_parts)
}

test "the advice and Do it fit a small laptop with the whole score, and a phone with the picture" {
  (width, height) = each((1366, 768), (390, 800))
  tab = open_at(width, height, nine_howlers)
  play_storm(tab)
  ask_twice(tab)
  expect tab.is_visible("Do it")
  beside = if width == 390 { tuning_parts } else { laptop_parts }
  expect_on_screen(tab, F64(width), F64(height), advice_parts + beside)
}

const longest_advice = "/?night=5&towers=fbcofebadgcdafddccmeeaakecccha"

test "on a small laptop, his longest advice takes no room from the score" {
  tab = open_at(1366, 768, longest_advice)
  sheet = tab.bounding_box(css(".sheet"))
  ask_twice(tab)
  expect advice(tab)[0].starts_with("From my plan") and tab.bounding_box(css(".sheet")) == sheet
}

test "in any window, the advice is on the screen, and covers no tower, plot or caption" {
  set_time_limit(120s)

  // The second has tall towers in the front row, with their fans pointing at the advice.
  tab = open_at(1280, 800, each(longest_advice, "/?night=8&towers=bdctdcdcteedctffdcte"))
  for (width, height) in [
    (320, 568), (390, 800), (600, 900), (568, 320), (844, 390), (768, 1024), (960, 600),
    (1366, 650), (1366, 768), (1920, 1080),
  ] {
    tab.resize(width, height)
    for _ in 0..2 { tab.press("k") }
    card = tab.bounding_box(css(".keeper"))
    expect card.height > 0.0 and card.y >= 0.0 and card.y + card.height < F64(height + 1)
    covered = tab.bounding_boxes(css(".tower, .turf, .vane p, .compass"))
    expect covered.filter(box => box.overlaps(card)) == []
    expect not tab.overflows_horizontally(css("html"))
  }
}

test "asking brings the picture back onto a phone that was scrolled down to the workbench" {
  tab = open_at(390, 800, nine_howlers)
  tab.focus("Show the keeper's plan")
  expect tab.bounding_box(css(".stage")).y < 0.0
  for _ in 0..2 { tab.press("k") }
  stage = tab.bounding_box(css(".stage"))
  expect stage.y >= 0.0 and stage.y + stage.height <= 800.0
}

test "a pin is clear of its tower's notes and grip, from the shortest pipe to the longest" {
  (width, height) = each((1366, 768), (390, 800))

  // This flute is sounding, so it has a note above it too.
  tab = open_at(width, height, "/?night=1&towers=fca{each("a", "b", "t")}f")
  pin(tab, 6, 3)
  box = tab.bounding_box(css(".pin"))
  others = tab.bounding_boxes(css(".base-note, .sound text, .grip"))
  expect others.size == 3 and others.filter(other => other.overlaps(box)) == []
  expect_on_screen(tab, F64(width), F64(height), [".pin"])
}

test "a small laptop shows five pins, the workbench with Pin, and the whole score" {
  tab = open_at(1366, 768, nearly_there)
  for (column, row) in [(3, 1), (5, 4), (6, 3), (5, 2), (6, 1)] { pin(tab, column, row) }
  play_storm(tab)
  expect tab.count(css(".pin")) == 5 and tab.attribute("Pin", "aria-pressed") == "true"
  expect_on_screen(tab, 1366.0, 768.0, laptop_parts + [".pin", ".pin-toggle"])
}

test "in any window, Pin and Pull down are on the title's line, and within the workbench" {
  tab = open_at(1280, 800, "/?night=1&towers=fcaif")
  select(tab, 6, 3)
  for width in [320, 390, 600, 960, 1366] {
    tab.resize(width, 768)
    (bench, title) = (tab.bounding_box(css("aside")), tab.bounding_box(css("aside hgroup")))
    expect tab.bounding_box(css("aside header")).height == title.height and title.height < 45.0
    for button in tab.bounding_boxes(css("aside header button")) {
      expect not button.overlaps(title) and button.x + button.width < bench.x + bench.width
    }

    expect not tab.overflows_horizontally(css("html"))
  }
}

fn middle(box: BoundingBox) -> Int { (box.y + box.height / 2.0).round().to_int_clamped(0, 9999) }

fn expect_two_rows(tab: BrowserTab) {
  parts = tab.bounding_boxes(css("h1, #nights, .tools button"))
  expect parts.size == 6 and Set.of(parts.map(middle)).size == 2
  expect parts.all(a => parts.count(b => a.overlaps(b)) == 1)
  expect tab.is_visible("Ask the keeper") and not tab.overflows_horizontally(css("html"))

  // The night's whole title is within its button.
  (button, title) = (tab.bounding_box(css("#nights")), tab.bounding_box(css("#nights > span")))
  expect title.height <= button.height and title.x + title.width < button.x + button.width - 20.0
}

test "a phone's top bar has two rows, for a finger or a mouse, however long the night's title" {
  set_time_limit(120s)

  // Night 292, "The Cromarty Farewell", is as wide as any.
  tab = open_at(390, 800, "/?night={each(1, 4, 26, 292)}", is_touched: each(true, false))
  expect_two_rows(tab)
  expect tab.bounding_box(css("h1")).height < 25.0
  expect tab.bounding_box(css("#nights > span")).height < 20.0
  for width in [320, 360, 599] {
    tab.resize(width, 800)
    expect_two_rows(tab)
  }
}

test "a laptop shows the headland, the bench and the whole score at once" {
  tab = open_tab("/")
  go_to(tab, each("Frère Jacques", "Drunken Sailor"))
  raise(tab, 4, 4)
  sheet = tab.bounding_box(css(".sheet"))
  expect sheet.y + sheet.height <= 800.0 and not tab.overflows_horizontally(css("#bars"))
}

test "on a phone nothing spills over, and the score scrolls to the chosen gust" {
  tab = open_tab("/")
  tab.resize(360, 740)
  go_to(tab, "Drunken Sailor")
  tab.tap(turf(6, 1))
  tab.press("left")
  last = tab.bounding_box(css("#gust-20"))
  expect last.x + last.width <= 360.0 and not tab.overflows_horizontally(css("html"))
}

test "a phone on its side has room beside the picture to scroll by" {
  tab = open_tab("/")
  tab.resize(844, 390)
  stage = tab.bounding_box(css(".stage"))
  expect stage.x > 100.0 and stage.y + stage.height <= 390.0
}
