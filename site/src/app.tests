import test_tabs { css, open_tab }
import ./helpers { Ear, advice, go_to, raise, towers, turf }
import ./sound/speaker { Speaker }

with test_tabs, Speaker = Ear {}

test "the handbook gives each kind's winds, and keys do nothing behind it" {
  tab = open_tab("/")
  raise(tab, 3, 3)
  tab.click("How to play")
  expect tab.texts(css(".handbook li")) == [
    "A flute speaks above 10 knots, and jumps an octave above 30.",
    "A horn speaks above 20 knots, and jumps a fifth above 40.",
    "A reed speaks above 8 knots, and jumps a fourth above 20.",
  ]
  tab.press("x")
  tab.press("escape")
  expect tab.count(css(".handbook")) == 0 and towers(tab) == ["G4"]
}

test "the handbook explains the keeper's advice, and lists its key" {
  tab = open_tab("/")
  tab.click("How to play")
  expect tab.is_visible("Asking the keeper")
  expect tab.has_text(css(".handbook dl"), "Ask the keeper")
  tab.press("k")
  tab.press("escape")
  expect advice(tab) == []
}

test "the handbook explains pins and lists their key, and is whole on a laptop or a tablet" {
  tab = open_tab("/")
  (width, height) = each((1280, 800), (768, 1024))
  tab.resize(width, height)
  tab.click("How to play")
  expect tab.is_visible("Pins") and tab.has_text(css(".handbook dl"), "Pin or unpin the tower")
  (book, pages) = (tab.bounding_box(css(".handbook")), tab.bounding_box(css(".pages")))
  expect pages.y + pages.height + 20.0 <= book.y + book.height
}

test "a laptop shows the headland, the bench and the whole score at once" {
  tab = open_tab("/")
  go_to(tab, each("Frère Jacques", "Drunken Sailor"))
  raise(tab, 4, 4)
  sheet = tab.bounding_box(css(".sheet"))
  expect sheet.y + sheet.height <= 800.0 and not tab.overflows_horizontally(css("#bars"))
}

test "on a phone nothing spills over, and the score scrolls to the chosen gust" {
  tab = open_tab("/")
  tab.resize(360, 740)
  go_to(tab, "Drunken Sailor")
  tab.tap(turf(6, 1))
  tab.press("left")
  last = tab.bounding_box(css("#gust-20"))
  expect last.x + last.width <= 360.0 and not tab.overflows_horizontally(css("html"))
}

test "random clicks and keys break nothing" {
  set_time_limit(120s)
  open_tab("/").run_random_steps(80)
}

test "a phone on its side has room beside the picture to scroll by" {
  tab = open_tab("/")
  tab.resize(844, 390)
  stage = tab.bounding_box(css(".stage"))
  expect stage.x > 100.0 and stage.y + stage.height <= 390.0
}
