// The handbook that the book button opens.
import test_tabs { css, open_tab }
import ./helpers { Ear, advice, raise, towers }
import ./sound/speaker { Speaker }

with test_tabs, Speaker = Ear {}

test "the handbook gives each kind's winds, and keys do nothing behind it" {
  tab = open_tab("/")
  raise(tab, 3, 3)
  tab.click("How to play")
  expect tab.texts(css(".handbook li")) == [
    "A flute speaks above 10 knots, and jumps an octave above 30.",
    "A horn speaks above 20 knots, and jumps a fifth above 40.",
    "A reed speaks above 8 knots, and jumps a fourth above 20.",
  ]
  tab.press("x")
  tab.press("escape")
  expect tab.count(css(".handbook")) == 0 and towers(tab) == ["G4"]
}

test "the handbook explains the keeper's advice, and lists its key" {
  tab = open_tab("/")
  tab.click("How to play")
  expect tab.is_visible("Asking the keeper")
  expect tab.has_text(css(".handbook dl"), "Ask the keeper")
  tab.press("k")
  tab.press("escape")
  expect advice(tab) == []
}

test "the handbook explains pins and lists their key, and is whole on a laptop or a tablet" {
  tab = open_tab("/")
  (width, height) = each((1280, 800), (768, 1024))
  tab.resize(width, height)
  tab.click("How to play")
  expect tab.is_visible("Pins") and tab.has_text(css(".handbook dl"), "Pin or unpin the tower")
  (book, pages) = (tab.bounding_box(css(".handbook")), tab.bounding_box(css(".pages")))
  expect pages.y + pages.height + 20.0 <= book.y + book.height
}
