// What has to be on the screen together, and what must never be covered.
import test_tabs { BoundingBox, BrowserTab, css, open_blank_tab }
import ./helpers { Ear }
import ./sound/speaker { Speaker }

with test_tabs, Speaker = Ear {}

fn open_at(width: Int, height: Int, address: Str) -> BrowserTab {
  tab = open_blank_tab()
  tab.resize(width, height)
  tab.visit(address)
  tab
}

fn select(tab: BrowserTab, column: Int, row: Int) {
  tab.press_in(css("[aria-label$='column {column}, row {row}']"), "enter")
}

// The page mustn't have been scrolled to bring them there.
fn expect_on_screen(tab: BrowserTab, width: F64, height: F64, selectors: [Str]) {
  expect tab.bounding_box(css(".game")).y == 0.0
  for selector in selectors {
    for box in tab.bounding_boxes(css(selector)) {
      expect box.x >= 0.0 and box.x + box.width <= width
      expect box.y >= 0.0 and box.y + box.height <= height
    }
  }
}

fn expect_caption_is_clear(tab: BrowserTab) {
  towers = tab.bounding_boxes(css(".tower, .grip"))
  for part in tab.bounding_boxes(css(".vane p, .compass")) {
    expect towers.filter(tower => tower.overlaps(part)) == []
  }
}

const four_tall_flutes = "/?night=6&towers=ecatgebatgedatgeaatg"
const tuning_parts: List<Str> = [".tower", ".grip", "[type=range]", ".dial button"]

test "on a phone, the caption is clear of a tall tower in the back row" {
  tab = open_at(390, 800, four_tall_flutes)
  select(tab, 5, 1)
  expect tab.texts(css(".vane span")) == ["Gust 1 wants E4"]
  expect_caption_is_clear(tab)
}

test "a phone shows a selected tower with its length slider and its whole mouth dial" {
  tab = open_at(390, 800, four_tall_flutes)
  select(tab, 5, 1)
  expect tab.count(css(".dial button")) == 8
  expect_on_screen(tab, 390.0, 800.0, tuning_parts)
}
