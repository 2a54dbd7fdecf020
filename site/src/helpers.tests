import test_tabs { BrowserTab, css }

// Columns and rows count from 1, as they do on the page. This uses the keyboard, since a tall tower
// may cover the middle of the plot behind it.
pub fn raise(tab: BrowserTab, column: Int, row: Int) {
  tab.press_in("Turf, column {column}, row {row}", "enter")
}

// The base note of each tower, from the back row to the front.
pub fn towers(tab: BrowserTab) -> List<Text> { tab.texts(css(".base-note")) }
