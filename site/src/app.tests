import test_tabs { css, open_tab }
import ./helpers { Ear, raise, towers }
import ./sound/speaker { Speaker }

with test_tabs, Speaker = Ear {}

test "the handbook gives each kind's winds, and keys do nothing behind it" {
  tab = open_tab("/")
  raise(tab, 3, 3)
  tab.click("How to play")
  expect tab.texts(css(".handbook li")) == [
    "A flute speaks above 10 knots, and jumps an octave above 30.",
    "A horn speaks above 20 knots, and jumps a fifth above 40.",
    "A reed speaks above 8 knots, and jumps a fourth above 20.",
  ]
  tab.press("x")
  tab.press("escape")
  expect tab.count(css(".handbook")) == 0 and towers(tab) == ["G4"]
}
