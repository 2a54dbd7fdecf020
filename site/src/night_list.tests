// Typing a night's number in the list of nights.
import test_tabs { BrowserTab, css, open_tab, wait }
import ./helpers { Ear }
import ./sound/speaker { Speaker }

with test_tabs, Speaker = Ear {}

const nights = css("#nights")

fn open_night(tab: BrowserTab) -> Text { tab.texts(css("#nights .muted"))[0] }

test "a night's number, typed in the list, opens that night" {
  set_time_limit(120s)
  (from, digits, to) = each(
    (12, "11", 11),
    (22, "22", 22),
    (9, "1", 1),
    (120, "12", 12),
    (365, "111", 111),
    (12, "99", 9),
  )

  tab = open_tab("/?night={from}")
  gap = each(100ms, 400ms)
  tab.click(nights)
  for digit in digits.chars {
    tab.press("{digit}")
    wait(gap)
  }

  tab.press("enter")
  expect open_night(tab) == "Night {to}"
}
