// Typing a night's number in the list of nights.
import random
import test_tabs { BrowserTab, css, open_tab, wait }
import ./helpers { Ear }
import ./sound/speaker { Speaker }

with test_tabs, Speaker = Ear {}

const nights = css("#nights")

fn open_night(tab: BrowserTab) -> Text { tab.texts(css("#nights .muted"))[0] }

test "a night's number, typed in the list, opens that night" {
  set_time_limit(120s)
  (from, digits, to) = each(
    (12, "11", 11),
    (22, "22", 22),
    (9, "1", 1),
    (120, "12", 12),
    (365, "111", 111),
    (12, "99", 9),
  )

  tab = open_tab("/?night={from}")
  gap = each(100ms, 400ms)
  tab.click(nights)
  for digit in digits.chars {
    tab.press("{digit}")
    wait(gap)
  }

  tab.press("enter")
  expect open_night(tab) == "Night {to}"
}

// The ways to be about to type. A digit on the closed list's button opens it.
type Start = clicked | by_key | pointer_gone | closed

fn begin(tab: BrowserTab, start: Start) {
  match start {
    :clicked => tab.click(nights)
    :by_key => tab.press_in(nights, "enter")
    :pointer_gone => {
      tab.click(nights)
      tab.hover(css("[aria-selected=true]"))
      tab.hover(css(".floating-backdrop"))
    }
    :closed => tab.focus(nights)
  }
}

test "from any night, the highlight is on the last listed number that the digits have made" {
  set_time_limit(120s)
  (from, listed) = each((1, 9), (12, 13), (120, 121))
  tab = open_tab("/?night={from}")
  var rng = random.new(from)

  // The list is closed and opened again at once, which mustn't carry a number over.
  for round in 0..12 {
    begin(tab, Start.all[round % Start.all.size])
    var number = 0
    var wanted: Int? = none
    for _ in 0..5 {
      gap = [0ms, 400ms, 900ms, 1s][rng.below(4)]
      digit = [0, 1, 1, 1, 2, 3, 9][rng.below(7)]
      wait(gap)
      tab.press("{digit}")
      number = if gap < 1s { 10 * number + digit } else { digit }
      if 1 <= number <= listed { wanted = number }
      if wanted is some(night) {
        expect tab.texts(css("[role=option]:focus .muted")) == ["{night}"]
      } else if Start.all[round % Start.all.size] != :pointer_gone {
        expect tab.texts(css("[role=option]:focus .muted")) == ["{from}"]
      }
    }

    tab.press("escape")
  }

  expect open_night(tab) == "Night {from}"
}
