import test_tabs { BrowserTab, css, open_tab }
import ./helpers { Ear, go_to, raise, towers }
import ./sound/speaker { Speaker }

with test_tabs, Speaker = Ear {}

const nights = css("#nights")

fn list_is_open(tab: BrowserTab) -> Bool { tab.is_visible(css("[role=listbox]")) }

test "P lets the storm in on a night that has just been picked" {
  tab = open_tab("/")
  if each(true, false) {
    go_to(tab, "Frère Jacques")
  } else {
    tab.focus(nights)
    for key in ["enter", "down", "enter"] { tab.press(key) }
  }

  tab.press("p")
  expect not list_is_open(tab) and tab.is_visible("The storm is playing Frère Jacques…")
}

test "R cuts the pipe once Escape has closed the list, and X in the open list does nothing" {
  tab = open_tab("/")
  raise(tab, 3, 3)
  tab.click(nights)
  tab.press("escape")
  tab.press("r")
  expect towers(tab) == ["F♯4"] and not list_is_open(tab)
  tab.click(nights)
  tab.press("x")
  expect towers(tab) == ["F♯4"] and list_is_open(tab)
}
