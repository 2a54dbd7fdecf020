// When the keeper's advice stays and when it goes.
import test_tabs { BrowserTab, css, open_tab }
import ./helpers {
  Ear, advice, ask_twice, expect_whole_step, go_to, nearly_there, play_storm, raise, select,
  store_towers, tower_json, towers,
}
import ./sound/speaker { Speaker }

with test_tabs, Speaker = Ear {}

fn advised_tab() -> BrowserTab {
  tab = open_tab(nearly_there)
  ask_twice(tab)
  expect_whole_step(tab)
  tab
}

fn expect_no_advice(tab: BrowserTab) {
  expect advice(tab) == [] and not tab.is_visible("Do it") and tab.count(css(".chalk")) == 0
}

type Pastime =
  | gust
  | tower
  | storm
  | tune
  | handbook
  | night_list
  | idle_n
  | tab_elsewhere
  | tab_plays

test "the advice stays while the towers do, and Do it still changes the tower that he named" {
  tab = advised_tab()
  match Pastime.all[each(0..Pastime.all.size)] {
    :gust => tab.click(css("#gust-3"))
    :tower => select(tab, 6, 3)
    :storm => play_storm(tab)
    :tune => tab.click("Hear the tune")
    :handbook => {
      tab.click("How to play")
      tab.press("escape")
    }
    :night_list => {
      tab.click(css("#nights"))
      tab.press("escape")
    }
    :idle_n => {
      // This lets go of the tower, as Escape would, but keeps the advice.
      go_to(tab, "Drunken Sailor")
      tab.press("n")
    }
    :tab_elsewhere => raise(open_tab("/?night=1"), 3, 3)
    :tab_plays => play_storm(open_tab("/"))
  }

  expect_whole_step(tab)
  tab.click("Do it")
  expect tab.name_of(css(".turf.selected")) == "F4 horn facing south-west, column 3, row 2"
  play_storm(tab)
  expect tab.texts(css(".verdict .star-row")) == ["★★★"]
}

type Ending = turn | cut | undo | clear | other_tab | other_night | button | escape | pin

test "the advice goes for good, even if the same towers come back, and the next ask is a nudge" {
  tab = advised_tab()
  ending = Ending.all[each(0..Ending.all.size)]
  other = open_tab("/")
  match ending {
    :turn => {
      select(tab, 6, 3)
      tab.press("e")
    }
    :cut => tab.press("r")
    :undo => tab.click("Undo")
    :clear => tab.click("Clear the headland")
    :other_tab => {
      tab.hide()
      other.click("Clear the headland")
      other.click("Undo")
      tab.show()
    }
    :other_night => go_to(tab, "Frère Jacques")
    :button => tab.click("Close the advice")
    :escape => tab.press("escape")
    :pin => tab.click("Pin")
  }

  expect_no_advice(tab)
  match ending {
    :turn | :cut | :clear => tab.click("Undo")
    :undo => tab.click("Redo")
    :other_night => go_to(tab, "Drunken Sailor")
    :pin => tab.click("Pin")
    :other_tab | :button | :escape => {}
  }

  expect_no_advice(tab)
  tab.press("k")
  expect advice(tab)[0] == "Look at the F4 horn at column 4, row 1, in gust 10."
  expect not tab.is_visible("Do it")
}

test "another night takes the advice away, though both headlands are bare" {
  tab = open_tab("/")
  ask_twice(tab)
  go_to(tab, "Frère Jacques")
  expect_no_advice(tab)
}

test "a tower that's pulled down in a second tab takes the advice away, and stays down" {
  tab = advised_tab()
  other = open_tab("/")
  select(other, 6, 3)
  other.click("Pull down")
  expect_no_advice(tab)
  expect towers(tab).size == 5 and towers(other) == towers(tab)
}

test "Do it is refused if another tab has changed the towers, and the news hasn't come" {
  tab = advised_tab()
  tower = tower_json("horn", 7, "south_west", 4, 1)
  store_towers(tab, 4, [tower], is_heard: false)
  tab.click("Do it")
  expect tab.is_visible("Another tab had changed these towers, so they're as it left them.")
  expect tab.is_visible("F4 horn facing south-west, column 4, row 1") and towers(tab) == ["F4"]
  expect_no_advice(tab)
}

test "of two tabs with the same advice, only the first to do it makes a step" {
  tab = advised_tab()
  other = open_tab("/")
  ask_twice(other)
  other.click("Do it")
  expect_no_advice(tab)
  expect tab.is_visible("F4 horn facing south-west, column 3, row 2")
}
