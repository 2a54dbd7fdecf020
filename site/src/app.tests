// The page as a whole. Every other page test is in the file that's named for its subject.
import test_tabs { css, open_tab }
import ./helpers { Ear, link, open_at, play_storm, three_flutes, turf }
import ./sound/speaker { Speaker }

with test_tabs, Speaker = Ear {}

test "the README's steps win the first night, and give its link" {
  tab = open_at(1366, 768, "/", is_calm: true)
  tab.set_frame_rate(4)
  for (gust, column, row, presses, note) in [
    (1, 2, 3, 3, "E4"), (2, 3, 2, 5, "D4"), (3, 5, 2, 7, "C4"),
  ] {
    tab.click(css("#gust-{gust}"))
    tab.click(turf(column, row))
    for _ in 0..presses { tab.click("Longer") }
    expect tab.texts(css("aside h2")) == ["{note} flute"]
  }

  play_storm(tab)
  expect tab.texts(css(".verdict :is(.star-row, .remark, li)"))
    == ["★★★", "The whole coast is listening.", "6 of 6 played"]
  expect link(tab) == three_flutes
}

test "random clicks and keys break nothing" {
  set_time_limit(120s)
  open_tab("/").run_random_steps(80)
}
