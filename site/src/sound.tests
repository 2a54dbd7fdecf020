import test_tabs { css, open_tab, wait }
import ./helpers { Ear, build_three_blind_mice, play_storm, raise }
import ./rules/pitch
import ./sound/cue { Cue }
import ./sound/speaker { Speaker }

with test_tabs

fn describe(one: Cue) -> Text {
  tones = one.tones.map(tone => " {pitch.name(tone.pitch)}{if tone.is_howl { "!" } else { "" }}")
  chimes = one.chimes.map(note => " chime {pitch.name(note)}")
  "{one.length.ms()}ms {one.wind}kn{tones.join("")}{chimes.join("")}"
}

fn last_heard() -> List<Text> {
  call = Speaker.play.calls.last() else return []
  call.args.cues.map(describe)
}

test "the storm plays what the towers sound, howls and all" with Speaker = Ear {} {
  tab = open_tab("/")
  build_three_blind_mice(tab)
  tab.click("Face west")
  tab.click("Let the storm in")
  expect last_heard() == [
    "600ms 12kn E4", "600ms 13kn D4 C4!", "900ms 14kn", "300ms 6kn",
    "600ms 16kn E4", "600ms 18kn D4 C4!", "1200ms 20kn",
  ]

  hushes = Speaker.hush.calls.size
  tab.click("Stop the storm")
  expect Speaker.hush.calls.size == hushes + 1
}

test "the page is silent at first, and then plays each change and each gust" with Speaker = Ear {} {
  tab = open_tab("/")
  expect last_heard() == []
  raise(tab, 3, 3)
  expect last_heard() == ["600ms 12kn G4!"]
  tab.type("Length", "10")
  expect last_heard() == ["600ms 12kn E4"]
  tab.click(css("#gust-7"))
  expect last_heard() == ["600ms 20kn"]
}

test "the tune is chimed with no wind, and stops a storm" with Speaker = Ear {} {
  tab = open_tab("/")
  tab.click("Let the storm in")
  tab.click("Hear the tune")
  expect last_heard()[..4]
    == ["600ms 0kn chime E4", "600ms 0kn chime D4", "900ms 0kn chime C4", "300ms 0kn"]
  expect tab.is_visible("Let the storm in")
  wait(700ms)
  expect tab.texts(css(".chiming .names")) == ["D4"]
  tab.click("Stop the tune")
  expect tab.count(css(".chiming")) == 0
}

test "muting lasts through a reload" with Speaker = Ear {} {
  tab = open_tab("/")
  tab.click("Mute")
  tab.reload()
  tab.click("Mute")
  expect Speaker.set_muted.calls.map(call => call.args.is_muted) == [false, true, true, false]
}

test "the real synthesizer gets through a tune and a storm" {
  tab = open_tab("/")
  tab.click("Hear the tune")
  build_three_blind_mice(tab)
  play_storm(tab)
  expect tab.is_visible("6 of 6 played")
}
