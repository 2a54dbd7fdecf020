// What the speaker is asked to play.
import test_tabs { BrowserTab, css, open_tab, wait }
import ./helpers { Ear, build_three_blind_mice, play_storm, raise }
import ./rules/calendar
import ./rules/headland { Tower }
import ./rules/pitch
import ./rules/plan_code
import ./sound/cue { Cue }
import ./sound/speaker { Speaker }

with test_tabs

fn describe(one: Cue) -> Text {
  tones = one.tones.map(tone => " {pitch.name(tone.pitch)}{if tone.is_howl { "!" } else { "" }}")
  chimes = one.chimes.map(note => " chime {pitch.name(note)}")
  "{one.length.ms()}ms {one.wind}kn{tones.join("")}{chimes.join("")}"
}

fn last_heard() -> List<Text> {
  call = Speaker.play.calls.last() else return []
  call.args.cues.map(describe)
}

test "the storm plays what the towers sound, howls and all" with Speaker = Ear {} {
  tab = open_tab("/")
  build_three_blind_mice(tab)
  tab.click("Face west")
  tab.click("Let the storm in")
  expect last_heard() == [
    "600ms 12kn E4", "600ms 13kn D4 C4!", "900ms 14kn", "300ms 6kn",
    "600ms 16kn E4", "600ms 18kn D4 C4!", "1200ms 20kn",
  ]

  hushes = Speaker.hush.calls.size
  tab.click("Stop the storm")
  expect Speaker.hush.calls.size == hushes + 1
}

fn names_in(one: Cue, is_howl: Bool) -> List<Text> {
  one.tones.filter(tone => tone.is_howl == is_howl).map(tone => tone.pitch).sorted().map(pitch.name)
}

fn expect_sheet_shows(tab: BrowserTab, cues: [Cue]) {
  expect cues.size == tab.count(css(".bar"))
  for time, one in cues {
    expect tab.texts(css("#gust-{time + 1} .names .played")) == names_in(one, false)
    expect tab.texts(css("#gust-{time + 1} .names .howl")) == names_in(one, true)
  }
}

test "the sheet shows what was heard, even if another tab clears the headland meanwhile"
    with Speaker = Ear {} {
  number = each(4, 6, 9)

  // The keeper's last tower becomes a double of the first.
  var plan = copy calendar.night_for(number).keepers_plan
  last = plan.size - 1
  plan[last] = Tower { ..plan[0], plot: plan[last].plot }
  tab = open_tab("/?night={number}&towers={plan_code.write(plan)}")
  tab.click("Let the storm in")
  wait(1s)
  open_tab("/").click("Clear the headland")
  wait(20s)

  expect tab.count(css(".base-note")) == 0 and Speaker.play.calls.size == 1
  expect_sheet_shows(tab, Speaker.play.calls[0].args.cues)
  for outcome in ["played", "missing", "howl"] { expect tab.count(css(".names .{outcome}")) > 0 }
}

test "the page is silent at first, and then plays each change and each gust" with Speaker = Ear {} {
  tab = open_tab("/")
  expect last_heard() == []
  raise(tab, 3, 3)
  expect last_heard() == ["600ms 12kn G4!"]
  tab.type("Length", "10")
  expect last_heard() == ["600ms 12kn E4"]
  tab.click(css("#gust-7"))
  expect last_heard() == ["600ms 20kn"]
}

test "the tune is chimed with no wind, and stops a storm" with Speaker = Ear {} {
  tab = open_tab("/")
  tab.click("Let the storm in")
  tab.click("Hear the tune")
  expect last_heard()[..4]
    == ["600ms 0kn chime E4", "600ms 0kn chime D4", "900ms 0kn chime C4", "300ms 0kn"]
  expect tab.is_visible("Let the storm in")
  wait(700ms)
  expect tab.texts(css(".chiming .names")) == ["D4"]
  tab.click("Stop the tune")
  expect tab.count(css(".chiming")) == 0
}

test "muting lasts through a reload" with Speaker = Ear {} {
  tab = open_tab("/")
  tab.click("Mute")
  tab.reload()
  tab.click("Mute")
  expect Speaker.set_muted.calls.map(call => call.args.is_muted) == [false, true, true, false]
}

test "the real synthesizer gets through a tune and a storm" {
  tab = open_tab("/")
  tab.click("Hear the tune")
  build_three_blind_mice(tab)
  play_storm(tab)
  expect tab.is_visible("6 of 6 played")
}
