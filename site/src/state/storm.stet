// Plays the night through the towers, and keeps the score that it leaves.
import ../rules/calendar { NightNumber }
import ../rules/headland { Headland }
import ../rules/night { Stars }
import ../rules/score { Mark, Score }
import ../sound/cue
import ../sound/speaker { Speaker }
import ./building
import ./dragging
import ./tonight
import ./workshop

// How long a gust is heard for when it's picked, or when a tower is worked on.
const gust_sample_length = 600ms

// `heard` counts the gusts that have blown so far.
pub data Performance {
  headland: Headland,
  score: Score,
  stars: Stars,
  heard: Int = 0,
  is_over: Bool = false,
}

pub var latest: Performance? = none
var chime_time = 0

pub live is_blowing = blow.running

// The gust whose notes are being chimed, while the tune is played by itself.
pub live chiming: Int? = if chime_tune.running { @chime_time } else { none }

// A score stays on the sheet while the builder mends the faults that it shows.
pub live is_outdated = @latest is some(performance) and performance.headland != workshop.shown

pub live is_flawless = @latest is some(performance)
  and performance.is_over
  and performance.stars >= 2
  and not @is_outdated

pub fn marks_at(time: Int) -> List<Mark> {
  if @latest is some(performance) and time < performance.heard {
    performance.score.marks_at(time)
  } else {
    []
  }
}

pub action blow() {
  restart if running

  chime_tune.stop()
  workshop.perform(:finish_cutting)
  Speaker.play(cue.for_storm(workshop.shown, tonight.night))
  (night, built) = (copy tonight.night, copy workshop.shown)
  var performance = Performance {
    headland: built,
    score: Score(built, night.beats),
    stars: night.stars(built),
  }

  // Each gust is timed from the start, so that late timers don't add up.
  var gust_end = Clock.monotonic()
  for time, beat in night.beats {
    tonight.pick_gust(time)
    performance.heard = time + 1
    @latest = performance
    gust_end += night.eighth * beat.eighths
    await sleep(gust_end - Clock.monotonic())
  }

  tonight.pick_gust(performance.score.first_fault() else tonight.time)
  @latest = Performance { ..performance, is_over: true }
  building.award(performance.stars)
}

pub action chime_tune() {
  restart if running

  blow.stop()
  cues = cue.for_tune(tonight.night)
  Speaker.play(cues)
  var chime_end = Clock.monotonic()
  for time, chime in cues {
    @chime_time = time
    chime_end += chime.length
    await sleep(chime_end - Clock.monotonic())
  }
}

pub fn calm() {
  blow.stop()
  chime_tune.stop()
  Speaker.hush()
}

pub fn toggle() {
  if @is_blowing { calm() } else { blow() }
}

pub fn go_to(number: NightNumber) {
  calm()
  @latest = none
  workshop.open(number)
}

pub fn try_gust(time: Int) {
  calm()
  tonight.pick_gust(time)
  Speaker.play([cue.for_gust(workshop.shown, tonight.beat, gust_sample_length)])
}

// A change to the towers stops any storm. Work on a tower is heard at once, in the chosen gust.
task sound_each_change {
  restart on building.changes_to_sound, dragging.changes_to_sound

  if workshop.selected is none { calm() } else { try_gust(tonight.time) }
}
