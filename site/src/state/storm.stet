// Plays the night through the towers, and keeps the score that it leaves.
import ../rules/headland { Headland }
import ../rules/night { Stars }
import ../rules/score { Mark, Score }
import ./workshop

// `heard` counts the gusts that have blown so far.
pub data Performance {
  headland: Headland,
  score: Score,
  stars: Stars,
  heard: Int = 0,
  is_over: Bool = false,
}

pub var latest: Performance? = none

pub live is_blowing = blow.running

// A score stays on the sheet while the builder mends the faults that it shows.
pub live is_outdated = @latest is some(performance) and performance.headland != workshop.headland

pub fn marks_at(time: Int) -> List<Mark> {
  if @latest is some(performance) and time < performance.heard {
    performance.score.marks_at(time)
  } else {
    []
  }
}

pub action blow() {
  restart if running

  (tonight, built) = (copy workshop.night, copy workshop.headland)
  var performance = Performance {
    headland: built,
    score: Score(built, tonight.beats),
    stars: tonight.stars(built),
  }

  // Each gust is timed from the start, so that late timers don't add up.
  var gust_end = Clock.monotonic()
  for time, beat in tonight.beats {
    workshop.pick_gust(time)
    performance.heard = time + 1
    @latest = performance
    gust_end += tonight.eighth * beat.eighths
    await sleep(gust_end - Clock.monotonic())
  }

  workshop.pick_gust(performance.score.first_fault() else workshop.time)
  @latest = Performance { ..performance, is_over: true }
}

pub fn calm() { blow.stop() }

pub fn try_gust(time: Int) {
  calm()
  workshop.pick_gust(time)
}

task calm_when_rebuilt {
  run while @is_blowing and @is_outdated

  calm()
}
