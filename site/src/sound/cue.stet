// Says what is to be heard, as plain values. The synthesizer decides how it sounds.
import ../rules/headland { Headland }
import ../rules/land { Column }
import ../rules/matching { Note }
import ../rules/night { Night }
import ../rules/pipe { Kind, Knots }
import ../rules/pitch { Pitch }
import ../rules/reading { Reading }
import ../rules/score { Beat, Mark, Score }
import ../rules/wind

pub data Tone { kind: Kind, pitch: Pitch, column: Column, is_howl: Bool }

// Cues are played one after another. Chimes give the tune itself, with no wind and no pipes.
pub data Cue { length: Duration, wind: Knots = 0, tones: List<Tone> = [], chimes: List<Pitch> = [] }

pub spec fn Cue.times_heard(self, pitch: Pitch, is_howl: Bool) -> Int {
  @tones.count(tone => tone.pitch == pitch and tone.is_howl == is_howl)
}

fn tone_of(heard: Reading) -> Tone? {
  tower = heard.tower
  Tone {
    kind: tower.pipe.kind,
    pitch: try heard.note,
    column: tower.plot.column,
    is_howl: heard.is_howl,
  }
}

proof fn tones_follow_readings(readings: [Reading]) {
  claim every pitch: Pitch {
    every is_howl: Bool {
      readings.filter_map(tone_of).count(tone => tone.pitch == pitch and tone.is_howl == is_howl)
        == readings.count(one => one.is_marked(pitch, is_howl))
    }
  }

  if readings.size > 0 { tones_follow_readings(readings[..readings.size - 1]) }
}

pub fn for_gust(headland: Headland, beat: Beat, length: Duration) -> Cue {
  claim result.length == length and result.wind == beat.gust.knots and result.chimes.is_empty()
  claim every pitch: Pitch {
    sounded = score.towers_sounding(headland, beat.gust, pitch)
    wanted = beat.wanted.count_of(pitch)
    result.times_heard(pitch, false) == score.marks_due(:played, wanted, sounded)
      and result.times_heard(pitch, true) == score.marks_due(:howl, wanted, sounded)
  }

  // Each tone has the voice and the place of a tower that sounds it.
  claim every tone in result.tones {
    any tower in headland.towers {
      wind.note(headland, tower, beat.gust) == tone.pitch
        and tone.kind == tower.pipe.kind
        and tone.column == tower.plot.column
    }
  }

  // Each tower that sounds is heard in its own voice, and howls only if older ones have its note
  // as often as it's wanted.
  claim every i, tower in headland.towers {
    if wind.note(headland, tower, beat.gust) is some(pitch) {
      older = headland.towers[..i].count(one => wind.note(headland, one, beat.gust) == pitch)
      is_howl = older >= beat.wanted.count_of(pitch)
      result.tones.has(Tone { kind: tower.pipe.kind, pitch, column: tower.plot.column, is_howl })
    }
  }

  readings = reading.readings(headland, beat)
  proof tones_follow_readings(readings)
  Cue { length, wind: beat.gust.knots, tones: readings.filter_map(tone_of) }
}

pub fn for_storm(headland: Headland, night: Night) -> List<Cue> {
  claim result.size == night.beats.size
  claim every time, beat in night.beats {
    result[time].length == night.eighth * beat.eighths
      and result[time].wind == beat.gust.knots
      and result[time].chimes.is_empty()
      and result[time].tones == for_gust(headland, beat, result[time].length).tones
  }

  // The storm's sound has just the notes of its score, and howls just where the score says so.
  claim if Score(headland, night.beats).marks() returns marks {
    every time, one in result {
      every pitch: Pitch {
        note = Note { time, pitch }
        one.times_heard(pitch, false) == marks.count_of(Mark { note, outcome: :played })
          and one.times_heard(pitch, true) == marks.count_of(Mark { note, outcome: :howl })
      }
    }
  }

  night.beats.map(beat => for_gust(headland, beat, night.eighth * beat.eighths))
}

pub fn for_tune(night: Night) -> List<Cue> {
  claim result.size == night.beats.size
  claim every time, beat in night.beats {
    result[time].length == night.eighth * beat.eighths and result[time].chimes == beat.wanted
  }

  claim every one in result { one.wind == 0 and one.tones.is_empty() }

  night.beats.map(beat => Cue { length: night.eighth * beat.eighths, chimes: beat.wanted })
}
