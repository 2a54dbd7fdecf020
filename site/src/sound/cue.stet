// Says what is to be heard, as plain values. The synthesizer decides how it sounds.
import ../rules/headland { Headland }
import ../rules/land { Column }
import ../rules/night { Night }
import ../rules/pipe { Kind, Knots }
import ../rules/pitch { Pitch }
import ../rules/reading { Reading }
import ../rules/score { Beat }

pub data Tone { kind: Kind, pitch: Pitch, column: Column, is_howl: Bool }

// Cues are played one after another. Chimes give the tune itself, with no wind and no pipes.
pub data Cue { length: Duration, wind: Knots = 0, tones: List<Tone> = [], chimes: List<Pitch> = [] }

fn tone_of(heard: Reading) -> Tone? {
  tower = heard.tower
  Tone {
    kind: tower.pipe.kind,
    pitch: try heard.note,
    column: tower.plot.column,
    is_howl: heard.is_howl,
  }
}

pub fn for_gust(headland: Headland, beat: Beat, length: Duration) -> Cue {
  Cue { length, wind: beat.gust.knots, tones: reading.readings(headland, beat).filter_map(tone_of) }
}

pub fn for_storm(headland: Headland, night: Night) -> List<Cue> {
  night.beats.map(beat => for_gust(headland, beat, night.eighth * beat.eighths))
}

pub fn for_tune(night: Night) -> List<Cue> {
  night.beats.map(beat => Cue { length: night.eighth * beat.eighths, chimes: beat.wanted })
}
