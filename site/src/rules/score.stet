// Plays a forecast through a headland, and marks the result against the tune.
import ./headland { Headland }
import ./matching { Note, Pair }
import ./pitch { Pitch }
import ./wind { Gust }

// How long a gust lasts, in eighth notes.
pub type Eighths = Int where 1 <= it <= 8

// One gust of the forecast, with the notes that the tune wants from it. A rest has none.
pub data Beat { gust: Gust, eighths: Eighths, wanted: List<Pitch> }

// A howl is any note that sounded and that the tune had no use for.
pub type Outcome = played | missing | howl
pub data Mark { note: Note, outcome: Outcome }

pub type Score { targets: List<Note>, sounded: List<Note>, pairs: List<Pair> }
  claim matching.is_matching(@pairs, @targets, @sounded)
  claim matching.is_complete(@pairs, @targets, @sounded)

pub fn Score.new(headland: Headland, beats: [Beat]) -> Score {
  // The score has no sound that a tower didn't make.
  claim every note in result.sounded {
    note.time < beats.size and any tower in headland.towers {
      wind.note(headland, tower, beats[note.time].gust) == note.pitch
    }
  }

  var targets = List<Note>(), sounded = List<Note>()
  for time, beat in beats {
    for pitch in beat.wanted { targets.push(Note { time, pitch }) }
    for tower in headland.towers {
      if wind.note(headland, tower, beat.gust) is some(pitch) { sounded.push(Note { time, pitch }) }
    }
  }

  targets.sort_by(note => (note.time, note.pitch))
  sounded.sort_by(note => (note.time, note.pitch))
  pairs = matching.pair_up(targets, sounded)
  Score { targets, sounded, pairs }
}

// A mark for each note of the tune, and then one for each howl.
pub fn Score.marks(self) -> List<Mark> {
  var marks = List<Mark>()
  for i, note in @targets {
    is_played = @pairs.any(pair => pair.target == i)
    marks.push(Mark { note, outcome: if is_played { :played } else { :missing } })
  }

  for i, note in @sounded {
    if not @pairs.any(pair => pair.sounded == i) { marks.push(Mark { note, outcome: :howl }) }
  }

  marks
}

pub fn Score.marks_at(self, time: Int) -> List<Mark> {
  @marks().filter(mark => mark.note.time == time)
}

pub fn Score.count(self, outcome: Outcome) -> Int {
  @marks().count(mark => mark.outcome == outcome)
}

// The time of the first gust that has a missing note or a howl.
pub fn Score.first_fault(self) -> Size? {
  @marks().filter(mark => mark.outcome != :played).map(mark => mark.note.time).min()
}
