// Plays a forecast through a headland, and marks the result against the tune.
import ./headland { Headland }
import ./leftovers { left_over }
import ./matching { Note, Pair }
import ./pitch { Pitch }
import ./wind { Gust }

// How long a gust lasts, in eighth notes.
pub type Eighths = Int where 1 <= it <= 8

// One gust of the forecast, with the notes that the tune wants from it. A rest has none.
pub data Beat { gust: Gust, eighths: Eighths, wanted: List<Pitch> }

// A howl is any note that sounded and that the tune had no use for.
pub type Outcome = played | missing | howl
pub data Mark { note: Note, outcome: Outcome }

// How many towers sound this pitch in this gust.
pub spec fn towers_sounding(headland: Headland, gust: Gust, pitch: Pitch) -> Int {
  headland.towers.count(tower => wind.note(headland, tower, gust) == pitch)
}

pub spec fn times_wanted(beats: [Beat], note: Note) -> Int {
  if note.time < beats.size { beats[note.time].wanted.count_of(note.pitch) } else { 0 }
}

pub spec fn times_sounded(headland: Headland, beats: [Beat], note: Note) -> Int {
  if note.time < beats.size {
    towers_sounding(headland, beats[note.time].gust, note.pitch)
  } else {
    0
  }
}

pub type Score { targets: List<Note>, sounded: List<Note>, pairs: List<Pair> }
  claim matching.is_in_order(@targets) and matching.is_in_order(@sounded)
  claim matching.is_matching(@pairs, @targets, @sounded)
  claim matching.is_complete(@pairs, @targets, @sounded)

pub fn Score.new(headland: Headland, beats: [Beat]) -> Score {
  // The score has each note of the tune and each tower's sound once, and nothing else.
  claim result.targets.size == beats.sum(beat => beat.wanted.size)
  claim every note: Note { result.targets.count_of(note) == times_wanted(beats, note) }
  claim every note: Note {
    result.sounded.count_of(note) == times_sounded(headland, beats, note)
  }

  var targets = notes_wanted(beats), sounded = notes_sounded(headland, beats)
  targets.sort_by(note => (note.time, note.pitch))
  sounded.sort_by(note => (note.time, note.pitch))
  pairs = matching.pair_up(targets, sounded)
  Score { targets, sounded, pairs }
}

fn notes_wanted(beats: [Beat]) -> List<Note> {
  claim result.size == beats.sum(beat => beat.wanted.size)
  claim every note: Note { result.count_of(note) == times_wanted(beats, note) }

  var notes = List<Note>()
  for time, beat in beats {
    // The gusts so far are done, and this one adds notes only at its own time.
    invariant every note: Note { notes.count_of(note) == times_wanted(beats[..time], note) }

    spec earlier = notes
    for at, pitch in beat.wanted {
      invariant every note: Note {
        now = beat.wanted[..at].count_of(note.pitch)
        notes.count_of(note) == if note.time == time { now } else { earlier.count_of(note) }
      }

      notes.push(Note { time, pitch })
    }
  }

  notes
}

fn notes_sounded(headland: Headland, beats: [Beat]) -> List<Note> {
  claim every note: Note {
    result.count_of(note) == times_sounded(headland, beats, note)
  }

  var notes = List<Note>()
  for time, beat in beats {
    spec earlier = notes
    for at, tower in headland.towers {
      invariant every note: Note {
        now = headland.towers[..at].count(one => wind.note(headland, one, beat.gust) == note.pitch)
        notes.count_of(note) == if note.time == time { now } else { earlier.count_of(note) }
      }

      if wind.note(headland, tower, beat.gust) is some(pitch) { notes.push(Note { time, pitch }) }
    }
  }

  notes
}

pub spec fn Score.times_wanted(self, note: Note) -> Int { @targets.count_of(note) }

pub spec fn Score.times_sounded(self, note: Note) -> Int { @sounded.count_of(note) }

// How many marks of each kind a note is due, if it's wanted and sounded so many times.
pub spec fn marks_due(outcome: Outcome, wanted: Int, sounded: Int) -> Int {
  match outcome {
    :played => min(wanted, sounded)
    :missing => max(wanted - sounded, 0)
    :howl => max(sounded - wanted, 0)
  }
}

// A mark for each note of the tune, and then one for each howl.
pub fn Score.marks(self) -> List<Mark> {
  claim every mark: Mark {
    result.count_of(mark)
      == marks_due(mark.outcome, @times_wanted(mark.note), @times_sounded(mark.note))
  }

  // Whatever is built, the whole tune stays on the sheet, in its order.
  claim result.filter(mark => mark.outcome != :howl).map(mark => mark.note) == @targets

  spec targets_used = @pairs.map(pair => pair.target)
  spec sounds_used = @pairs.map(pair => pair.sounded)
  var marks = List<Mark>()
  for i, note in @targets {
    invariant every mark: Mark {
      marks.count_of(mark) == match mark.outcome {
        :played =>
          @targets[..i].count_of(mark.note) - left_over(@targets[..i], targets_used, mark.note)
        :missing => left_over(@targets[..i], targets_used, mark.note)
        :howl => 0
      }
    }

    invariant marks.filter(mark => mark.outcome != :howl).map(mark => mark.note) == @targets[..i]

    prove targets_used.has(i) == @pairs.any(pair => pair.target == i)
    is_played = @pairs.any(pair => pair.target == i)
    marks.push(Mark { note, outcome: if is_played { :played } else { :missing } })
  }

  spec of_tune = marks
  for i, note in @sounded {
    invariant every mark: Mark {
      marks.count_of(mark) == match mark.outcome {
        :howl => left_over(@sounded[..i], sounds_used, mark.note)
        else => of_tune.count_of(mark)
      }
    }

    prove sounds_used.has(i) == @pairs.any(pair => pair.sounded == i)
    if not @pairs.any(pair => pair.sounded == i) { marks.push(Mark { note, outcome: :howl }) }
  }

  proof leftovers.only_the_surplus_is_left_over(@pairs, @targets, @sounded)
  marks
}

pub fn Score.marks_at(self, time: Int) -> List<Mark> {
  claim every mark: Mark {
    result.count_of(mark) == if mark.note.time == time { @marks().count_of(mark) } else { 0 }
  }

  @marks().filter(mark => mark.note.time == time)
}

pub fn Score.count(self, outcome: Outcome) -> Int {
  claim result == @marks().map(mark => mark.outcome).count_of(outcome)
  claim (result == 0) == every note: Note {
    marks_due(outcome, @times_wanted(note), @times_sounded(note)) == 0
  }

  marks = @marks()
  prove every note: Note {
    marks.has(Mark { note, outcome })
      == (marks_due(outcome, @times_wanted(note), @times_sounded(note)) > 0)
  }

  marks.count(mark => mark.outcome == outcome)
}

// The time of the first gust that has a missing note or a howl.
pub fn Score.first_fault(self) -> Size? {
  claim every mark in @marks() {
    mark.outcome == :played or (result is some(time) and time <= mark.note.time)
  }

  claim if result is some(time) {
    any mark in @marks() { mark.outcome != :played and mark.note.time == time }
  }

  @marks().filter(mark => mark.outcome != :played).map(mark => mark.note.time).min()
}
