// Proves that the quick count of faults agrees with the score. Nothing here runs.
import ./faults { faults_in, lists_the_faults, total_faults }
import ./headland { Headland }
import ./matching { Note }
import ./pitch { Pitch }
import ./score { Beat, Mark, Score }

pub spec fn faults_marked(marks: [Mark], time: Int) -> Int {
  marks.count(mark => mark.note.time == time and mark.outcome != :played)
}

spec fn wrong_pitches(marks: [Mark], time: Size) -> [Pitch] {
  claim result.size == faults_marked(marks, time)
  claim every pitch: Pitch {
    note = Note { time, pitch }
    result.count_of(pitch)
      == marks.count_of(Mark { note, outcome: :missing })
        + marks.count_of(Mark { note, outcome: :howl })
  }

  last = marks.last() else return []
  earlier = wrong_pitches(marks[..marks.size - 1], time)
  if last.note.time == time and last.outcome != :played {
    earlier + [last.note.pitch]
  } else {
    earlier
  }
}

pub proof fn a_gust_has_the_faults_on_its_score(headland: Headland, beats: [Beat], time: Size) {
  require time < beats.size

  spec marks = Score(headland, beats).marks()
  claim faults_in(headland, beats[time]) == faults_marked(marks, time)

  prove lists_the_faults(wrong_pitches(marks, time), headland, beats[time])
}

proof fn the_first_gusts_add_up(headland: Headland, beats: [Beat], count: Size) {
  require count <= beats.size

  spec marks = Score(headland, beats).marks()
  claim total_faults(headland, beats[..count])
    == marks.count(mark => mark.note.time < count and mark.outcome != :played)

  if count > 0 {
    the_first_gusts_add_up(headland, beats, count - 1)
    a_gust_has_the_faults_on_its_score(headland, beats, count - 1)
  }
}

proof fn a_fault_is_missing_or_a_howl(marks: [Mark], end: Int) {
  require every mark in marks { mark.note.time < end }

  spec outcomes = marks.map(mark => mark.outcome)
  claim marks.count(mark => mark.note.time < end and mark.outcome != :played)
    == outcomes.count_of(:missing) + outcomes.count_of(:howl)

  if marks.size > 0 { a_fault_is_missing_or_a_howl(marks[..marks.size - 1], end) }
}

pub proof fn a_night_has_the_faults_on_its_score(headland: Headland, beats: [Beat]) {
  spec score = Score(headland, beats)
  claim total_faults(headland, beats) == score.count(:missing) + score.count(:howl)

  the_first_gusts_add_up(headland, beats, beats.size)
  a_fault_is_missing_or_a_howl(score.marks(), beats.size)
}
