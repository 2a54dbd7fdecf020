import ./charted
import ./score { Score }

test "the towers that are blamed for howls are those that the score marks" (plan: List<Tower>) {
  night = charted.nights[5]
  headland = night.build(night.keepers_plan[..4] + plan)
  score = Score(headland, night.beats)
  for time, beat in night.beats {
    blamed = readings(headland, beat).filter(one => one.is_howl).filter_map(one => one.note)
    marked = score.marks_at(time).filter(mark => mark.outcome == :howl)
    expect blamed.sorted() == marked.map(mark => mark.note.pitch)
  }
}
