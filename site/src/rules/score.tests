import ./compass { Point }
import ./headland { Tower }
import ./land { Land, Plot }
import ./pipe { Pipe }

// Flutes in a line from north to south, so that none shelters another from the west.
fn facing_west(notes: [Pitch]) -> Headland {
  var headland = Headland(Land.from_map(". . . ."), 4)
  for row, note in notes {
    plot = Plot { column: 0, row }
    headland.raise(Tower { plot, pipe: Pipe.tuned(:flute, note), mouth: :west })
  }

  headland
}

fn beat(from: Point, knots: pipe.Knots, take wanted: List<Pitch>) -> Beat {
  Beat { gust: Gust { from, knots }, eighths: 2, wanted }
}

fn summary(score: Score) -> Text {
  score.marks().map(mark => "{mark.note.time} {mark.note.pitch} {mark.outcome.name}").join(", ")
}

test "the right note in the wrong gust is a howl, and leaves its own note missing" {
  score = Score(facing_west([60]), [beat(:west, 15, []), beat(:east, 15, [60])])
  expect summary(score) == "1 60 missing, 0 60 howl"
}

test "a pipe that jumps misses its base note" {
  score = Score(facing_west([60]), [beat(:west, 15, [60]), beat(:west, 35, [60])])
  expect summary(score) == "0 60 played, 1 60 missing, 1 72 howl"
}

test "a second pipe on the same note is a howl" {
  score = Score(facing_west([60, 60]), [beat(:west, 15, [60])])
  expect summary(score) == "0 60 played, 0 60 howl"
}

test "a chord is matched whatever order its notes and towers come in" {
  score = Score(facing_west([67, 60, 62]), [beat(:west, 15, [64, 67, 60])])
  expect summary(score) == "0 60 played, 0 64 missing, 0 67 played, 0 62 howl"
}

test "an empty headland misses every note, and an empty forecast has no marks" {
  expect summary(Score(facing_west([]), [beat(:west, 15, [60])])) == "0 60 missing"
  expect summary(Score(facing_west([60]), [])) == ""
}

// So few pitches make doubled notes common.
type Nearby = Int where 60 <= it <= 62

test "the counts agree with counting each pitch of each gust" (
  pipes: (Nearby, Nearby, Nearby),
  chords: List<List<Nearby>>,
) {
  notes: List<Pitch> = [pipes.0, pipes.1, pipes.2]
  var beats = List<Beat>(), played = 0
  for chord in chords {
    beats.push(beat(:west, 15, chord.map(note => Pitch(note))))
    for note in 60..=62 {
      played += min(chord.count(n => n == note), notes.count(n => n == note))
    }
  }

  score = Score(facing_west(notes), beats)
  expect score.count(:played) == played
  expect score.count(:missing) == chords.sum(chord => chord.size) - played
  expect score.count(:howl) == 3 * chords.size - played
}
