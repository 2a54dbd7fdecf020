import ./calendar
import ./compass { Point }
import ./headland { Tower }
import ./land { Land, Plot }
import ./pipe { Pipe }
import ./score { Score }
import ./wind { Gust }

test "a wrong note is two faults, a doubled one is one, and so is half a chord" {
  var headland = Headland(Land.from_map(". ."), 2)
  for row in 0..2 {
    headland.raise(Tower {
      plot: Plot { column: 0, row },
      pipe: Pipe.tuned(:flute, 60),
      mouth: :west,
    })
  }

  (from, wanted, expected) = each<(Point, List<Int>, Int)>(
    (:west, [60, 60], 0),
    (:west, [60], 1),
    (:west, [60, 62], 2),
    (:west, [64, 60, 60], 1),
    (:west, [], 2),
    (:east, [60], 1),
  )
  beat = Beat { gust: Gust { from, knots: 15 }, eighths: 2, wanted: wanted.map(note => note) }
  expect faults_in(headland, beat) == expected and faults(headland, [beat, beat]) == 2 * expected
}

type EarlyNight = Int where 1 <= it <= 10

test "the faults are the score's missing notes and howls, gust by gust" (
  number: EarlyNight,
  towers: List<Tower>,
) {
  night = calendar.night_for(number)
  headland = night.build(towers + night.keepers_plan)
  score = Score(headland, night.beats)
  expect faults(headland, night.beats) == score.count(:missing) + score.count(:howl)
  for time, beat in night.beats {
    expect faults_in(headland, beat) == score.marks_at(time).count(mark => mark.outcome != :played)
  }
}
