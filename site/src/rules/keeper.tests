import ./calendar { NightNumber }
import ./compass { Point }
import ./land { Plot }
import ./pipe { Kind, Pipe }
import ./pitch { Pitch }
import ./plan_code

// Columns and rows count from 1, as they do on the page.
fn at(column: Int, row: Int) -> Plot { Plot.at(column - 1, row - 1) else panic("no such plot") }

fn tower(kind: Kind, note: Pitch, mouth: Point, plot: Plot) -> Tower {
  Tower { plot, pipe: Pipe.tuned(kind, note), mouth }
}

fn built(night: Night, code: Str) -> Headland {
  night.build(plan_code.parse_for(night, code) else panic("these towers can't stand"))
}

fn advice_for(number: NightNumber, code: Str) -> Advice {
  night = calendar.night_for(number)
  advise(night, built(night, code)) else panic("these towers earn three stars")
}

fn promise(advice: Advice) -> (Int, Int, Int, Int) {
  (advice.before.missing, advice.before.howls, advice.after.missing, advice.after.howls)
}

test "he cuts, moves, raises or swaps, whichever leaves the fewest faults" {
  cutting = advice_for(1, "ccaif")
  expect cutting.step == :cut(tower(:flute, 66, :south_west, at(3, 3)), 10)
  expect promise(cutting) == (6, 2, 4, 0) and cutting.gust == 0

  moving = advice_for(4, "caafdedbkedabhffcbfgebbmhfabic")
  expect moving.step == :move(tower(:horn, 65, :south_west, at(4, 1)), at(3, 2))
  expect promise(moving) == (2, 3, 0, 0) and moving.gust == 9

  raising = advice_for(4, "ebafdddbkeacbhfecbfgfbbmhcdbic")
  expect raising.step == :raise(tower(:horn, 67, :west, at(4, 2)))
  expect promise(raising) == (8, 3, 1, 3) and raising.gust == 10

  swapping = advice_for(3, "fbbmefaaffdabhgcbbihddbkaedbmb")
  expect swapping.step == :swap(tower(:flute, 69, :south_west, at(6, 1)), :horn)
  expect promise(swapping) == (1, 2, 0, 0)
}

// Does as he says until he has no more to say.
fn follow(night: Night, edit headland: Headland) -> List<Step> {
  var steps = List<Step>()
  while advise(night, headland) is some(advice) {
    advice.step.make(edit headland)
    steps.push(advice.step)
    expect counts(night, headland) == advice.after and steps.size < 100
  }

  steps
}

test "of two spare towers he pulls down the older, but the newer if his whole plan stands" {
  night = calendar.night_for(1)
  (code, order) = each(
    ("bbakfdcamgdaaohfdahcfcaac", "G4 flute, D5 flute"),
    ("bcakfcbamgebaohfdahcfaaac", "D5 flute, G4 flute"),
  )

  var headland = built(night, code)
  steps = follow(night, edit headland)
  expect steps.all(step => step is :pull_down(_)) and advice_for(1, code).gust is none
  expect steps.filter_map(step => step.old_tower()?.pipe.title()).join(", ") == order
}

test "when no single change will do, he lends a tower, in place of another if he must" {
  beside = advice_for(2, "fdaoecdamfccakgfcaha")
  expect beside.step == :lend(tower(:flute, 60, :south, at(5, 4)), none)
  expect promise(beside) == (2, 0, 2, 4)

  on_top = advice_for(3, "dbaoedabfecbbdfedbhgfbbihbbbmbccama")
  expect on_top.step
    == :lend(tower(:horn, 60, :south, at(3, 3)), tower(:flute, 62, :north, at(3, 3)))
  expect promise(on_top) == (0, 3, 2, 8)

  instead = advice_for(5, "fbcofebadgcdafddccmeeaakecccha")
  expect instead.step
    == :lend(tower(:reed, 69, :north_west, at(4, 1)), tower(:reed, 69, :north, at(3, 3)))
  expect promise(instead) == (1, 0, 0, 5)
}

test "from a bare headland, his steps end in three stars" {
  set_time_limit(120s)
  night = calendar.night_for(each(1, 2, 3, 4, 5, 6, 7, 8, 200))
  var headland = night.build([])
  expect not follow(night, edit headland).is_empty() and night.stars(headland) == 3
}
