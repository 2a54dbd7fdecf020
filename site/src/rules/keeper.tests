import ./calendar { NightNumber }
import ./compass { Point }
import ./land { Plot }
import ./pipe { Kind, Pipe }
import ./pitch { Pitch }
import ./plan_code

// Columns and rows count from 1, as they do on the page.
fn at(column: Int, row: Int) -> Plot { Plot.at(column - 1, row - 1) else panic("no such plot") }

fn tower(kind: Kind, note: Pitch, mouth: Point, plot: Plot) -> Tower {
  Tower { plot, pipe: Pipe.tuned(kind, note), mouth }
}

fn built(night: Night, code: Str) -> Headland {
  night.build(plan_code.parse_for(night, code) else panic("these towers can't stand"))
}

fn reply_for(number: NightNumber, code: Str, pinned: [Plot]) -> Reply {
  night = calendar.night_for(number)
  headland = built(night, code)
  reply(night, headland, pinned.map(plot => headland.tower_at(plot) else panic("no tower to pin")))
}

fn advice_for(number: NightNumber, code: Str, pinned: [Plot] = []) -> Advice {
  :advice(advice) = reply_for(number, code, pinned) else panic("he has no step to give")
  advice
}

fn promise(advice: Advice) -> (Int, Int, Int, Int) {
  (advice.before.missing, advice.before.howls, advice.after.missing, advice.after.howls)
}

test "he cuts, moves, raises or swaps, whichever leaves the fewest faults" {
  cutting = advice_for(1, "ccaif")
  expect cutting.step == :cut(tower(:flute, 66, :south_west, at(3, 3)), 10)
  expect promise(cutting) == (6, 2, 4, 0) and cutting.gust == 0

  moving = advice_for(4, "caafdedbkedabhffcbfgebbmhfabic")
  expect moving.step == :move(tower(:horn, 65, :south_west, at(4, 1)), at(3, 2))
  expect promise(moving) == (2, 3, 0, 0) and moving.gust == 9

  raising = advice_for(4, "ebafdddbkeacbhfecbfgfbbmhcdbic")
  expect raising.step == :raise(tower(:horn, 67, :west, at(4, 2)))
  expect promise(raising) == (8, 3, 1, 3) and raising.gust == 10

  swapping = advice_for(3, "fbbmefaaffdabhgcbbihddbkaedbmb")
  expect swapping.step == :swap(tower(:flute, 69, :south_west, at(6, 1)), :horn)
  expect promise(swapping) == (1, 2, 0, 0)
}

// Does as he says until he has no more to say.
fn follow(night: Night, edit headland: Headland) -> List<Step> {
  var steps = List<Step>()
  while advise(night, headland, []) is some(advice) {
    advice.step.make(edit headland)
    steps.push(advice.step)
    expect counts(night, headland) == advice.after and steps.size < 100
  }

  steps
}

test "of two spare towers he pulls down the older, but the newer if his whole plan stands" {
  night = calendar.night_for(1)
  (code, order) = each(
    ("bbakfdcamgdaaohfdahcfcaac", "G4 flute, D5 flute"),
    ("bcakfcbamgebaohfdahcfaaac", "D5 flute, G4 flute"),
  )

  var headland = built(night, code)
  steps = follow(night, edit headland)
  expect steps.all(step => step is :pull_down(_)) and advice_for(1, code).gust is none
  expect steps.filter_map(step => step.old_tower()?.pipe.title()).join(", ") == order
}

test "when no single change will do, he lends a tower, in place of another if he must" {
  beside = advice_for(2, "fdaoecdamfccakgfcaha")
  expect beside.step == :lend(tower(:flute, 60, :south, at(5, 4)), none)
  expect promise(beside) == (2, 0, 2, 4)

  on_top = advice_for(3, "dbaoedabfecbbdfedbhgfbbihbbbmbccama")
  expect on_top.step
    == :lend(tower(:horn, 60, :south, at(3, 3)), tower(:flute, 62, :north, at(3, 3)))
  expect promise(on_top) == (0, 3, 2, 8)

  instead = advice_for(5, "fbcofebadgcdafddccmeeaakecccha")
  expect instead.step
    == :lend(tower(:reed, 69, :north_west, at(4, 1)), tower(:reed, 69, :north, at(3, 3)))
  expect promise(instead) == (1, 0, 0, 5)
}

test "from a bare headland, his steps end in three stars" {
  set_time_limit(120s)
  night = calendar.night_for(each(1, 2, 3, 4, 5, 6, 7, 8, 200))
  var headland = night.build([])
  expect not follow(night, edit headland).is_empty() and night.stars(headland) == 3
}

test "he passes over a pinned tower, for the best change that's left" {
  other_flute = advice_for(1, "faakfcbamgdbaohecaohfdakf", pinned: [at(6, 1)])
  expect other_flute.step == :pull_down(tower(:flute, 64, :south_west, at(6, 4)))
  expect promise(other_flute) == (0, 2, 0, 0) and other_flute.gust == 0

  other_reed = advice_for(6, "fdakffacqdcaatbeacohbcaogbbahgecame", pinned: [at(6, 1)])
  expect other_reed.step == :move(tower(:reed, 62, :north_west, at(5, 1)), at(6, 3))
  expect promise(other_reed) == (0, 2, 0, 0) and other_reed.gust == 4
}

test "he lends no tower onto a pinned one's plot, and none in place of a pinned one" {
  elsewhere = advice_for(3, "ebbmbdbbmefbbihccbhgcbbka", pinned: [at(3, 3)])
  expect elsewhere.step == :lend(tower(:horn, 69, :south_west, at(3, 1)), none)
  expect elsewhere.after == Counts { missing: 2, howls: 0 }

  // The E4 flute at column 5, row 1 is newer than the reed that goes, but it's his.
  older = advice_for(5, "fbcofebadgcdafddccmeeaakecccha", pinned: [at(3, 3)])
  expect older.step
    == :lend(tower(:reed, 69, :north_west, at(4, 1)), tower(:reed, 64, :south, at(4, 3)))
}

test "if his whole plan stands, he pulls down the newest that isn't pinned, or asks for a pin" {
  code = "bcakfcbamgebaohfdahcfaaac"
  (older, newer) = (tower(:flute, 67, :east, at(6, 4)), tower(:flute, 74, :east, at(6, 1)))
  expect advice_for(1, code, pinned: [newer.plot]).step == :pull_down(older)
  expect reply_for(1, code, [older.plot, newer.plot]) == :unpin(newer)
}

test "he raises nothing to shelter a pinned howler, if he'd pull it down at the next ask" {
  (code, howler) = ("bcakfcbamgebaohdaaag", tower(:flute, 74, :west, at(4, 1)))
  night = calendar.night_for(1)
  expect best_change(night, built(night, code), [howler]) is some(:raise(_))
  expect reply_for(1, code, [howler.plot]) == :unpin(howler)
}

test "he asks for a pin if his last tower's plot is pinned, or if he has no pipe to lend with" {
  expect reply_for(1, "bcakbcbamgebaohcaakf", [at(2, 3)])
    == :unpin(tower(:flute, 64, :north_east, at(2, 3)))

  night = calendar.night_for(5)
  full = built(night, "fbcofebadgcdafddccmeeaakecccha")
  expect reply(night, full, full.towers) == :unpin(tower(:reed, 69, :north, at(3, 3)))
}

test "pins don't keep him from saying that three stars are there" {
  expect reply_for(1, "caakfcbamgebaoh", [at(3, 1), at(3, 2)]) == :let_the_storm_in
}
