// A slow keeper, written from the rules in README.md. It tries each change on a plain list of
// towers, and counts faults from the score, so it shares none of the real one's code.
import codec
import random
import sha256
import ./calendar { NightNumber }
import ./compass { Point }
import ./headland { Tower }
import ./keeper { Counts }
import ./night { Night }
import ./pipe { Pipe }
import ./plan_code
import ./score { Score }

fn score_of(night: Night, towers: [Tower]) -> Score { Score(night.build(towers), night.beats) }

fn counts_of(night: Night, towers: [Tower]) -> Counts {
  score = score_of(night, towers)
  Counts { missing: score.count(:missing), howls: score.count(:howl) }
}

fn faults_of(night: Night, towers: [Tower]) -> Int {
  score_of(night, towers).marks().count(mark => mark.outcome != :played)
}

fn without(towers: [Tower], gone: Tower) -> List<Tower> { towers.filter(tower => tower != gone) }

// `listed` is the change's place in the rule's list, and `age` is its tower's among the towers.
data Option { listed: Int, age: Int, towers: List<Tower> }

fn options(night: Night, towers: [Tower], pins: [Tower]) -> List<Option> {
  empty = night.land.turf.filter(plot => towers.all(tower => tower.plot != plot))
  var all = List<Option>()
  for age, tower in towers {
    if night.keepers_plan.has(tower) or pins.has(tower) { continue }
    all.push(Option { listed: 0, age, towers: without(towers, tower) })
    changed = Point.all.map(mouth => (1, Tower { ..tower, mouth }))
      + List.filled_by(20, cut => (2, Tower { ..tower, pipe: Pipe { kind: tower.pipe.kind, cut } }))
      + night.kinds.map(
        kind => (3, Tower { ..tower, pipe: Pipe.tuned(kind, tower.pipe.base_note()) })
      )
      + empty.map(plot => (4, Tower { ..tower, plot }))
    for (listed, other) in changed {
      all.push(Option { listed, age, towers: towers[..age] + [other] + towers[age + 1..] })
    }
  }

  if towers.size == night.keepers_plan.size + 2 { return all }
  pipes = night.kinds.flat_map(kind => List.filled_by(20, cut => Pipe { kind, cut }))
  for plot in empty {
    for fitted in pipes {
      for mouth in Point.all {
        all.push(Option {
          listed: 5,
          age: 0,
          towers: towers + [Tower { plot, pipe: fitted, mouth }],
        })
      }
    }
  }

  all
}

// Each set of towers that the rules allow his step to leave.
fn fair_answers(night: Night, towers: [Tower], pins: [Tower]) -> List<List<Tower>> {
  now = faults_of(night, towers)
  if now == 0 and towers.size <= night.keepers_plan.size { return [] }

  others = towers.filter(tower => not night.keepers_plan.has(tower) and not pins.has(tower))
  lacking = night.keepers_plan.filter(tower => not towers.has(tower))
  if lacking.is_empty() { return [without(towers, others.last() else return [])] }

  ranked = options(night, towers, pins)
    .map(it => ((faults_of(night, it.towers), it.listed, it.age), it.towers))
    .filter((((left, listed, _), _)) => left < now or (left == now and listed == 0))
  if ranked.map(it => it.0).min() is some(best) {
    return ranked.filter(it => it.0 == best).map(it => it.1)
  }

  lent = lacking.first_where(his => pins.all(pin => pin.plot != his.plot)) else return []
  var kept = towers.filter(tower => tower.plot != lent.plot)
  if kept.size == night.keepers_plan.size + 2 { kept = without(kept, others.last() else return []) }
  [kept + [lent]]
}

fn faults_by_gust(night: Night, towers: [Tower]) -> List<Int> {
  marks = score_of(night, towers).marks().filter(mark => mark.outcome != :played)
  List.filled_by(night.beats.size, time => marks.count(mark => mark.note.time == time))
}

// Some of his towers, some that are nearly his, and some strays, in any order.
fn muddle(night: Night, seed: Size) -> List<Tower> {
  var rng = random.new(seed), towers = List<Tower>()
  for his in night.keepers_plan + rng.sample(night.keepers_plan, 3) {
    plot = night.land.turf[rng.below(night.land.turf.size)]
    fitted = Pipe { kind: night.kinds[rng.below(night.kinds.size)], cut: rng.below(20) }
    match rng.below(7) {
      0 => {}
      1 => towers.push(Tower { ..his, mouth: his.mouth.turned(rng.between(-1, 1)) })
      2 => towers.push(Tower { ..his, pipe: fitted })
      3 | 4 => towers.push(Tower { ..his, plot })
      5 => towers.push(Tower { plot, pipe: fitted, mouth: Point.all[rng.below(8)] })
      else => towers.push(his)
    }
  }

  rng.shuffle(edit towers)
  night.build(towers).towers
}

// `pinned` has a bit for each tower of the muddle.
fn expect_fair_to_the_end(number: NightNumber, seed: Size, pinned: u16 = 0) {
  night = calendar.night_for(number)
  var headland = night.build(muddle(night, seed)), pins = List<Tower>()
  for age, tower in headland.towers {
    if ((pinned >> age) & 1) == 1 { pins.push(tower) }
  }

  loop {
    before = copy headland.towers
    advice = match keeper.reply(night, headland, pins) {
      :let_the_storm_in => break
      :advice(given) => given
      :unpin(tower) => {
        expect pins.has(tower) and fair_answers(night, before, pins).is_empty()
        pins = without(pins, tower)
        expect keeper.advise(night, headland, pins)?.step.old_tower() == tower
        continue
      }
    }

    advice.step.make(edit headland)
    expect fair_answers(night, before, pins).has(headland.towers)
    expect pins.all(tower => headland.towers.has(tower))
    expect advice.before == counts_of(night, before)
    expect advice.after == counts_of(night, headland.towers)

    (was, now) = (faults_by_gust(night, before), faults_by_gust(night, headland.towers))
    expect advice.gust == List.filled_by(was.size, time => now[time] < was[time]).find(true)
  }

  expect fair_answers(night, headland.towers, pins).is_empty() and night.stars(headland) == 3
}

test "on each charted night, he gives the slow keeper's steps from a muddle to three stars" {
  set_time_limit(120s)
  expect_fair_to_the_end(each(1..=8), each(1, 2))
}

test "on any night, he gives the slow keeper's steps from a muddle to three stars" (
  number: NightNumber,
  seed: u16,
) {
  set_time_limit(120s)
  expect_fair_to_the_end(number, seed)
}

test "with some or all of a muddle pinned, he gives the slow keeper's steps, or asks for a pin" {
  set_time_limit(120s)
  expect_fair_to_the_end(
    each(1..=9),
    each(3, 4),
    pinned: each(0b010101010, 0b110110110, 0b111111111),
  )
}

test "on any night and with any pins, he gives the slow keeper's steps, or asks for a pin" (
  number: NightNumber,
  seed: u16,
  pinned: u16,
) {
  set_time_limit(120s)
  expect_fair_to_the_end(number, seed, pinned: pinned)
}

// The rules leave some ties open, such as which of two plots to move to, and this holds those too.
test "from 60 muddles with nothing pinned, his advice is still what was recorded" {
  set_time_limit(120s)
  var said = ""
  for seed in 0..60 {
    night = calendar.night_for(1 + seed % 12)
    var headland = night.build(muddle(night, seed))
    while keeper.advise(night, headland, []) is some(advice) {
      advice.step.make(edit headland)
      said.add("{plan_code.write(headland.towers)} {advice.gust else -1}\n")
    }
  }

  expect "{said.lines().size} steps, {codec.hex(sha256.sha256(said)[..8])}"
    == "449 steps, a6deaa2ed9c2c1de"
}
