// One night's commission: a tune, a forecast, and the land and pipes to play it with.
import ./headland { Headland, Tower }
import ./land { Land }
import ./matching { Note }
import ./pipe { Kind }
import ./score { Beat, Score, times_sounded, times_wanted }

// The builder gets this many more pipes than the keeper needed.
const spare_pipes = 2

pub data Night {
  title: Text,
  advice: Text,
  kinds: List<Kind>,
  land: Land,
  // How long an eighth note lasts.
  eighth: Duration,
  beats: List<Beat>,
  // The lighthouse keeper's own towers, which play the tune perfectly.
  keepers_plan: List<Tower>,
}

pub fn Night.par(self) -> Size { @keepers_plan.size }

pub fn Night.note_count(self) -> Int { @beats.sum(beat => beat.wanted.size) }

pub spec fn Night.allows(self, plan: [Tower]) -> Bool {
  plan.size <= @keepers_plan.size + 2 and every i, tower in plan {
    @kinds.has(tower.pipe.kind)
      and @land.turf.has(tower.plot)
      and every earlier in 0..i { plan[earlier].plot != tower.plot }
  }
}

// A plan may come from a link or from storage, so this leaves out any tower that isn't allowed.
pub fn Night.build(self, plan: [Tower]) -> Headland {
  claim every tower in result.towers { plan.has(tower) and @kinds.has(tower.pipe.kind) }
  claim result.land == @land and result.allowance == @keepers_plan.size + 2

  // The page builds its headland from the saved plan after each change, and mustn't lose a tower.
  claim if @allows(plan) { result.towers == plan }

  var headland = Headland(@land, @par() + spare_pipes)
  for tower in plan {
    if @kinds.has(tower.pipe.kind) {
      headland.raise(tower) catch _ { continue }
    }
  }

  headland
}

pub type Stars = Int where 0 <= it <= 3

// The first star is for every note, the second for no howls, and the third for thrift.
pub fn Night.stars(self, headland: Headland) -> Stars {
  spec has_every_note = every note: Note {
    times_sounded(headland, @beats, note) >= times_wanted(@beats, note)
  }

  spec has_no_howl = every note: Note {
    times_sounded(headland, @beats, note) <= times_wanted(@beats, note)
  }

  claim (result >= 1) == has_every_note
  claim (result >= 2) == (has_every_note and has_no_howl)
  claim (result == 3) == (result >= 2 and headland.towers.size <= @keepers_plan.size)

  // Nobody earns a star for building nothing, and the stars never disagree with the sheet.
  claim if headland.towers.is_empty() and @beats.any(beat => not beat.wanted.is_empty()) {
    result == 0
  }

  claim (result == 0) == Score(headland, @beats).marks().any(mark => mark.outcome == :missing)
  claim (result >= 2) == Score(headland, @beats).marks().all(mark => mark.outcome == :played)

  score = Score(headland, @beats)
  prove every time, beat in @beats {
    if beat.wanted.first() is some(pitch) { times_wanted(@beats, Note { time, pitch }) > 0 }
  }

  if score.count(:missing) > 0 { return 0 }
  if score.count(:howl) > 0 { return 1 }
  if headland.towers.size > @par() { 2 } else { 3 }
}

// The page says "4 of 6 played, 2 missing", and those always add up.
pub proof fn the_tally_adds_up(night: Night, headland: Headland) {
  claim Score(headland, night.beats).count(:played) + Score(headland, night.beats).count(:missing)
    == night.note_count()

  // The marks that aren't howls are the tune's notes.
  spec marks = Score(headland, night.beats).marks()
  prove marks.filter(mark => mark.outcome != :howl).map(mark => mark.note).size
    == night.note_count()
  prove marks.count(mark => mark.outcome != :howl) == night.note_count()
}
