// What each tower makes of one gust, step by step, so that the page can explain it.
import ./headland { Headland, Tower }
import ./pipe { Knots, Voice }
import ./pitch { Pitch }
import ./score { Beat }
import ./wind { Aim }

pub data Reading {
  tower: Tower,
  after_shelter: Knots,
  aim: Aim,
  at_mouth: Knots,
  voice: Voice,
  note: Pitch?,
  is_howl: Bool,
}

pub spec fn Reading.is_marked(self, pitch: Pitch, is_howl: Bool) -> Bool {
  @note == pitch and @is_howl == is_howl
}

// If two towers play a note that's wanted once, the newer one is the howl.
pub fn readings(headland: Headland, beat: Beat) -> List<Reading> {
  claim result.size == headland.towers.size
  claim every i, tower in headland.towers {
    result[i].tower == tower and result[i].note == wind.note(headland, tower, beat.gust)
  }

  claim every one in result {
    one.after_shelter == wind.after_shelter(headland, one.tower.plot, beat.gust)
      and one.aim == wind.aim(one.tower.mouth, beat.gust.from)
      and one.at_mouth == wind.at_mouth(headland, one.tower, beat.gust)
      and one.voice == one.tower.pipe.voice(one.at_mouth)
  }

  claim blames_the_newest(result, beat.wanted)
  claim every pitch: Pitch {
    sounded = score.towers_sounding(headland, beat.gust, pitch)
    wanted = beat.wanted.count_of(pitch)
    result.count(one => one.is_marked(pitch, false)) == score.marks_due(:played, wanted, sounded)
      and result.count(one => one.is_marked(pitch, true)) == score.marks_due(:howl, wanted, sounded)
  }

  var unplayed = copy beat.wanted
  var all = List<Reading>()
  for at, tower in headland.towers {
    invariant blames_the_newest(all, beat.wanted)
    invariant every pitch: Pitch {
      sounded = headland.towers[..at].count(one => wind.note(headland, one, beat.gust) == pitch)
      wanted = beat.wanted.count_of(pitch)
      all.count(one => one.note == pitch) == sounded
        and unplayed.count_of(pitch) == score.marks_due(:missing, wanted, sounded)
        and all.count(one => one.is_marked(pitch, false))
          == score.marks_due(:played, wanted, sounded)
        and all.count(one => one.is_marked(pitch, true)) == score.marks_due(:howl, wanted, sounded)
    }

    at_mouth = wind.at_mouth(headland, tower, beat.gust)
    note = wind.note(headland, tower, beat.gust)
    wanted_at = unplayed.find_where(pitch => note == pitch)
    if wanted_at is some(position) { _ = unplayed.remove(position) }
    all.push(Reading {
      tower,
      after_shelter: wind.after_shelter(headland, tower.plot, beat.gust),
      aim: wind.aim(tower.mouth, beat.gust.from),
      at_mouth,
      voice: tower.pipe.voice(at_mouth),
      note,
      is_howl: note is not none and wanted_at is none,
    })
  }

  all
}

// A tower howls just when it sounds, and older towers already give all that's wanted of its note.
pub spec fn blames_the_newest(all: [Reading], wanted: [Pitch]) -> Bool {
  every i, one in all {
    one.is_howl
      == (one.note is some(pitch)
        and all[..i].count(older => older.note == pitch) >= wanted.count_of(pitch))
  }
}
