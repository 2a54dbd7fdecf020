// What each tower makes of one gust, step by step, so that the page can explain it.
import ./headland { Headland, Tower }
import ./pipe { Knots, Voice }
import ./pitch { Pitch }
import ./score { Beat }
import ./wind { Aim }

pub data Reading {
  tower: Tower,
  after_shelter: Knots,
  aim: Aim,
  at_mouth: Knots,
  voice: Voice,
  note: Pitch?,
  is_howl: Bool,
}

// If two towers play a note that's wanted once, the newer one is the howl.
pub fn readings(headland: Headland, beat: Beat) -> List<Reading> {
  claim result.size == headland.towers.size
  claim every i, tower in headland.towers {
    result[i].tower == tower and result[i].note == wind.note(headland, tower, beat.gust)
  }

  var unplayed = copy beat.wanted
  var all = List<Reading>()
  for tower in headland.towers {
    at_mouth = wind.at_mouth(headland, tower, beat.gust)
    note = wind.note(headland, tower, beat.gust)
    wanted_at = unplayed.find_where(pitch => note == pitch)
    if wanted_at is some(position) { _ = unplayed.remove(position) }
    all.push(Reading {
      tower,
      after_shelter: wind.after_shelter(headland, tower.plot, beat.gust),
      aim: wind.aim(tower.mouth, beat.gust.from),
      at_mouth,
      voice: tower.pipe.voice(at_mouth),
      note,
      is_howl: note is not none and wanted_at is none,
    })
  }

  all
}
