// Counts the missing notes and the howls together. The keeper tries thousands of headlands for one
// answer, which is too many to write out a score for each.
import ./headland { Headland }
import ./pitch { Pitch }
import ./score { Beat, towers_sounding }
import ./wind

// A proof needs this, since its sum can't overflow.
pub spec fn total_faults(headland: Headland, beats: [Beat]) -> Int {
  claim result >= 0

  beats.sum(beat => faults_in(headland, beat))
}

pub fn faults(headland: Headland, beats: [Beat]) -> Int {
  claim result == total_faults(headland, beats)

  beats.sum(beat => faults_in(headland, beat))
}

// The list has each pitch as often as it's missing or howls in this gust.
pub spec fn lists_the_faults(wrong: [Pitch], headland: Headland, beat: Beat) -> Bool {
  every pitch: Pitch {
    wrong.count_of(pitch)
      == (towers_sounding(headland, beat.gust, pitch) - beat.wanted.count_of(pitch)).abs()
  }
}

pub fn faults_in(headland: Headland, beat: Beat) -> Int {
  claim result >= 0
  claim every wrong: List<Pitch> {
    if lists_the_faults(wrong, headland, beat) { result == wrong.size }
  }

  var unplayed = copy beat.wanted, howls = List<Pitch>()
  for at, tower in headland.towers {
    invariant every pitch: Pitch {
      sounded = headland.towers[..at].count(one => wind.note(headland, one, beat.gust) == pitch)
      surplus = sounded - beat.wanted.count_of(pitch)
      unplayed.count_of(pitch) == max(-surplus, 0) and howls.count_of(pitch) == max(surplus, 0)
    }

    // Most mouths are turned away from any one gust, and their shelter needn't be worked out.
    if wind.aim(tower.mouth, beat.gust.from) == :turned_away { continue }
    pitch = wind.note(headland, tower, beat.gust) else continue
    if unplayed.find(pitch) is some(position) {
      _ = unplayed.remove(position)
    } else {
      howls.push(pitch)
    }
  }

  prove every wrong: List<Pitch> {
    if lists_the_faults(wrong, headland, beat) { is_permutation(wrong, unplayed + howls) }
  }

  unplayed.size + howls.size
}
