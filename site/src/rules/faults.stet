// Counts the missing notes and the howls together. The keeper tries thousands of headlands for one
// answer, which is too many to write out a score for each.
import ./headland { Headland }
import ./score { Beat }
import ./wind

pub fn faults(headland: Headland, beats: [Beat]) -> Int {
  beats.sum(beat => faults_in(headland, beat))
}

pub fn faults_in(headland: Headland, beat: Beat) -> Int {
  var unplayed = copy beat.wanted, howls = 0
  for tower in headland.towers {
    // Most mouths are turned away from any one gust, and their shelter needn't be worked out.
    if wind.aim(tower.mouth, beat.gust.from) == :turned_away { continue }
    pitch = wind.note(headland, tower, beat.gust) else continue
    if unplayed.find(pitch) is some(position) { _ = unplayed.remove(position) } else { howls += 1 }
  }

  unplayed.size + howls
}
