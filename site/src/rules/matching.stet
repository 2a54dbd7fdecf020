// Pairs the notes of a tune with the notes that a storm sounded.
import ./pitch { Pitch }

// A note's time is the position of its gust in the forecast.
pub data Note { time: Size, pitch: Pitch }

// Notes are in order of time, and within a chord from the lowest up.
fn Note.precedes(self, other: Note) -> Bool {
  @time < other.time or (@time == other.time and @pitch < other.pitch)
}

pub spec fn is_in_order(notes: [Note]) -> Bool {
  every later in 0..notes.size {
    every earlier in 0..later {
      (notes[earlier].time, notes[earlier].pitch) <= (notes[later].time, notes[later].pitch)
    }
  }
}

// The positions of a target note and of the sounded note that plays it.
pub data Pair { target: Size, sounded: Size }

// Each pair is one pitch at one time. Both sides only go forward, so no note is in two pairs.
pub spec fn is_matching(pairs: [Pair], targets: [Note], sounded: [Note]) -> Bool {
  (every pair in pairs {
    pair.target < targets.size
      and pair.sounded < sounded.size
      and targets[pair.target] == sounded[pair.sounded]
  })
    and (every later in 0..pairs.size {
      every earlier in 0..later {
        pairs[earlier].target < pairs[later].target
          and pairs[earlier].sounded < pairs[later].sounded
      }
    })
}

// A note is never left missing while the very same note is left over as a howl.
pub spec fn is_complete(pairs: [Pair], targets: [Note], sounded: [Note]) -> Bool {
  every t in 0..targets.size {
    every s in 0..sounded.size {
      targets[t] != sounded[s] or pairs.any(pair => pair.target == t or pair.sounded == s)
    }
  }
}

pub fn pair_up(targets: [Note], sounded: [Note]) -> List<Pair> {
  claim is_matching(result, targets, sounded)
  claim if is_in_order(targets) and is_in_order(sounded) { is_complete(result, targets, sounded) }

  var pairs = List<Pair>()
  var next = Pair { target: 0, sounded: 0 }
  while next.target < targets.size and next.sounded < sounded.size {
    (wanted, heard) = (targets[next.target], sounded[next.sounded])
    if wanted == heard { pairs.push(next) }
    if not heard.precedes(wanted) { next.target += 1 }
    if not wanted.precedes(heard) { next.sounded += 1 }
  }

  pairs
}
