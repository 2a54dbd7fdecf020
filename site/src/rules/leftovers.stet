// Proves how many of each note a matching leaves unpaired. Nothing here runs.
import ./matching { Note, Pair, is_complete, is_matching }

// How many times `note` comes at a position that isn't used.
pub spec fn left_over(notes: [Note], used: [Size], note: Note) -> Int {
  claim result >= 0

  if notes.is_empty() { return 0 }
  last = notes.size - 1
  left_over(notes[..last], used, note) + Int(notes[last] == note and not used.has(last))
}

// Each pair takes the same note from both sides, and no note is left over on both.
pub proof fn only_the_surplus_is_left_over(pairs: [Pair], targets: [Note], sounded: [Note]) {
  require is_matching(pairs, targets, sounded) and is_complete(pairs, targets, sounded)

  spec targets_used = pairs.map(pair => pair.target)
  spec sounds_used = pairs.map(pair => pair.sounded)
  claim every note: Note {
    surplus = sounded.count_of(note) - targets.count_of(note)
    left_over(targets, targets_used, note) == max(-surplus, 0)
      and left_over(sounded, sounds_used, note) == max(surplus, 0)
  } by {
    pairs_take_from_both(pairs, targets, sounded, note)

    // If both sides had one left over, the matching wouldn't be complete.
    left_over_is_somewhere(targets, targets_used, note)
    left_over_is_somewhere(sounded, sounds_used, note)  // This is the other side.
  }
}

proof fn pairs_take_from_both(pairs: [Pair], targets: [Note], sounded: [Note], note: Note) {
  require is_matching(pairs, targets, sounded)
  claim targets.count_of(note) - left_over(targets, pairs.map(pair => pair.target), note)
    == sounded.count_of(note) - left_over(sounded, pairs.map(pair => pair.sounded), note)

  if pairs.last() is some(last) {
    earlier = pairs[..pairs.size - 1]
    pairs_take_from_both(earlier, targets, sounded, note)
    using_one_more(targets, pairs.map(pair => pair.target), note)
    using_one_more(sounded, pairs.map(pair => pair.sounded), note)
  } else {
    using_none(targets, note)
    using_none(sounded, note)  // With no pairs, all of both sides is left over.
  }
}

proof fn using_none(notes: [Note], note: Note) {
  claim left_over(notes, [], note) == notes.count_of(note)
}

proof fn using_one_more(notes: [Note], used: [Size], note: Note) {
  require used.size > 0 and not used[..used.size - 1].has(used[used.size - 1])
  claim left_over(notes, used, note)
    == left_over(notes, used[..used.size - 1], note) - Int(notes.get(used[used.size - 1]) == note)

  if notes.size > 0 { using_one_more(notes[..notes.size - 1], used, note) }
}

proof fn left_over_is_somewhere(notes: [Note], used: [Size], note: Note) {
  claim left_over(notes, used, note) == 0
    or any i in 0..notes.size { notes[i] == note and not used.has(i) }

  if notes.size > 0 { left_over_is_somewhere(notes[..notes.size - 1], used, note) }
}
