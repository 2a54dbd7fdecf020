// One organ pipe: the note that its length gives, and what it does in a wind.
import json { Json }
import ./pitch { Pitch }

pub type Knots = Int where 0 <= it <= 99

// A pipe speaks above `threshold`, and above `jump_threshold` it goes up by `jump` semitones.
// `top_note` is the base note of the shortest pipe of the kind.
pub table Kind | title: Str | threshold: Knots | jump_threshold: Knots | jump: Int | jump_name: Str
    | top_note: Pitch {
  flute | "Flute" | 10 | 30 | 12 | "an octave" | 74
  horn  | "Horn"  | 20 | 40 | 7  | "a fifth"   | 72
  reed  | "Reed"  | 8  | 20 | 5  | "a fourth"  | 76
}

// A pipe can be cut at any of twenty marks, which are a semitone apart. As in a real organ, twice
// the length is an octave lower.
pub const longest_cut = 19
pub type Cut = Int where 0 <= it <= longest_cut

const decimeters_by_cut = [
  40, 42, 45, 48, 50, 53, 57, 60, 63, 67, 71, 76, 80, 85, 90, 95, 101, 107, 113, 120,
]

pub data Pipe { kind: Kind, cut: Cut }
pub Pipe is Json

pub type Voice = silent | base | jumped

pub fn Pipe.decimeters(self) -> Int { decimeters_by_cut[@cut] }

pub fn Pipe.base_note(self) -> Pitch { @kind.top_note - @cut }

pub fn Pipe.jumped_note(self) -> Pitch {
  claim result > @base_note()

  @base_note() + @kind.jump
}

pub proof fn longer_is_lower(a: Pipe, b: Pipe) {
  claim if a.kind == b.kind {
    (a.decimeters() > b.decimeters()) == (a.base_note() < b.base_note())
  }
}

// The pipe of this kind whose base note is nearest to the given one.
pub fn Pipe.tuned(kind: Kind, note: Pitch) -> Pipe {
  claim result.kind == kind
  claim every cut: Cut {
    if (Pipe { kind, cut }).base_note() == note { result.cut == cut }
  }

  Pipe { kind, cut: (kind.top_note - note).clamp(0, longest_cut) }
}

pub fn Pipe.voice(self, at_mouth: Knots) -> Voice {
  claim (result == :silent) == (at_mouth <= @kind.threshold)
  claim (result == :jumped) == (at_mouth > @kind.jump_threshold)

  if at_mouth > @kind.jump_threshold {
    :jumped
  } else if at_mouth > @kind.threshold {
    :base
  } else {
    :silent
  }
}

pub fn Pipe.note(self, at_mouth: Knots) -> Pitch? {
  claim (result is not none) == (at_mouth > @kind.threshold)
  claim (result == @base_note()) == (@kind.threshold < at_mouth <= @kind.jump_threshold)
  claim (result == @jumped_note()) == (at_mouth > @kind.jump_threshold)

  match @voice(at_mouth) {
    :silent => none
    :base => @base_note()
    :jumped => @jumped_note()
  }
}

// More wind never silences a pipe, and never lowers its note.
pub proof fn harder_is_never_lower(pipe: Pipe, soft: Knots, hard: Knots) {
  claim if soft <= hard and pipe.note(soft) is some(low) {
    pipe.note(hard) is some(high) and high >= low
  }
}

// A pipe is known by its base note and its kind, as in "C4 flute".
pub fn Pipe.title(self) -> Text { "{pitch.name(@base_note())} {@kind.name}" }
