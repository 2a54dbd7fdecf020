// Pitches are MIDI note numbers, so 60 is middle C and each step is a semitone.
pub type Pitch = Int where 0 <= it <= 127

const names: List<Text> = ["C", "C♯", "D", "D♯", "E", "F", "F♯", "G", "G♯", "A", "A♯", "B"]

pub fn name(pitch: Pitch) -> Text { "{names[pitch % 12]}{pitch / 12 - 1}" }

pub fn chord_name(pitches: [Pitch]) -> Text {
  if pitches.is_empty() { "silence" } else { pitches.map(name).join(" and ") }
}

pub fn hertz(pitch: Pitch) -> F64 { 440.0 * (F64(pitch - 69) / 12.0).exp2() }

expect name(60) == "C4" and name(59) == "B3" and name(78) == "F♯5"
expect hertz(69) == 440.0 and hertz(57) == 220.0 and hertz(60).to_fixed(1) == "261.6"
