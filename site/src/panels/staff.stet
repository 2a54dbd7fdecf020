// Music notation. Each gust has its own short piece of a treble staff.
import ../rules/pitch { Pitch }
import ../rules/score { Beat, Mark }

// A step is a line or a space, counted up from the bottom line, which is E4.
const steps_above_c = [0, 0, 1, 1, 2, 3, 3, 4, 4, 5, 5, 6]
const top_line = 8

fn step_of(note: Pitch) -> Int { (note / 12 - 5) * 7 + steps_above_c[note % 12] - 2 }

fn y_of(step: Int) -> F64 { 66.0 - 4.5 * F64(step) }

fn ledger_lines(step: Int) -> List<Int> {
  var lines = List<Int>()
  for line in min(step, 0)..=max(step, top_line) {
    if line % 2 == 0 and not (0 <= line <= top_line) { lines.push(line) }
  }

  lines
}

expect step_of(64) == 0 and step_of(77) == top_line and step_of(61) == -2 and step_of(59) == -3
expect ledger_lines(-1) == [] and ledger_lines(-5) == [-4, -2] and ledger_lines(10) == [10]

view Lines() {
  for step in 0..=top_line by 2 { <path class="line" d="M-200 {y_of(step)}h400"/> }
}

pub view Clef() {
  <svg viewBox="-20 0 40 100" aria-hidden="true">
    <Lines/>
    <path
      class="clef"
      d="M0 61c-7-4-3-13 4-12c10 2 9 17-3 17c-13 0-16-14-6-23c8-7 13-13 10-23c-7 3-8 12-6 20l6 31c1 9-9 11-10 4"
    />
  </svg>
}

// Until the storm has marked a gust, its notes are in plain ink.
pub view Staff(beat: Beat, marks: [Mark]) {
  <svg viewBox="-20 0 48 100" aria-hidden="true">
    <Lines/>
    if beat.wanted.is_empty() { <path class="rest" d="M-2 35l6 8l-5 6l5 8q-9-2-4 7"/> }
    for note in beat.wanted if marks.is_empty() {
      <Placed note={note}><Head note={note} beat={beat}/></Placed>
    }
    for i, mark in marks key i { <Marked mark={mark} beat={beat}/> }
  </svg>
}

view Marked(mark: Mark, beat: Beat) {
  <g class="mark {mark.outcome.name}">
    <Placed note={mark.note.pitch}>
      if mark.outcome == :howl {
        <path class="cross" d="M-4.5-4.5l9 9m0-9l-9 9"/>
      } else {
        <circle class="halo" r="11"/>
        <Head note={mark.note.pitch} beat={beat}/>
      }
    </Placed>
  </g>
}

view Placed(note: Pitch, children: view()) {
  for line in ledger_lines(step_of(note)) { <path class="ledger" d="M-9 {y_of(line)}h18"/> }
  <g class="placed" transform="translate(0 {y_of(step_of(note))})">
    if pitch.name(note).contains("♯") { <text x="-16" y="4">"♯"</text> }
    children()
  </g>
}

view Head(note: Pitch, beat: Beat) {
  // A chord has just one flag, on its top note.
  has_flag = beat.eighths == 1 and beat.wanted.max() == note

  // From the middle line up, a stem hangs down on the left.
  stem = if step_of(note) < top_line / 2 { "translate(5 0)" } else { "translate(-5 0) scale(1 -1)" }

  <ellipse class="head" class.open={beat.eighths >= 4} rx="5.2" ry="3.5" transform="rotate(-22)"/>
  if beat.eighths < 8 {
    <path
      class="stem"
      d={if has_flag { "M0-1v-28c1 8 11 9 7 20" } else { "M0-1v-28" }}
      transform={stem}
    />
  }
  if beat.eighths % 3 == 0 { <circle class="dot" cx="10" cy="-3" r="1.7"/> }
}
