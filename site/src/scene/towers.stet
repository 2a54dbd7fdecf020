// The things that stand up from the turf. Each is drawn with its foot at the origin.
import ../rules/compass { Point }
import ../rules/pipe { Pipe }
import ../rules/pitch
import ../rules/reading { Reading }

const plinth_height = 22.0
const units_per_decimeter = 1.15

fn top_of(pipe: Pipe) -> F64 {
  -plinth_height - F64(pipe.decimeters()) * units_per_decimeter
}

pub view Metals() {
  <Metal id="flute" light="#f4f8ff" middle="#a9b8cf" dark="#4d5b78"/>
  <Metal id="horn" light="#fff0b8" middle="#d9a441" dark="#73491a"/>
  <Metal id="reed" light="#c9fbea" middle="#4db5a0" dark="#1b5659"/>
  <Glow id="song" color="#ffd782"/>
  <Glow id="howl" color="#ff6259"/>
}

view Metal(id: Literal, light: Literal, middle: Literal, dark: Literal) {
  <linearGradient id="metal-{id}">
    <stop offset="0" stop-color={middle}/>
    <stop offset="0.28" stop-color={light}/>
    <stop offset="0.55" stop-color={middle}/>
    <stop offset="1" stop-color={dark}/>
  </linearGradient>
}

view Glow(id: Literal, color: Literal) {
  <radialGradient id="glow-{id}">
    <stop offset="0" stop-color={color} stop-opacity="0.7"/>
    <stop offset="1" stop-color={color} stop-opacity="0"/>
  </radialGradient>
}

// The sound's drawing starts over whenever `time` changes, so that a repeated note shows.
pub view TowerPicture(reading: Reading, time: Int) {
  pipe = reading.tower.pipe
  top = top_of(pipe)

  if reading.note is not none {
    <ellipse
      class="aura"
      cy={top * 0.55}
      rx="46"
      ry={-top * 0.72}
      fill={if reading.is_howl { "url(#glow-howl)" } else { "url(#glow-song)" }}
    />
  }
  <ellipse class="shadow" cx="6" cy="7" rx="26" ry="9"/>
  <path class="plinth" d="M-18 5l2-21h32l2 21q-18 9-36 0"/>
  <ellipse class="plinth-top" cy="-16" rx="16" ry="5"/>
  <path class="pipe" d={outline(pipe)} fill={metal(pipe.kind)}/>
  <ellipse class="bore" cy={top} rx={bore(pipe.kind)} ry={bore(pipe.kind) / 3.0}/>
  <path class="bands" d="M-10-30q10 4 20 0M-10 {top + 20.0}q10 4 20 0"/>
  <Mouth toward={reading.tower.mouth} is_sounding={reading.note is not none}/>
  <text class="base-note" y="4">{pitch.name(pipe.base_note())}</text>
  if reading.note is some(note) {
    <g key={time} class="sound" class.howl={reading.is_howl} transform="translate(0 {top})">
      for ring in 0..3 {
        <ellipse class="ring" rx="13" ry="4" style.animation-delay="{ring * 500}ms"/>
      }
      <text y="-16">
        {pitch.name(note)} if reading.voice == :jumped { "↑" }
      </text>
    </g>
  }
}

table metal(kind: pipe.Kind) -> Literal {
  :flute => "url(#metal-flute)"
  :horn  => "url(#metal-horn)"
  :reed  => "url(#metal-reed)"
}

// The radius of the opening at the top.
table bore(kind: pipe.Kind) -> F64 {
  :flute => 10.0
  :horn  => 18.0
  :reed  => 5.0
}

fn outline(pipe: Pipe) -> Text {
  (top, neck, lip) = (top_of(pipe), top_of(pipe) + 20.0, bore(pipe.kind))
  "M-4-16L-10-30V{neck}Q-10 {top + 8.0} {-lip} {top}H{lip}Q10 {top + 8.0} 10 {neck}V-30L4-16Z"
}

// The mouth is on the far side of a pipe that faces north.
view Mouth(toward: Point, is_sounding: Bool) {
  if toward.dy < 0 { return }

  (offset, squeeze) = if toward.dy == 0 {
    (8, 0.35)
  } else if toward.dx != 0 {
    (4, 0.8)
  } else {
    (0, 1.0)
  }

  <path
    class="mouth"
    class.sounding={is_sounding}
    d="M-6-33v-7q6-14 12 0v7z"
    transform="translate({offset * toward.dx} 0) scale({squeeze} 1)"
  />
}

pub view Grip(fitted: Pipe) {
  <g class="grip" transform="translate(30 {top_of(fitted) + 4.0})">
    <circle r="11"/>
    <path d="M0-7l4 5h-8zM0 7l4-5h-8z"/>
  </g>
}

// It's stuck in low on the right, below even the shortest pipe's grip, and above the base note. On
// the left, a tall tower in the next row would hide it.
pub view Pin() {
  <g class="pin" transform="translate(9 -17) rotate(50)">
    <path class="needle" d="M0 0v-9"/>
    <path d="M-7-8h14l-4-5v-5l3-4h-12l3 4v5z"/>
  </g>
}

pub view Crag() {
  <ellipse class="shadow" cx="8" cy="9" rx="42" ry="12"/>
  <path class="rock" d="M-34 8l9-30l12-8l7-26l17 6l9 28l9 5l7 26l-32 8z"/>
  <path class="rock lit" d="M-34 8l9-30l12-8l7-26l5 34l-9 14l-2 21z"/>
  <path class="rock unlit" d="M11-50l9 28l9 5l7 26l-32 8l9-28z"/>
}
