// The wind made visible: streaks that cross the picture, and a compass that names the gust.
import random
import ../rules/compass { Point }
import ../rules/pitch
import ../rules/score { Beat }
import ../state/tonight
import ./projection { flat, height, width }

// Streaks are drawn as for a north wind, and then turned. A gust shows one for each knot.
const streaks = draw_streaks(60)

fn draw_streaks(count: Size) -> List<Text> {
  var rng = random.new(3)
  List.filled_by(count, _ => {
    "M{rng.between(-560, 560)} {rng.between(-520, 380)}q{rng.between(-10, 10)} 35 0 70t0 70"
  })
}

// This adds up the night's turns, so that the picture swings the short way when it passes north.
fn bearing(beats: [Beat], time: Size) -> Int {
  var degrees = beats[0].gust.from.degrees()
  for i in 1..=time {
    degrees += 45 * beats[i - 1].gust.from.steps_to(beats[i].gust.from)
  }

  degrees
}

pub view Weather() {
  gust = tonight.beat.gust
  degrees = bearing(tonight.night.beats, tonight.time)

  <svg
    class="weather"
    viewBox="0 0 {width} {height}"
    aria-hidden="true"
    style.--knots="{gust.knots}"
  >
    <g transform="translate({width / 2.0} 310) {flat}">
      <g class="veering streaks" style.rotate="{degrees}deg">
        for i, streak in streaks if i < gust.knots key i {
          <path d={streak} style.animation-delay="{-731 * i}ms"/>
        }
      </g>
    </g>
  </svg>
  <div class="vane">
    <Compass degrees={degrees}/>
    <p>
      <b>"{gust.knots} knots from the {gust.from.title}"</b>
      <span>"Gust {tonight.time + 1} wants {pitch.chord_name(tonight.beat.wanted)}"</span>
    </p>
  </div>
}

view Compass(degrees: Int) {
  <svg class="compass" viewBox="-32 -32 64 64" aria-hidden="true">
    <circle r="31"/>
    for point in [Point.north, Point.east, Point.south, Point.west] {
      <text x={point.dx * 24} y={point.dy * 24 + 3}>{point.label}</text>
    }
    <path
      class="veering needle"
      d="M0 17l7-12h-5v-13l4-9l-6 3l-6-3l4 9v13h-5z"
      style.rotate="{degrees}deg"
    />
  </svg>
}
