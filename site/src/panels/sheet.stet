// The sheet under the picture. It has a column for each gust, with the forecast above the tune.
import icons { Icon }
import ../rules/pitch
import ../rules/score { Beat }
import ../state/workshop
import ./staff { Clef, Staff }

pub view Sheet() {
  <section class="sheet light" aria-label="Forecast and score">
    <div class="bars">
      <div class="margin" aria-hidden="true">
        <span class="wind">"Knots"</span>
        <Clef/>
        <span>"Tune"</span>
      </div>
      for time, beat in workshop.night.beats key time { <Bar time={time} beat={beat}/> }
    </div>
  </section>
}

view Bar(time: Size, beat: Beat) {
  gust = beat.gust

  <button
    id="gust-{time + 1}"
    class="plain bar"
    aria-label="Gust {time + 1}: {gust.from.title}, {gust.knots} knots, wants {pitch.chord_name(beat.wanted)}"
    aria-pressed={time == workshop.time}
    on.click={workshop.pick_gust(time)}
  >
    <span class="wind" style.--knots="{gust.knots}">
      <span class="arrow" style.rotate="{gust.from.degrees()}deg">
        <Icon name={icons.arrow_down}/>
      </span>
      <span><b>{gust.from.label}</b> " {gust.knots}"</span>
    </span>
    <Staff beat={beat}/>
    <span class="names">
      for note in beat.wanted { <span>{pitch.name(note)}</span> }
    </span>
  </button>
}
