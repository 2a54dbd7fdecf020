// The sheet under the picture. It has a column for each gust, with the forecast above the tune.
import icons { Icon }
import ../rules/pitch
import ../rules/score { Beat, Mark }
import ../state/storm
import ../state/tonight
import ./staff { Clef, Staff }
import ./verdict { Verdict }

// This is the least width that sheet.css gives a gust, in pixels.
const narrowest_bar = 46

pub view Sheet() {
  // On a phone the sheet scrolls sideways, and keeps up with the storm.
  task follow_gust {
    restart on tonight.time

    Window.scroll("bars", narrowest_bar * (tonight.time - 2), 0)
  }

  <section class="sheet light" aria-label="Forecast and score">
    <Transport/>
    <div id="bars" class="bars" class.outdated={storm.is_outdated}>
      <div class="margin" aria-hidden="true">
        <span class="wind">"Knots"</span>
        <Clef/>
        <span>"Tune"</span>
      </div>
      for time, beat in tonight.night.beats key time { <Bar time={time} beat={beat}/> }
    </div>
  </section>
}

view Transport() {
  <header>
    <button class="storm" on.click={storm.toggle()}>
      <Icon name={if storm.is_blowing { icons.square } else { icons.wind }}/>
      if storm.is_blowing { "Stop the storm" } else { "Let the storm in" }
    </button>
    <button
      class="ghost"
      on.click={if storm.chiming is none { storm.chime_tune() } else { storm.calm() }}
    >
      <Icon name={icons.music}/>
      if storm.chiming is none { "Hear the tune" } else { "Stop the tune" }
    </button>
    <Verdict/>
  </header>
}

fn describe(beat: Beat, marks: [Mark]) -> Text {
  "{beat.gust.from.title}, {beat.gust.knots} knots, wants {pitch.chord_name(beat.wanted)}"
    + marks.map(mark => ", {pitch.name(mark.note.pitch)} {mark.outcome.name}").join("")
}

view Bar(time: Size, beat: Beat) {
  live marks = storm.marks_at(time)

  gust = beat.gust

  <button
    id="gust-{time + 1}"
    class="plain bar"
    class.chiming={storm.chiming == time}
    aria-label="Gust {time + 1}: {describe(beat, @marks)}"
    aria-pressed={time == tonight.time}
    on.click={storm.try_gust(time)}
  >
    <span class="wind" style.--knots="{gust.knots}">
      <span class="arrow" style.rotate="{gust.from.degrees()}deg">
        <Icon name={icons.arrow_down}/>
      </span>
      <span><b>{gust.from.label}</b> " {gust.knots}"</span>
    </span>
    <Staff beat={beat} marks={@marks}/>
    <span class="names">
      for i, mark in @marks key i {
        <span class={mark.outcome.name}>{pitch.name(mark.note.pitch)}</span>
      }
      for note in beat.wanted if @marks.is_empty() { <span>{pitch.name(note)}</span> }
    </span>
  </button>
}
