// The workbench, where the selected tower is cut and turned.
import icons { Icon }
import widgets/dialog
import ../rules/compass { Point }
import ../rules/headland { Tower }
import ../rules/pipe
import ../rules/pitch
import ../rules/wind
import ../state/building
import ../state/dragging
import ../state/pins
import ../state/tonight
import ../state/workshop
import ./tool { Tool }

// A phone has no room for the whole workbench near the picture, so its tuner stands apart.
const phone = "(width < 600px)"

var is_phone = Window.matches_media(phone)

task follow_width {
  loop {
    await Window.wait_for(["resize"])
    @is_phone = Window.matches_media(phone)
  }
}

pub view Tuner() {
  if @is_phone and workshop.selected is some(tower) {
    <section class="tuner" aria-label="Tuner">
      <MouthDial mouth={tower.mouth}/>
      <b class="title">{tower.pipe.title()}</b>
      <Length tower={tower}/>
    </section>
  }
}

pub view Bench() {
  <aside aria-label="Workbench" tabindex="-1">
    <p class="advice">{tonight.night.advice}</p>
    if workshop.selected is some(tower) { <TowerControls tower={tower}/> } else { <Steps/> }
    <Footer/>
  </aside>
}

action offer_keepers_plan() {
  skip if running

  detail = "It gives away one answer, and replaces your towers. Undo brings yours back, until "
    + "you close or reload this page."
  if await dialog.confirm(
    "Show the keeper's plan?",
    detail: detail,
    accept: "Show me",
    decline: "Keep trying",
  ) {
    workshop.replace_all(copy tonight.night.keepers_plan)
  }
}

view Footer() {
  standing = workshop.shown.towers.size

  <footer>
    <span>"{standing} of {workshop.shown.allowance} pipes in use"</span>
    <Tool
      label="Undo"
      disabled={not building.history.can_undo()}
      on.click={workshop.perform(:undo)}
    >
      <Icon name={icons.undo_2}/>
    </Tool>
    <Tool
      label="Redo"
      disabled={not building.history.can_redo()}
      on.click={workshop.perform(:redo)}
    >
      <Icon name={icons.redo_2}/>
    </Tool>
    <Tool label="Clear the headland" disabled={standing == 0} on.click={workshop.replace_all([])}>
      <Icon name={icons.eraser}/>
    </Tool>
    <Tool label="Show the keeper's plan" on.click={offer_keepers_plan()}>
      <Icon name={icons.lightbulb}/>
    </Tool>
  </footer>
}

view Steps() {
  <ol class="steps">
    <li>
      <b>"Pick a gust"</b> " in the forecast below, to see the wind and the note that it wants."
    </li>
    <li>
      <b>"Click the turf"</b> " to raise a tower facing that wind, or click a tower to change it."
    </li>
    <li><b>"Cut the pipe"</b> " until it sings the note. Longer is lower."</li>
    <li><b>"Let the storm in,"</b> " and listen."</li>
  </ol>
  <p class="legend">
    "Each plot shows its wind in knots, and the dark ones are sheltered. Drag a tower to move it."
  </p>
}

view TowerControls(tower: Tower) {
  <div class="controls">
    <header>
      <hgroup>
        <h2>{tower.pipe.title()}</h2>
        <small>"Shelters {wind.wake_of(tower.pipe).with_noun("plot", "plots")} downwind"</small>
      </hgroup>
      <button
        class="ghost small pin-toggle"
        aria-pressed={pins.towers.has(tower)}
        aria-keyshortcuts="N"
        on.click={workshop.perform(:toggle_pin)}
      >
        <Icon name={icons.pin}/>
        "Pin"
      </button>
      <button class="ghost small" on.click={workshop.pull_down()}>
        <Icon name={icons.trash}/>
        "Pull down"
      </button>
    </header>
    if not @is_phone { <Length tower={tower}/> }
    <div class="fittings">
      if not @is_phone { <MouthDial mouth={tower.mouth}/> }
      <Kinds chosen={tower.pipe.kind}/>
    </div>
    <Gauge tower={tower}/>
  </div>
}

view Length(tower: Tower) {
  live slider = dragging.slider()

  fitted = tower.pipe
  meters = "{fitted.decimeters() / 10}.{fitted.decimeters() % 10} m"

  <div class="cutting">
    <p class="caption">"Length" <b class="length">{meters}</b></p>
    <button
      class="icon small"
      aria-label="Shorter"
      disabled={fitted.cut == 0}
      on.click={workshop.lengthen(-1)}
    >
      <Icon name={icons.minus}/>
    </button>
    // A context menu can swallow a drag's pointerup.
    <input
      type="range"
      aria-label="Length"
      aria-valuetext="{meters}, {pitch.name(fitted.base_note())}"
      min="0"
      max={pipe.longest_cut}
      value={fitted.cut}
      on.pointerdown={@slider.grab(tower, event)}
      on.input={if not @slider.follow(value) { workshop.cut_to(value) }}
      on.change={@slider.settle()}
      on.pointerup={@slider.lose_pointer()}
      on.pointerleave={@slider.lose_pointer()}
      on.keydown={if event.key.starts_with("Arrow") { event.stop_propagation() }}
    />
    <button
      class="icon small"
      aria-label="Longer"
      disabled={fitted.cut == pipe.longest_cut}
      on.click={workshop.lengthen(1)}
    >
      <Icon name={icons.plus}/>
    </button>
  </div>
}

view MouthDial(mouth: Point) {
  <div class="dial" role="group" aria-label="Mouth">
    <span>"Mouth"</span>
    for point in Point.all {
      <button
        class="plain"
        style.--angle="{point.degrees()}deg"
        aria-label="Face {point.title}"
        aria-pressed={point == mouth}
        on.click={workshop.face(point)}
      >
        {point.label}
      </button>
    }
  </div>
}

view Kinds(chosen: pipe.Kind) {
  <div class="kinds" role="group" aria-label="Kind of pipe">
    for kind in pipe.Kind.all {
      is_stocked = tonight.night.kinds.has(kind)
      <button
        class="plain {kind.name}"
        aria-label={kind.title}
        aria-pressed={kind == chosen}
        disabled={not is_stocked}
        on.click={workshop.swap_pipe(kind)}
      >
        <b>{kind.title}</b>
        <small>
          if is_stocked { "jumps {kind.jump_name}" } else { "not tonight" }
        </small>
      </button>
    }
  </div>
}

view Gauge(tower: Tower) {
  kind = tower.pipe.kind
  knots = wind.at_mouth(workshop.shown, tower, tonight.beat.gust)
  voice = tower.pipe.voice(knots)

  <div>
    <p class="caption">"Wind at the mouth in this gust" <b class="at-mouth">"{knots} kn"</b></p>
    <ol class="gauge">
      <li class.reached={voice == :silent}><b>"silent"</b> " to {kind.threshold} kn"</li>
      <li class.reached={voice == :base}>
        <b>{pitch.name(tower.pipe.base_note())}</b>
        " {kind.threshold + 1}–{kind.jump_threshold} kn"
      </li>
      <li class.reached={voice == :jumped}>
        <b>"{pitch.name(tower.pipe.jumped_note())} ↑"</b>
        " over {kind.jump_threshold} kn"
      </li>
    </ol>
  </div>
}
