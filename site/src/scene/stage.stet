// The picture of the headland, where towers are raised and picked.
import ../rules/compass { Point }
import ../rules/land { Plot }
import ../rules/reading { Reading }
import ../rules/wind
import ../state/asking
import ../state/dragging
import ../state/pins
import ../state/pressing
import ../state/storm
import ../state/tonight
import ../state/workshop
import ./projection { flat, height, width }
import ./scenery { Scenery }
import ./towers { Crag, Grip, Metals, Pin, TowerPicture }
import ./weather { Weather }

fn placed(plot: Plot) -> Text { "translate({projection.center(plot).text()})" }

// `children` goes at the foot of the picture.
pub view Stage(children: view()) {
  live ground = tonight.night.land

  <div id="stage" class="stage" class.stormy={storm.is_blowing}>
    // If the <svg> heard presses as well as moves, it would take the plots' clicks.
    <div
      class="layers"
      role="presentation"
      on.pointerdown={pressing.press(event)}
      on.click={pressing.click_picture(event)}
    >
      <Scenery ground={@ground} has_aurora={storm.is_flawless}/>
      <svg
        class="field"
        viewBox="0 0 {width} {height}"
        role="group"
        aria-label="The headland"
        on.pointermove={dragging.follow(event)}
      >
        <Metals/>
        for plot in @ground.turf key plot.name() { <Turf plot={plot}/> }
        // Nearer rows are drawn later, so that they cover those behind.
        for row in 0..land.rows {
          for crag in @ground.crags if crag.row == row key crag.name() {
            <g class="crag" transform={placed(crag)}><Crag/></g>
          }
          for reading in workshop.readings
              if reading.tower.plot.row == row
              key reading.tower.plot.column {
            <Standing reading={reading}/>
          }
        }
      </svg>
    </div>
    <Weather/>
    children()
  </div>
}

view Turf(plot: Plot) {
  live gust = tonight.beat.gust
  live knots = wind.after_shelter(workshop.shown, plot, @gust)
  live tower = workshop.shown.tower_at(plot)
  live is_sheltered = @knots < @gust.knots
  live label = if @tower is some(tower) {
    pinned = if pins.towers.has(tower) { ", pinned" } else { "" }
    "{tower.pipe.title()} facing {tower.mouth.title}{pinned}, {plot.name()}"
  } else {
    "Turf, {plot.name()}, {@knots.with_noun("knot", "knots")}"
      + if @is_sheltered { ", sheltered" } else { "" }
  }

  <g
    class="turf"
    class.sheltered={@is_sheltered}
    class.selected={workshop.selected?.plot == plot}
    class.landing={dragging.landing == plot}
    transform={placed(plot)}
    role="button"
    tabindex="0"
    aria-label={@label}
    on.click={pressing.click_plot(plot, event)}
    on.keydown.enter={workshop.choose(plot)}
    on.keydown.space.prevent={workshop.choose(plot)}
  >
    <g transform={flat}>
      <rect x="-46" y="-45" width="92" height="90" rx="14"/>
      if asking.marked == plot { <circle class="chalk" r="52"/> }
      if asking.destination == plot { <circle class="chalk destination" r="52"/> }
      if @tower is some(tower) {
        <Catchment mouth={tower.mouth}/>
      } else {
        <path class="drift" d="M-9 20l9 5l9-5l-9 21z" transform="rotate({@gust.from.degrees()})"/>
      }
    </g>
    if @tower is none { <text y="4">"{@knots}"</text> }
  </g>
}

// The fan on the ground shows which winds a mouth takes in full, and which by half.
view Catchment(mouth: Point) {
  <g class="catchment" transform="rotate({mouth.degrees()})">
    <path d="M0 0L-43-18A47 47 0 0 1 43-18Z" opacity="0.25"/>
    <path d="M0 0L-18-43L0-64L18-43Z" opacity="0.8"/>
  </g>
}

view Standing(reading: Reading) {
  tower = reading.tower

  <g class="tower" transform="translate({dragging.foot_of(tower.plot).text()})">
    <Part plot={tower.plot} handle={:body}>
      <TowerPicture reading={reading} time={tonight.time}/>
      if pins.towers.has(tower) { <Pin/> }
    </Part>
    if workshop.selected == tower {
      <Part plot={tower.plot} handle={:grip}>
        <Grip fitted={tower.pipe}/>
      </Part>
    }
  </g>
}

// The empty handlers make it follow the pointer, whose moves then bubble to the picture.
view Part(plot: Plot, handle: dragging.Handle, children: view()) {
  <g id={pressing.part_id(plot, handle)} class="part" on.pointerdown={} on.pointermove={}>
    children()
  </g>
}
