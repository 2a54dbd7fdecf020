// The backdrop: the night sky, the sea and the cliff.
import random
import ../rules/land { Land }
import ./coast
import ./projection { Spot, height, width }

const horizon = 132.0

const stars = scatter(70, 0.0, horizon - 20.0).map(spot => "M{spot.text()}h.1").join("")
const swells = scatter(90, horizon + 4.0, height).chunks(30).map(spots => spots.map(wave).join(""))

fn scatter(count: Size, top: F64, bottom: F64) -> List<Spot> {
  var rng = random.new(count)
  List.filled_by(count, _ => Spot { x: width * rng.float(), y: top + (bottom - top) * rng.float() })
}

// Nearer waves are larger.
fn wave(spot: Spot) -> Text {
  size = (4.0 + (spot.y - horizon) / 24.0).round()
  "M{spot.text()}q{size} 0 {size * 1.5} {-size / 4.0}q{size / 2.0} {size / 4.0} {size * 1.5} {size / 4.0}"
}

pub view Scenery(ground: Land, has_aurora: Bool) {
  <svg class="scenery" viewBox="0 0 {width} {height}" aria-hidden="true">
    <Sky/>
    if has_aurora { <Aurora/> }
    <Sea/>
    <Lighthouse/>
    <Cliff ground={ground}/>
    <Cottage/>
  </svg>
}

view Sky() {
  <linearGradient id="sky" x2="0" y2="1">
    <stop offset="0" stop-color="#0a1228"/>
    <stop offset="0.7" stop-color="#233560"/>
    <stop offset="1" stop-color="#56628a"/>
  </linearGradient>
  <radialGradient id="moonlight">
    <stop offset="0" stop-color="#dfe8ff" stop-opacity="0.4"/>
    <stop offset="1" stop-color="#dfe8ff" stop-opacity="0"/>
  </radialGradient>
  <rect width={width} height={horizon + 1.0} fill="url(#sky)"/>
  <path class="stars" d={stars}/>
  <circle cx="318" cy="52" r="110" fill="url(#moonlight)"/>
  <circle class="moon" cx="318" cy="52" r="20"/>
  <g class="clouds">
    <Cloud x={190} y={78} scale={0.8}/>
    <Cloud x={470} y={62} scale={1.2}/>
    <Cloud x={690} y={104} scale={1.4}/>
    <Cloud x={-90} y={112} scale={1.0}/>
    <Cloud x={370} y={120} scale={0.7}/>
  </g>
}

// The reward for a flawless night is a curtain of light, hung along two crossing waves.
view Aurora() {
  <linearGradient id="aurora" x2="0" y2="1">
    <stop offset="0" stop-color="#b36bff" stop-opacity="0"/>
    <stop offset="0.45" stop-color="#6f9bff" stop-opacity="0.3"/>
    <stop offset="0.88" stop-color="#5dffbb" stop-opacity="0.7"/>
    <stop offset="1" stop-color="#5dffbb" stop-opacity="0"/>
  </linearGradient>
  <g class="aurora" fill="url(#aurora)">
    for ray in 0..120 {
      x = 8.0 * F64(ray)
      y = 22.0 * (x / 110.0).sin() + 9.0 * (x / 37.0).sin() - 20.0
      <rect
        x={x}
        y={y}
        width="8"
        height="120"
        style.animation-delay="{-170 * ray - ray * 370 % 900}ms"
      />
    }
  </g>
}

view Cloud(x: Int, y: Int, scale: F64) {
  <path
    transform="translate({x} {y}) scale({scale})"
    d="M0 0q22-10 48-9q14-15 42-10q22-14 48 1q28-4 42 9q30-1 52 9q-116 6-232 0"
  />
}

view Sea() {
  <linearGradient id="sea" x2="0" y2="1">
    <stop offset="0" stop-color="#22395e"/>
    <stop offset="0.3" stop-color="#122944"/>
    <stop offset="1" stop-color="#081828"/>
  </linearGradient>
  <rect y={horizon} width={width} height={height - horizon} fill="url(#sea)"/>
  <ellipse cx="318" cy="146" rx="170" ry="18" fill="url(#moonlight)"/>
  for i, swell in swells key i {
    <path class="swell" d={swell} style.animation-delay="{-2 * i}s"/>
  }
}

view Lighthouse() {
  <g transform="translate(96 168)">
    <ellipse class="beam" cy="-58" rx="150" ry="9" fill="url(#moonlight)"/>
    <path class="whitewash" d="M-8-10l3-42h10l3 42z"/>
    <path class="stripe" d="M-7.3-20l.7-9h13.2l.7 9zM-6-38l.5-8h11l.5 8z"/>
    <rect class="lamp" x="-4" y="-62" width="8" height="9"/>
    <path class="slate" d="M-7-62l7-7l7 7zM-8-54h16v3h-16zM-38 4l14-10l12-6h22l10 8l16 8z"/>
  </g>
}

view Cliff(ground: Land) {
  live pillars = coast.pillars(ground)
  live surf = @pillars.map(pillar => pillar.surf).join("")
  live top = @pillars.map(pillar => pillar.top).join("")

  <linearGradient id="turf" gradientUnits="userSpaceOnUse" x1="200" y1="150" x2="900" y2="480">
    <stop offset="0" stop-color="#41695f"/>
    <stop offset="1" stop-color="#213e3e"/>
  </linearGradient>
  <pattern id="tufts" width="131" height="83" patternUnits="userSpaceOnUse">
    <path
      class="tufts"
      d="M18 26l-2-5m4 5l1-7m2 7l4-5M84 66l-2-4m4 4l1-6m2 6l4-4M104 14l1-5m2 5l3-4"
    />
  </pattern>
  <path class="surf outer" d={@surf}/>
  <path class="surf" d={@surf}/>
  for i, pillar in @pillars key i {
    <path class="face unlit" d={pillar.dark_faces}/>
    <path class="face dim" d={pillar.dim_faces}/>
    <path class="face lit" d={pillar.lit_faces}/>
  }
  <path class="overhang" d={@top} transform="translate(0 5)"/>
  <path class="rim" d={@top}/>
  <path d={@top} fill="url(#turf)"/>
  <path d={@top} fill="url(#tufts)"/>
}

view Cottage() {
  <g transform="translate(888 300)">
    <ellipse cy="4" rx="58" ry="20" fill="url(#moonlight)" opacity="0.4"/>
    <path class="whitewash" d="M-30 0v-20l12-15l48 15v20zM14-32v-11h7v11z"/>
    <path class="slate" d="M-19-36h42l11 18h-41zM-2 0v-13h8v13z"/>
    <path class="lamp" d="M13-13h8v7h-8zM-22-16h6v7h-6z"/>
  </g>
}
