// Turns a grid of plots into a ragged cliff. Each plot is the top of a rough pillar of rock, and
// the pillars overlap, so only the outer faces show.
import math { tau }
import random
import ../rules/land { Land, Plot }
import ./projection { Spot }

const corners = 12
const cliff_height = 66.0

// Each field is an SVG path.
pub data Pillar {
  surf: Text,
  lit_faces: Text = "",
  dim_faces: Text = "",
  dark_faces: Text = "",
  top: Text,
}

// The pillars are listed from the back to the front.
pub fn pillars(ground: Land) -> List<Pillar> {
  var rng = random.new(7)
  var all = List<Pillar>()
  for row in -1..=land.rows {
    for column in reverse 0..land.columns + 3 {
      if is_solid(ground, column, row) { all.push(Pillar(column, row, edit rng)) }
    }
  }

  all
}

// East of the grid, the headland widens into the mainland.
fn is_solid(ground: Land, column: Int, row: Int) -> Bool {
  if Plot.at(column, row) is some(plot) { return ground.turf.has(plot) or ground.crags.has(plot) }
  column >= land.columns + (if 0 <= row < land.rows { 0 } else { 1 })
}

fn Pillar.new(column: Int, row: Int, edit rng: random.Rng) -> Pillar {
  var rim = List<Spot>(), foot = List<Spot>()
  for corner in 0..corners {
    angle = tau * (F64(corner) + 0.5 * rng.float()) / F64(corners)
    radius = 0.8 + 0.12 * rng.float()
    rim.push(around(column, row, angle, radius))
    foot.push(around(column, row, angle, radius + 0.2 * rng.float()).moved(0.0, cliff_height))
  }

  var pillar = Pillar { top: polygon(rim), surf: polygon(foot) }
  for corner in -1..=corners / 2 {
    (here, next) = (corner.floor_mod(corners), corner + 1)

    // The moon is in the west, where the last corners are.
    light = F64(corner) / F64(corners)
    pillar.add_face([rim[here], rim[next], foot[here]], light + 0.6 * rng.float())
    pillar.add_face([rim[next], foot[next], foot[here]], light + 0.5 * rng.float())
  }

  pillar
}

fn Pillar.add_face(edit self, spots: [Spot], light: F64) {
  edit faces = if light > 0.68 {
    @lit_faces
  } else if light > 0.42 {
    @dim_faces
  } else {
    @dark_faces
  }

  faces.add(polygon(spots))
}

fn around(column: Int, row: Int, angle: F64, radius: F64) -> Spot {
  projection.project(F64(column) + radius * angle.cos(), F64(row) + radius * angle.sin())
}

fn polygon(spots: [Spot]) -> Text { "M{spots.map(spot => spot.text()).join("L")}Z" }
