// Composes a night from a seed. It raises the keeper's towers first, and then looks for winds that
// play a tune on them, so the night always has an answer.
import random { Rng }
import ./charted
import ./compass { Point }
import ./headland { Headland, Tower }
import ./night { Night }
import ./pipe { Kind, Pipe }
import ./pitch { Pitch }
import ./score { Beat, Eighths }
import ./wind { Gust }
import ./land

const drafts = 24
const tower_count = 5

// This scale is pentatonic, so its notes go together in any order.
const scale: List<Pitch> = [57, 60, 62, 64, 67, 69, 72]

const rhythms: List<List<Eighths>> = [
  [2, 2, 2, 2, 3, 1, 4, 2, 2, 2, 2, 3, 1, 4],
  [2, 1, 2, 1, 2, 1, 3, 2, 1, 2, 1, 2, 1, 6],
  [4, 2, 3, 1, 2, 4, 2, 6, 3, 1, 2, 4, 2, 6],
]

const places: List<Text> = [
  "Fastnet", "Rockall", "Malin", "Lundy", "Fair Isle", "Dogger", "Cromarty", "Bailey", "Shannon",
  "Biscay", "Viking",
]

const forms: List<Text> = ["Air", "Lament", "Reel", "Lullaby", "Shanty", "Farewell", "Hymn"]

pub fn title(seed: Size) -> Text {
  "The {places[seed % places.size]} {forms[seed % forms.size]}"
}

pub fn compose(seed: Size) -> Night {
  var rng = random.new(seed)
  best = copy List.filled_by(drafts, _ => Draft(edit rng)).max_by(draft => draft.interest())
  draft = best else panic("there are no drafts")
  Night {
    title: title(seed),
    advice: "Nobody wrote this tune. The keeper heard the wind play it, on towers that have "
      + "since blown down. Can you build them again?",
    kinds: Kind.all,
    land: draft.headland.land,
    eighth: 240ms,
    beats: draft.beats,
    keepers_plan: draft.headland.towers,
  }
}

data Draft { headland: Headland, beats: List<Beat> }

fn Draft.new(edit rng: Rng) -> Draft {
  first_wind = Point.south.turned(rng.between(-2, 1))
  headland = scatter_towers(first_wind, edit rng)
  rhythm = rhythms[rng.below(rhythms.size)]
  var beats = List<Beat>(), last_note = scale[1]
  for time, eighths in rhythm {
    trend = Gust { from: first_wind.turned(time * tower_count / rhythm.size), knots: 20 + 2 * time }
    gust = best_gust(headland, trend, last_note, edit rng)
    wanted = notes_in(headland, gust)
    last_note = wanted.first() else last_note
    beats.push(Beat { gust, eighths, wanted })
  }

  Draft { headland, beats }
}

// The mouths fan out clockwise, to meet the wind as it veers.
fn scatter_towers(first_wind: Point, edit rng: Rng) -> Headland {
  ground = charted.nights[rng.below(charted.nights.size)].land
  notes = rng.sample(scale, tower_count)
  var headland = Headland(ground, tower_count)
  for i, plot in rng.sample(ground.turf, tower_count) {
    pipe = Pipe.tuned(Kind.all[rng.below(Kind.all.size)], notes[i])
    headland.raise(Tower { plot, pipe, mouth: first_wind.turned(i) }) catch _ {
      panic("the plots are all different, and all turf")
    }
  }

  headland
}

fn notes_in(headland: Headland, gust: Gust) -> List<Pitch> {
  headland.towers.filter_map(tower => wind.note(headland, tower, gust))
}

// Of the gusts near the trend, this picks one whose note follows well from the last. If none plays
// just one note, there's a lull.
fn best_gust(headland: Headland, trend: Gust, last_note: Pitch, edit rng: Rng) -> Gust {
  var best = Gust { ..trend, knots: 6 }, least_cost = Int.max_value()
  for turn in -1..=1 {
    for surge in [-8, -4, 0, 4, 8] {
      gust = Gust { from: trend.from.turned(turn), knots: trend.knots + surge }
      [note] = notes_in(headland, gust) else continue
      awkwardness = if note == last_note { 8 } else { (note - last_note).abs() }
      cost = awkwardness + turn.abs() + surge.abs() / 4 + rng.below(6)
      if cost < least_cost { (best, least_cost) = (gust, cost) }
    }
  }

  best
}

// A good night has many different notes, many towers that depend on shelter, and no lulls.
fn Draft.interest(self) -> Int {
  different_notes = Set.of(@beats.flat_map(beat => beat.wanted)).size
  sheltered = @headland.towers.count(tower => @needs_shelter(tower))
  3 * different_notes + 2 * sheltered - 20 * @beats.count(beat => beat.wanted.is_empty())
}

fn Draft.needs_shelter(self, tower: Tower) -> Bool {
  bare = Headland(land.Land {}, 0)
  @beats.any(beat => wind.note(bare, tower, beat.gust) != wind.note(@headland, tower, beat.gust))
}
