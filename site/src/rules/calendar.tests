import codec
import sha256
import ./land { Plot }
import ./pitch

test "every night of the year has a gale that veers and strengthens, and can be played perfectly" {
  set_time_limit(120s)
  for number in 1..=last_night {
    night = night_for(number)
    expect night.title == title_of(number)
    expect night.build(night.keepers_plan).towers == night.keepers_plan
    expect night.stars(night.build(night.keepers_plan)) == 3
    expect Set.of(night.beats.flat_map(beat => beat.wanted)).size >= 3

    gusts = night.beats.map(beat => beat.gust)
    var veer = 0
    for i in 1..gusts.size { veer += gusts[i - 1].from.steps_to(gusts[i].from) }
    expect veer > 0 and gusts[gusts.size - 1].knots > gusts[0].knots
  }
}

// All of a night that a saved plan or a link relies on. The advice is free to change.
fn spelled_out(night: Night) -> List<Text> {
  towers = night.keepers_plan.map(tower => {
    "{tower.pipe.title()} {tower.mouth.label} {tower.plot.column}{tower.plot.row}"
  })

  [
    "{night.title}, {night.eighth.ms()}ms",
    "{night.build([]).allowance} of {night.kinds.map(kind => kind.name).join(" ")}",
    List.filled_by(land.rows, row => map_row(night, row)).join(" "),
    night.beats.map(beat => "{beat.gust.from.label}{beat.gust.knots}").join(" "),
    night.beats.map(beat => "{beat.wanted.map(pitch.name).join("+")}/{beat.eighths}").join(" "),
    towers.join(", "),
  ]
}

fn map_row(night: Night, row: land.Row) -> Text {
  var word = ""
  for column in 0..land.columns {
    plot = Plot { column, row }
    word.add(
      if night.land.crags.has(plot) { "#" } else if night.land.turf.has(plot) { "." } else { "~" }
    )
  }

  word
}

fn fingerprint(number: NightNumber) -> Text {
  digest = sha256.sha256(spelled_out(night_for(number)).join("\n"))
  "{number} {codec.hex(digest[..4])}"
}

const published: [u8] = embed "published_nights.txt"

// Saves and links name a night by its number. If this fails, a night has changed under people's
// towers, so mend the code and leave the file as it is.
test "every night is still the one that was published" {
  set_time_limit(120s)
  text = published.utf8_lossy()
  lines = text.lines()
  expect lines.size == last_night
  for i, line in lines { expect fingerprint(i + 1) == line }
}

// A fingerprint doesn't show what has changed, and this does.
test "the first composed night, in full" {
  expect spelled_out(night_for(9)) == [
    "The Biscay Reel, 240ms",
    "7 of flute horn reed",
    "~~.#.. ~..... #..... ~..#..",
    "E12 E22 NE20 S22 SE20 E26 SW28 S30 S36 SW38 W40 W42 NW48 W46",
    "D4/2 G4/2 D4/2 A3/2 D4/3 G4/1 E4/4 A3/2 A3/2 E4/2 A4/2 E5/3 A4/1 E5/4",
    "D4 reed E 53, C5 horn SE 52, A3 horn S 40, E4 horn SW 12, A4 horn W 20",
  ]
}
