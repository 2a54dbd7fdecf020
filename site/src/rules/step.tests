import ./calendar
import ./plan_code

fn spelled_out(tower: Tower) -> Text {
  "{tower.pipe.title()} {tower.mouth.label} {tower.plot.column + 1}{tower.plot.row + 1}"
}

// The third night has flutes and horns, 18 plots of turf and eight pipes.
fn on_third_night(code: Str) -> Headland {
  night = calendar.night_for(3)
  night.build(plan_code.parse_for(night, code) else panic("these towers can't stand"))
}

fn towers_after(step: fn(Tower) -> Step) -> Text {
  var headland = on_third_night("bbaagcbahe")
  step(headland.towers[0]).make(edit headland)
  headland.towers.map(spelled_out).join(", ")
}

test "a changed tower keeps its age, and a raised or lent one is the newest" {
  corner = Plot { column: 5, row: 3 }
  expect towers_after(it => :pull_down(it)) == "G4 flute S 32"
  expect towers_after(it => :turn(it, :north)) == "D5 flute N 22, G4 flute S 32"
  expect towers_after(it => :cut(it, 2)) == "C5 flute W 22, G4 flute S 32"
  expect towers_after(it => :move(it, corner)) == "D5 flute W 64, G4 flute S 32"
  expect towers_after(it => :raise(Tower { ..it, plot: corner }))
    == "D5 flute W 22, G4 flute S 32, D5 flute W 64"
  expect towers_after(it => :lend(Tower { ..it, mouth: :east }, it))
    == "G4 flute S 32, D5 flute E 22"

  // No horn is as high as this flute.
  expect towers_after(it => :swap(it, :horn)) == "C5 horn W 22, G4 flute S 32"
}

test "the single changes leave out the keeper's towers, and raise none without a spare pipe" {
  night = calendar.night_for(3)
  his = plan_code.write(night.keepers_plan)
  (code, others, vacant, spare) =
    each(("", 0, 18, 1), ("bbaag", 1, 11, 1), ("bbaagcbahe", 2, 10, 0))
  headland = on_third_night(if code.is_empty() { "" } else { his + code })
  expect single_changes(night, headland, []).size
    == others * (1 + 8 + 20 + 2 + vacant) + spare * vacant * 2 * 20 * 8
}
