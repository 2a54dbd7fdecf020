// Writes a plan as a short word for a link. Each tower is five letters, one for each of its parts.
import ./compass { Point }
import ./headland { Tower }
import ./land { Plot }
import ./night { Night }
import ./pipe { Cut, Kind, Pipe }

const letters_per_tower = 5

fn letter(number: Int) -> u8 { 'a' + u8(number) }

fn number_of(byte: u8) -> Int { Int(byte) - Int(letter(0)) }

fn write_tower(tower: Tower) -> List<u8> {
  [tower.plot.column, tower.plot.row, Int(tower.pipe.kind), tower.pipe.cut, Int(tower.mouth)].map(
    letter
  )
}

fn read_tower(letters: [u8]) -> Tower? {
  [column, row, kind, cut, mouth] = letters.map(number_of) else return none
  Tower {
    plot: try Plot.at(column, row),
    pipe: Pipe { kind: try Kind.all.get(kind), cut: try Cut.of(cut) },
    mouth: try Point.all.get(mouth),
  }
}

pub fn write(plan: [Tower]) -> Text { plan.flat_map(write_tower).utf8_lossy() }

fn parse(code: Str) -> List<Tower>? {
  var plan = List<Tower>()
  for letters in code.bytes.chunks(letters_per_tower) { plan.push(try read_tower(letters)) }
  plan
}

pub fn parse_for(night: Night, code: Str) -> List<Tower>? {
  // A link gives all of its towers or none, and is refused only if they can't all stand.
  claim if result is some(plan) { parse(code) == plan and night.build(plan).towers == plan }
  claim if parse(code) is some(plan) and night.allows(plan) { result == plan }

  plan = try parse(code)
  if night.build(plan).towers == plan { plan } else { none }
}

pub proof fn a_tower_reads_back(tower: Tower) {
  claim write_tower(tower).size == letters_per_tower and read_tower(write_tower(tower)) == tower
}

test "a plan reads back as it was written" (plan: List<Tower>) { expect parse(write(plan)) == plan }

test "a code that's cut short or out of range is refused" {
  expect parse(each("bcak", "bcakfb", "zcakf", "bczkf", "bcazf", "bcakz", "BCAKF", "bcaé")) is none
}

// Links that people have already sent rely on the order of both tables.
test "each kind and each mouth keeps its letter" {
  plan = parse("aaaaaaabtbaacacaaaadaaaaeaaaafaaaagfdaah") else []
  expect plan.map(tower => tower.mouth.label).join(" ") == "N NE E SE S SW W NW"
  expect plan[..3].map(tower => tower.pipe.title()) == ["D5 flute", "F3 horn", "E5 reed"]
  expect plan[7].plot == Plot { column: 5, row: 3 }
}
