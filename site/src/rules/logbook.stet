// What's kept between visits: each night's towers, and the most stars that it has earned.
import json { Json }
import ./headland { Tower }
import ./night { Stars }

pub type Logbook { plans: Map<Int, List<Tower>> = Map(), stars: Map<Int, Stars> = Map() }
pub Logbook is Json

pub fn Logbook.new() -> Logbook { Logbook {} }

pub fn Logbook.plan(self, night_number: Int) -> List<Tower> {
  claim if @plans.get(night_number) is some(saved) { result == saved } else { result.is_empty() }

  @plans.get(night_number) else []
}

pub fn Logbook.best(self, night_number: Int) -> Stars {
  claim if @stars.get(night_number) is some(earned) { result == earned } else { result == 0 }

  @stars.get(night_number) else 0
}

// `seen` is the plan that the builder was looking at. Returns false if another has taken its place.
pub fn Logbook.revise(edit self, night_number: Int, seen: [Tower], towers: [Tower]) -> Bool {
  claim result == ((old @plans.get(night_number) else []) == seen)
  claim if result { @plans.get(night_number) == towers } else { identical(self, old self) }
  claim identical(@stars, old @stars)
  claim every other: Int {
    other == night_number or @plans.get(other) == (old @plans).get(other)
  }

  if @plan(night_number) != seen { return false }
  @plans[night_number] = copy towers
  true
}

pub fn Logbook.award(edit self, night_number: Int, stars: Stars) {
  claim @best(night_number) == max(stars, old @best(night_number))
  claim identical(@plans, old @plans)
  claim every other: Int {
    other == night_number or @best(other) == (old self).best(other)
  }

  @stars[night_number] = max(stars, @best(night_number))
}

// The latest night that has been built on or played.
pub fn Logbook.furthest(self) -> Int { (@plans.keys() + @stars.keys()).max() else 0 }
