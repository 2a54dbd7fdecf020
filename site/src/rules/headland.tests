fn tower_on(column: land.Column, row: land.Row) -> Tower {
  Tower { plot: Plot { column, row }, pipe: Pipe { kind: :flute, cut: 5 }, mouth: :west }
}

fn two_towers(allowance: Size) -> Headland {
  var headland = Headland(Land.from_map("~..#."), allowance)
  headland.raise(tower_on(1, 0))
  headland.raise(tower_on(2, 0))
  headland
}

test "a tower needs free turf and a spare pipe" {
  var headland = two_towers(2)
  expect headland.raise(tower_on(0, 0)) fails :not_turf
  expect headland.raise(tower_on(3, 0)) fails :not_turf
  expect headland.raise(tower_on(1, 0)) fails :occupied
  expect headland.raise(tower_on(4, 0)) fails :no_pipes_left

  headland.pull_down(tower_on(1, 0).plot)
  headland.raise(tower_on(4, 0))
  expect headland.towers == [tower_on(2, 0), tower_on(4, 0)]
}

test "a tower can be turned where it stands or moved to free turf, with no pipe to spare" {
  var headland = two_towers(2)
  home = tower_on(1, 0).plot
  headland.rebuild(home, Tower { ..tower_on(1, 0), mouth: :north })
  expect headland.tower_at(home)?.mouth == :north

  expect headland.rebuild(home, tower_on(2, 0)) fails :occupied
  expect headland.rebuild(home, tower_on(3, 0)) fails :not_turf
  headland.rebuild(home, tower_on(4, 0))
  expect headland.towers == [tower_on(4, 0), tower_on(2, 0)]
  expect headland.rebuild(home, tower_on(1, 0)) fails :no_tower
}
