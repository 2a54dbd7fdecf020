test "the keeper's plan earns three stars, and needs every one of its towers" {
  night = nights[each(0..8)]
  expect night.build(night.keepers_plan).towers == night.keepers_plan
  expect night.stars(night.build(night.keepers_plan)) == 3
  for left_out in night.keepers_plan {
    expect night.stars(night.build(night.keepers_plan.filter(tower => tower != left_out))) < 2
  }
}

test "a howl leaves one star, and a silent spare tower leaves two" {
  night = three_blind_mice
  expect night.stars(night.build([])) == 0
  expect night.stars(night.build(night.keepers_plan + [tower(:flute, a4, :west, 5, 3)])) == 1
  expect night.stars(night.build(night.keepers_plan + [tower(:flute, a4, :east, 5, 3)])) == 2
}

test "a plan loses the towers that are at sea, doubled up, of the wrong kind or too many" {
  row = List.filled_by(6, column => tower(:flute, c4, :west, column, 1))
  strays = [tower(:flute, c4, :west, 0, 0), tower(:horn, c4, :west, 5, 3), row[0]]
  expect three_blind_mice.build(strays + row).towers == row[..5]
}
