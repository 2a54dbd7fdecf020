import ./calendar

test "on every night of the year, he leads from a bare headland to three stars" {
  set_time_limit(120s)
  night = calendar.night_for(each(1..=calendar.last_night))
  expect night.stars(obey(night, [], [])) == 3
}
