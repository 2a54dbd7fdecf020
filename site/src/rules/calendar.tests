test "every night of the year has a gale that veers and strengthens, and can be played perfectly" {
  set_time_limit(120s)
  for number in 1..=last_night {
    night = night_for(number)
    expect night.title == title_of(number)
    expect night.stars(night.build(night.keepers_plan)) == 3
    expect Set.of(night.beats.flat_map(beat => beat.wanted)).size >= 3

    gusts = night.beats.map(beat => beat.gust)
    var veer = 0
    for i in 1..gusts.size { veer += gusts[i - 1].from.steps_to(gusts[i].from) }
    expect veer > 0 and gusts[gusts.size - 1].knots > gusts[0].knots
  }
}
