test "a whole table is settled on the default budget, in every sport" {
  set_time_limit(120s)
  for prospect in season(each(Sport.all), rounds_left: 5, seed: 0).prospects() {
    expect prospect.best.position() is not none and prospect.worst.position() is not none
  }
}
