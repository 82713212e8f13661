import ../test_helpers/answers { open_extremes, open_figures }

test "a whole table is settled on the default budget, in every sport" {
  set_time_limit(120s)
  for prospect in season(each(Sport.all), rounds_left: 5, seed: 0).prospects() {
    expect open_extremes(prospect) == 0
  }
}

test "what every club needs is settled with six rounds left" {
  needs = season(:football, rounds_left: 6, seed: 0).needs(top: each(1, 4, 17))
  expect needs.sum(open_figures) == 0
}

// With flows alone, almost every club's Least stayed open here.
test "what every club needs is settled in a close season" {
  expect close_season(rounds_left: 6, seed: 96).needs(top: 4).sum(open_figures) == 0
}

// Splitting the seat of whoever had the most points left figures open in each of these.
test "the search goes first to the clubs that are shortest of room" {
  (seed, top) = each((18, 4), (51, 17))
  expect close_season(rounds_left: 6, seed).needs(top).sum(open_figures) == 0
}
