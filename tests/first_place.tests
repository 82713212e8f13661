// When every contest shares out a fixed total freely, the figures for first place take no more
// steps than a bisection of the hauls, however many rivals and results there are.
import contention { Contest, Ties, max_points }
import random
import ../test_helpers/answers { figures, need_of }
import ../test_helpers/expectations { expect_first_place_bisected }
import ../test_helpers/leagues { buzzer_quiz, numbered_league, numbered_names }
import ../test_helpers/random_leagues { free_contest }

test "any mix of free contests" (seed: u32, ties: Ties) {
  var rng = random.new(seed)
  names = numbered_names(rng.between(2, 30))
  points = names.map(_ => rng.below(8))
  remaining = List.filled_by(rng.below(100), _ => free_contest(edit rng, names, most_entrants: 30))
  league = numbered_league(points, remaining, ties)
  for name in rng.sample(names, 3) {
    expect_first_place_bisected(league, name, range: 6 * remaining.size)
  }
}

test "totals up to the limit" (seed: u32, ties: Ties) {
  var rng = random.new(seed)
  names = numbered_names(rng.between(2, 30))
  points = names.map(_ => rng.below(max_points))
  remaining = List.filled_by(rng.between(1, 8), _ => {
    entrants = rng.sample(names, rng.between(1, 30))
    Contest { name: "vote", entrants, scoring: :shared(rng.between(-max_points, max_points)) }
  })

  league = numbered_league(points, remaining, ties)
  expect_first_place_bisected(league, names[0], range: max_points * remaining.size)
}

// Any one of the rivals could pass the leader, so trying them in turn would take a step for each.
test "a quiz of a thousand" {
  league = buzzer_quiz(List.filled(1000, 0), total: 1000)
  need = need_of(league, "0", top: 1, budget: 14)
  expect figures(need) == "3, 1500, 1501"
}
