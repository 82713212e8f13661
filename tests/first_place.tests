// When every contest shares out a fixed total freely, the figures for first place take no more
// steps than a bisection of the hauls, however many rivals and results there are.
import contention { Contest, League, Ties, game, max_points }
import random
import ../test_helpers/leagues { buzzer_quiz, numbered_league, numbered_names }
import ./needs { figures }

// Two steps ask about the smallest and the largest haul, and each later one halves the rest.
pub fn expect_bisected(league: League, name: Str, range: Int) {
  var budget = 2
  while 1 << (budget - 2) < range { budget += 1 }
  need = league.need(name, top: 1, budget) else panic("{name} is in the standings")
  expect not figures(need).contains("open")
}

test "any mix of free contests" (seed: u32, ties: Ties) {
  var rng = random.new(seed)
  names = numbered_names(rng.between(2, 30))
  points = names.map(_ => rng.below(8))
  remaining = List.filled_by(rng.below(100), _ => {
    entrants = rng.sample(names, rng.between(2, 30))
    match rng.below(5) {
      0 => game(entrants[0], entrants[1], win: 2, loss: 1)
      1 => game(entrants[0], entrants[1], win: 2, draw: 1)
      2 => Contest { name: "one winner", entrants, scoring: :ranked([1]) }
      3 => Contest { name: "solo", entrants: [entrants[0]], scoring: :shared(rng.between(-3, 6)) }
      else => Contest { name: "quiz", entrants, scoring: :shared(rng.between(-3, 6)) }
    }
  })

  league = numbered_league(points, remaining, ties)
  for name in rng.sample(names, 3) { expect_bisected(league, name, range: 6 * remaining.size) }
}

test "totals up to the limit" (seed: u32, ties: Ties) {
  var rng = random.new(seed)
  names = numbered_names(rng.between(2, 30))
  points = names.map(_ => rng.below(max_points))
  remaining = List.filled_by(rng.between(1, 8), _ => {
    entrants = rng.sample(names, rng.between(1, 30))
    Contest { name: "vote", entrants, scoring: :shared(rng.between(-max_points, max_points)) }
  })

  league = numbered_league(points, remaining, ties)
  expect_bisected(league, names[0], range: max_points * remaining.size)
}

// Any one of the rivals could pass the leader, so trying them in turn would take a step for each.
test "a quiz of a thousand" {
  league = buzzer_quiz(List.filled(1000, 0), total: 1000)
  need = league.need("0", top: 1, budget: 14) else panic("0 is in the standings")
  expect figures(need) == "3, 1500, 1501"
}
