// A last round at separate tables, each of which shares out some points.
import contention { League, Ties }
import random
import ../test_helpers/answers { need_of }
import ../test_helpers/expectations { expect_sample_settled }
import ../test_helpers/leagues { at_tables, table_points }
import ../test_helpers/random_leagues { some_points }

fn quiz_night(field: Size, seats: Size) -> League {
  at_tables(table_points(field), seats, total: 20)
}

test "a worst position with a last round in fours" {
  expect quiz_night(200, seats: 4).prospect("4")?.worst.position() == 120
}

test "a need with a last round in fours or threes" {
  expect "{need_of(quiz_night(200, seats: 4), "2", top: 66)}" == "sure with 17, possible with 4"
  expect "{need_of(quiz_night(150, seats: 3), "2", top: 50)}" == "sure with 18, possible with 4"
}

test "a safe total with a last round in fours or threes" {
  expect quiz_night(200, seats: 4).safe_total(top: 66) == :settled(27)
  expect quiz_night(150, seats: 3).safe_total(top: 50) == :settled(28)
}

// Two steps ask about the ends, and seven more can bisect a field or a total of 128.
test "any last round at tables takes no more steps than a bisection" (seed: u32, ties: Ties) {
  var rng = random.new(seed)
  total = rng.between(-40, 100)
  points = some_points(edit rng, rng.between(2, 128), stake: total.abs())
  expect_sample_settled(edit rng, at_tables(points, rng.between(1, 8), total, ties), budget: 9)
}
