// In a large field with only a few prizes left, only a few contestants can score.
import contention { Ties }
import random
import ../test_helpers/answers { need_of, prospect_of }
import ../test_helpers/expectations { expect_sample_settled }
import ../test_helpers/leagues { quiz }
import ../test_helpers/random_leagues { some_points }

fn extremes(field: Size, prizes: [Int], name: Str) -> Text {
  prospect = prospect_of(quiz(List.filled_by(field, at => at), prizes), name)
  "{prospect.best}, {prospect.worst}"
}

test extremes {
  200, [50, 100], "199"  => "1, 3"
  200, [50, 100], "15"   => "35, 187"
  200, [100, 200], "199" => "1, 3"
  20, [50, 100], "15"    => "1, 7"
  20, [50, 100], "16"    => "1, 6"
  20, [50, 100], "17"    => "1, 5"
  20, [50, 100], "18"    => "1, 4"
  20, [50, 100], "19"    => "1, 3"
}

test "the leader has clinched the top 3 with two questions left" {
  league = quiz(List.filled_by(200, at => at), [50, 100])
  expect "{need_of(league, "199", top: 3)}" == "clinched"
  expect "{need_of(league, "149", top: 3)}" == "sure with 50, possible with 50"
}

test "the safe total with two questions left" {
  (field, total) = each((20, 68), (200, 248))
  expect quiz(List.filled_by(field, at => at), [50, 100]).safe_total(top: 3) == :settled(total)
}

// Two steps ask about the ends, and seven more can bisect a field of 128.
test "any two questions take no more steps than a bisection" (seed: u32, ties: Ties) {
  var rng = random.new(seed)
  prizes = List.filled_by(2, _ => rng.between(1, 100))
  points = some_points(edit rng, rng.between(2, 128), stake: prizes.sum())
  expect_sample_settled(edit rng, quiz(points, prizes, ties), budget: 9)
}
