// Games in which a loss scores something other than 0.
import contention { League, Ties }
import random
import ../test_helpers/expectations { expect_first_place_bisected }
import ../test_helpers/leagues { round_robin }
import ../test_helpers/random_leagues { some_points }

// Each different need in the table.
fn to_win_outright(field: Size, win: Int, loss: Int) -> Text {
  league = round_robin(List.filled(field, 0), rounds: 9, :share_worse, win, loss: loss)
  Set.of(league.needs(top: 1).map(need => "{need}")).keys().join("; ")
}

test to_win_outright {
  12, 1, 0  => "needs help, possible with 6"
  12, 1, -1 => "needs help, possible with 3"
  12, 3, 1  => "needs help, possible with 21"
  64, 1, -1 => "needs help, possible with 3"
}

// A draw is halfway, if there is one. So each game shares out one or two steps freely.
test "first place takes only a bisection, whatever a win and a loss score" (seed: u32, ties: Ties) {
  var rng = random.new(seed)
  (rounds, step, loss) = (rng.between(1, 10), rng.between(1, 5), rng.between(-9, 9))
  draw: Int? = if rng.chance(0.5) { loss + step } else { none }
  win = (draw else loss) + step
  points = some_points(edit rng, 2 * rng.between(1, 10), stake: 2 * step)
  league = round_robin(points, rounds, ties, win, draw, loss)
  for name in ["0", "1"] { expect_first_place_bisected(league, name, range: 2 * rounds) }
}

fn positions(league: League, budget: Size) -> List<Text> {
  league.prospects(budget).map(prospect => "{prospect.best}, {prospect.worst}")
}

// Everyone plays as many games, so this can't change the order of any final table.
test "adding the same points to every result leaves no more open" (seed: u32, ties: Ties) {
  var rng = random.new(seed)
  (rounds, win, extra) = (rng.between(1, 6), rng.between(2, 6), rng.between(-9, 9))
  draw: Int? = if rng.chance(0.7) { rng.below(win) } else { none }
  points = some_points(edit rng, 2 * rng.between(2, 10), stake: rounds * win)
  plain = round_robin(points, rounds, ties, win, draw)
  shifted = round_robin(points, rounds, ties, win + extra, draw.map(level => level + extra), extra)
  budget = rng.between(1, 5)
  expect positions(shifted, budget) == positions(plain, budget)
}
