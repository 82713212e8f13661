// Holds five kinds of competition to the README: on the default budget, each whole table is settled
// in under ten seconds.

import contention { League, Ties }
import random
import ../test_helpers/answers { open_extremes, open_figures }
import ../test_helpers/cost { is_cheap }
import ../test_helpers/leagues {
  at_tables, golf, golf_points, quiz, round_robin, table_points, with_bonus,
}

type Kind = two_questions | wins_and_losses | fours | threes | last_race | bonus_point

fn league_for(kind: Kind, points: [Int], ties: Ties) -> League {
  match kind {
    :two_questions => quiz(points, [50, 100], ties)
    :wins_and_losses => round_robin(points, rounds: 9, ties, win: 1, loss: -1)
    :fours => at_tables(points, seats: 4, total: 20, ties)
    :threes => at_tables(points, seats: 3, total: 20, ties)
    :last_race => golf(points, ties)
    :bonus_point => with_bonus(round_robin(points, rounds: 6, ties, win: 3, draw: 1), :shared(1))
  }
}

fn settle(kind: Kind, points: [Int], ties: Ties, top: Int) {
  league = league_for(kind, points, ties)
  if league.safe_total(top) is :still_open(_) { panic("the safe total is open") }
  if kind is :bonus_point { return }

  if league.needs(top).sum(open_figures) > 0 { panic("figures are open") }
  if kind is :wins_and_losses { return }

  if league.prospects().sum(open_extremes) > 0 { panic("a position is open") }
}

fn main() -> u8 {
  cases: List<(Kind, List<Int>, Int)> = [
    (:two_questions, List.filled_by(200, at => at), 3),
    (:two_questions, List.filled_by(200, at => 3 * at / 10), 1),
    (:wins_and_losses, List.filled(64, 0), 1),
    (:wins_and_losses, List.filled(12, 0), 1),
    (:fours, table_points(200), 66),
    (:threes, table_points(150), 50),
    (:last_race, golf_points(156), 125),
    (:last_race, golf_points(250), 200),
  ]

  var passes = List<Bool>(), rng = random.new(1)
  for (kind, points, top) in cases {
    spread = 3 + points[0] + points[points.size - 1]
    others = List.filled_by(points.size, _ => rng.below(spread))
    for ties in Ties.all {
      case = "{kind} for {points.size}, with ties {ties}"
      passes.push(is_cheap(case, 1 << 30, () => settle(kind, points, ties, top)))
      passes.push(
        is_cheap("{case} and other points", 1 << 30, () => settle(kind, others, ties, top))
      )
    }
  }

  clubs = List.filled_by(20, at => at % 5)
  passes.push(is_cheap("a bonus point", 1 << 30, () => settle(:bonus_point, clubs, :undecided, 17)))
  if passes.has(false) { 1 } else { 0 }
}
