// One bonus point allows the same results whether it's ranked or shared.
import contention { Contest, League, Scoring, Ties }
import random
import ../test_helpers/answers { prospect_of }
import ../test_helpers/leagues { round_robin, with_bonus, with_contest }
import ../test_helpers/random_leagues { some_points }

test "a bonus point gives the same safe total, however it's written" {
  league = round_robin(List.filled_by(20, at => at % 5), rounds: 6, :undecided, win: 3, draw: 1)
  total = with_bonus(league, each(Scoring.ranked([1]), :shared(1))).safe_total(top: 17)
  expect "{total}" == "a total of 12 is enough"
}

// Whether the club is ruled out of first and of last place. Unlike the later steps of a search,
// this owes nothing to luck.
fn after_one_step(league: League) -> (Int, Int) {
  prospect = prospect_of(league, "0", budget: 1)
  (prospect.best.bound, prospect.worst.bound)
}

// One club's points go from far behind to far ahead, so that some are close to being ruled out.
test "a step rules out as much, however a bonus or penalty point is written" (
  seed: u32,
  ties: Ties,
) {
  var rng = random.new(seed)
  (rounds, win, point) = (rng.between(1, 4), rng.between(3, 5), [1, -1][rng.below(2)])
  var points = some_points(edit rng, 2 * rng.between(2, 8), stake: win)
  for own in -rounds * win..=rounds * win {
    points[0] = own
    league = round_robin(points, rounds, ties, win, draw: 1)
    expect after_one_step(with_bonus(league, :shared(point)))
      == after_one_step(with_bonus(league, :ranked([point])))
  }
}

test "a few bonus points to share leave a close league's safe total settled" {
  league = round_robin(List.filled_by(20, at => at % 5), rounds: 6, :undecided, win: 3, draw: 1)
  bonus = Scoring.shared(each(-3..=3))
  expect with_bonus(league, bonus).safe_total(top: 17, budget: 100) is :settled(_)
}

test "a bye is as easy, however it's written" {
  league = round_robin(List.filled(12, 0), rounds: 9, :share_worse, win: 1, loss: -1)
  points = each(-2, 2)
  scoring = each(Scoring.ranked([points]), :shared(points))
  bye = Contest { name: "bye", entrants: ["1"], scoring }
  with_bye = with_contest(league, bye)
  expect with_bye.needs(top: 1, budget: 10).all(need => not "{need}".contains("open"))
}
