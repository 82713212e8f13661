// One total for the whole table, in cases that are small enough to work out by hand.
import contention { Contest, League, Outcome, Ties }
import ../test_helpers/leagues { football, four_clubs, league_of, two_rounds }

fn in_last_round(top: Int, ties: Ties) -> Text { "{four_clubs(ties).safe_total(top)}" }

test in_last_round {
  1, :undecided    => "a total of 22 is enough"
  2, :undecided    => "a total of 22 is enough"
  2, :share_better => "a total of 20 is enough"
  3, :undecided    => "no safe total"
}

test "two rounds left" {
  expect two_rounds().safe_total(top: 1) == :settled(36)
  expect two_rounds().safe_total(top: 2) == :settled(33)
}

fn two_games(a: Int, b: Int, c: Int, d: Int, ties: Ties = :undecided) -> League {
  points = [("A", a), ("B", b), ("C", c), ("D", d)]
  league_of(points, [football("A", "D"), football("B", "C")], ties)
}

test "the points of someone who has clinched don't count" {
  expect two_games(50, 20, 19, 5).safe_total(top: 2) == :settled(22)
}

fn with_races(points: [(Str, Int)], count: Size, prizes: [Int]) -> League {
  entrants: List<Text> = points.map(entry => entry.0)
  league_of(points, List.filled(count, Contest {
    name: "race",
    entrants,
    scoring: :ranked(prizes),
  }))
}

test "a last race" {
  points = [("A", 408), ("B", 396), ("C", 392), ("D", 300), ("E", 200), ("F", 100)]
  league = with_races(points, 1, [25, 18, 15, 12, 10, 8])
  expect league.safe_total(top: 1) == :settled(423)
  expect league.safe_total(top: 2) == :settled(421)
}

test "a safe total can be negative, or zero" {
  league = with_races([("A", -10), ("B", -12), ("C", -13), ("D", -20)], 2, [-1, -2, -3, -4])
  expect "{league.safe_total(top: 1)}" == "a total of -13 is enough"
  expect league.safe_total(top: 2) == :settled(-15)
  expect two_games(50, -2, -3, -17).safe_total(top: 2) == :settled(0)
}

fn level_leaders(ties: Ties) -> League {
  points = [("A", 20), ("B", 20), ("C", 5), ("D", 5)]
  league_of(points, [football("A", "C"), football("B", "D")], ties)
}

test "there's no safe total if nobody has an Enough" {
  expect level_leaders(:undecided).safe_total(top: 1) == :no_total
}

// A is sure with 23, but B can get that too and lose the tie.
test "a total isn't enough if someone with no Enough can miss out on it" {
  expect level_leaders(:first_listed).safe_total(top: 1) == :settled(24)
}

// A is sure with 2, but B can lose with 7.
test "a safe total is above the most points with which anyone can miss out" {
  outcomes = [[0, 1], [2, 0], [9, 7]].map(points => Outcome { label: "{points}", points })
  bout = Contest { name: "bout", entrants: ["A", "B"], scoring: :one_of(outcomes) }
  expect league_of([("A", 0), ("B", 0)], [bout]).safe_total(top: 1) == :settled(8)
}

test "a vote of a billion is settled in the steps of a bisection" {
  vote = Contest { name: "vote", entrants: ["A", "B", "C"], scoring: :shared(1_000_000_000) }
  league = league_of([("A", 0), ("B", 0), ("C", 0)], [vote])
  expect league.safe_total(top: 1, budget: each(32, 10_000)) == :settled(500_000_001)
}

test "a top of nobody or of everybody has no safe total, whatever the budget" {
  top = each(Int.min_value(), -1, 0, 4, 5, Int.max_value())
  expect four_clubs().safe_total(top, budget: each(0, 10_000)) == :no_total
  expect league_of([], []).safe_total(top) == :no_total
}

fn on_a_budget(budget: Size) -> Text { "{four_clubs().safe_total(top: 1, budget)}" }

test on_a_budget {
  0 => "still open"
  1 => "a total of 23 is enough (still open)"
  2 => "a total of 22 is enough"
}

// A is known to be sure with 23, and nothing less will do, since B can miss out with 22.
test "an open Enough that can't change the total leaves it settled" {
  league = two_games(20, 19, 15, 5)
  expect league.needs(top: 1, budget: 1)[0].enough == :still_open(3)
  expect league.safe_total(top: 1, budget: 1) == :settled(23)
}
