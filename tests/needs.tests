// What a contestant needs, in cases that are small enough to work out by hand.
import contention { Contest, Need, Outcome, Ties }
import ../test_helpers/answers { figures, need_of }
import ../test_helpers/leagues { four_clubs, league_of, two_rounds }

fn in_last_round(name: Str, top: Int, ties: Ties) -> Text {
  need = need_of(four_clubs(ties), name, top)
  "{figures(need)}: {need}; {need.in_own_hands()}"
}

test in_last_round {
  "Harbour", 1, :undecided   => "1, 0, 1: sure with 1, possible with 1; yes"
  "Rovers", 1, :undecided    => "3, 1, 3: sure with 3, possible with 3; yes"
  "United", 1, :undecided    => "none, 3, none: out; no"
  "United", 3, :undecided    => "0, none, 0: clinched; yes"
  "United", 2, :share_better => "3, 1, 3: sure with 3, possible with 3; yes"
  "United", 2, :share_worse  => "3, 3, none: needs help, possible with 3; no"
  "United", 2, :first_listed => "3, 3, none: needs help, possible with 3; no"
  "United", 2, :undecided    => "3, 3, none: needs help, possible with 3; no"
}

test "two rivals who play each other can't both get all their points" {
  need = need_of(two_rounds(), "A", top: 2)
  expect figures(need) == "0, 2, 3"
  :settled(risk) = need.risk else panic("it's settled")
  expect risk.example.outcomes().map(outcome => outcome.label).sorted()
    == ["A draws with D", "A draws with D", "B beats C", "C beats B"]
  third = risk.example.final_table()[2]
  expect (third.position, third.name, third.points) == (3, "A", 32)
}

test "Enough is a haul that the games can give" {
  need = need_of(two_rounds(), "A", top: 1)
  expect figures(need) == "1, 4, 6" and "{need}" == "sure with 6, possible with 1"
}

test "a last race" {
  points = [("A", 408), ("B", 396), ("C", 392), ("D", 300), ("E", 200), ("F", 100)]
  entrants: List<Text> = points.map(entry => entry.0)
  race = Contest { name: "race", entrants, scoring: :ranked([25, 18, 15, 12, 10, 8]) }
  answers = league_of(points, [race]).needs(top: 1).map(need => figures(need))
  expect answers[0] == "8, 12, 15" and answers[1] == "25, 25, none"
  expect answers[3] == "none, 25, none"
}

test "hauls can be negative" {
  race = Contest {
    name: "race",
    entrants: ["A", "B", "C", "D"],
    scoring: :ranked([-1, -2, -3, -4]),
  }

  league = league_of([("A", -10), ("B", -12), ("C", -13), ("D", -20)], [race, race])
  expect figures(need_of(league, "A", top: 1)) == "-7, -4, -3"
  expect figures(need_of(league, "B", top: 1)) == "-5, -2, none"
}

test "a larger haul isn't always better" {
  outcomes = [[0, 1], [1, 0], [2, 5], [4, 0]].map(points => Outcome { label: "{points}", points })
  contest = Contest { name: "bout", entrants: ["A", "B"], scoring: :one_of(outcomes) }
  expect figures(need_of(league_of([("A", 0), ("B", 0)], [contest]), "A", top: 1)) == "1, 2, 4"
}

test "a vote of a billion is settled to the last point, in the steps of a bisection" {
  vote = Contest { name: "vote", entrants: ["A", "B", "C"], scoring: :shared(1_000_000_000) }
  for need in league_of([("A", 0), ("B", 0), ("C", 0)], [vote]).needs(1, each(32, 10_000)) {
    expect figures(need) == "333333334, 500000000, 500000001"
  }
}

// Only A has contests left, each for so many points or none, and has to pass B.
fn to_pass(lead: Int, prizes: [Int], budget: Size) -> Need {
  remaining = prizes.map(prize => {
    outcomes = [0, prize].map(points => Outcome { label: "{points}", points: [points] })
    Contest { name: "question", entrants: ["A"], scoring: :one_of(outcomes) }
  })

  need_of(league_of([("A", 0), ("B", lead)], remaining), "A", top: 1, budget)
}

test "hauls that can't be made are skipped, without trying every set of results" {
  expect figures(to_pass(777, List.filled(1000, 2), budget: 20)) == "778, 776, 778"
  expect figures(to_pass(255, List.filled(50, 10) + [1], budget: 20)) == "260, 251, 260"
}

// Each haul is a number whose digits in base 3 are all 0 or 1, and there are half a million.
test "the search settles hauls that are too many to list" {
  need = to_pass(3.pow(18) + 2 * 3.pow(4), List.filled_by(19, at => 3.pow(at)), budget: 10_000)
  (below, above) = (3.pow(18) + 121, 3.pow(18) + 3.pow(5))
  expect figures(need) == "{above}, {below}, {above}"
}

fn with_no_budget(top: Int) -> Text {
  four_clubs().needs(top, budget: 0).map(need => "{need}").join("; ")
}

test with_no_budget {
  Int.min_value() => "out; out; out; out"
  0               => "out; out; out; out"
  4               => "clinched; clinched; clinched; clinched"
  Int.max_value() => "clinched; clinched; clinched; clinched"
}

test "with no budget, each figure is right or open" {
  settled = four_clubs().needs(top: 1)
  for who, need in four_clubs().needs(top: 1, budget: 0) {
    right = figures(settled[who]).split(',').map(figure => Text(figure.trim()))
    for at, figure in figures(need).split(',').list() {
      expect figure.trim() == "open" or figure.trim() == right[at]
    }
  }

  harbour = need_of(four_clubs(), "Harbour", top: 1, budget: 0)
  expect harbour.enough is not (:settled(0) | :still_open(some(0)))
}

fn known_of(name: Str, budget: Size) -> Text { "{need_of(two_rounds(), name, top: 1, budget)}" }

test known_of {
  "A", 0 => "possible with 6, needs at least 0 (still open)"
  "A", 1 => "sure with 6, possible with 6, needs at least 1 (still open)"
  "B", 0 => "needs help, needs at least 0 (still open)"
  "D", 1 => "out"
}

test "an unknown name gets no answer" {
  expect four_clubs().need("Wanderers", top: 1, budget: each(0, 10_000)) is none
  expect league_of([], []).needs(top: 1).is_empty()
}
