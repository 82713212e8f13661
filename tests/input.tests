import contention { Contest, League, Outcome, Scoring, Standing, game, max_points }
import ../test_helpers/leagues { reply }

const pair = [Standing { name: "Ann", points: 3 }, Standing { name: "Bo", points: -1 }]

fn reply_to(entrants: List<Text>, scoring: Scoring) -> Text {
  reply(pair, [game("Ann", "Bo", win: 1), Contest { name: "final", entrants, scoring }])
}

fn only(points: List<Int>) -> Scoring { :one_of([Outcome { label: "upset", points }]) }

test "a game can only be drawn if a draw has points" {
  :one_of(decisive) = game("Ann", "Bo", win: 2, loss: 1).scoring else panic("a game lists outcomes")
  expect decisive.map(outcome => outcome.points) == [[2, 1], [1, 2]]
  expect decisive.map(outcome => outcome.label) == ["Ann beats Bo", "Bo beats Ann"]

  :one_of(drawable) = game("Ann", "Bo", win: 3, draw: 1).scoring else panic("a game lists outcomes")
  expect drawable.map(outcome => outcome.points) == [[3, 0], [0, 3], [1, 1]]
}

test "a contestant is only listed once" {
  expect reply([pair[0], pair[1], pair[0]], []) == "Ann is in the standings twice"
}

test "a contest's entrants are different contestants" {
  expect reply_to([], :shared(1)) == "contest 2 (final): it has no entrants"
  expect reply_to(["Ann", "Cy"], :shared(1)) == "contest 2 (final): Cy isn't in the standings"
  expect reply_to(["Bo", "Bo"], :shared(1)) == "contest 2 (final): Bo is entered twice"
  expect reply_to(["Bo"], :shared(1)) == "accepted"
}

test "a contest has an outcome, and each outcome covers its entrants" {
  expect reply_to(["Ann"], :one_of([])) == "contest 2 (final): it has no outcomes"
  expect reply_to(["Ann", "Bo"], only(List.filled(each(1, 3), 0)))
    == "contest 2 (final): the outcome \"upset\" needs one number for each entrant"
}

test "points are accepted up to the limit, on either side of zero" {
  sign = each(1, -1)
  (most, over) = (sign * max_points, sign * (max_points + 1))
  expect reply([Standing { name: "Ann", points: most }], []) == "accepted"
  expect reply([Standing { name: "Ann", points: over }], [])
    == "Ann has points that are more than 1,000,000,000 from zero"

  for scoring in [only([most]), :shared(most), :ranked([most])] {
    expect reply_to(["Ann"], scoring) == "accepted"
  }

  for scoring in [only([over]), :shared(over), :ranked([over]), :shared(Int.min_value())] {
    expect reply_to(["Ann"], scoring)
      == "contest 2 (final): it awards points that are more than 1,000,000,000 from zero"
  }
}

test "names have to match exactly" {
  near = each("ann", "Ann ", "An")
  expect reply_to([near], :shared(1)) == "contest 2 (final): {near} isn't in the standings"
  expect reply(pair + [Standing { name: near, points: 0 }], []) == "accepted"
  expect League(pair, [], :undecided).prospect(near) is none
}

const a_and_b = [Standing { name: "A", points: 0 }, Standing { name: "B", points: 0 }]

test "a prize that's never awarded still has to be in range" {
  final = Contest { name: "Final", entrants: ["A", "B"], scoring: :ranked([10, 6, 1_000_000_001]) }
  expect reply(a_and_b, [final])
    == "contest 1 (Final): it awards points that are more than 1,000,000,000 from zero"
}

test "of several faults, the first is given" {
  remaining = [
    Contest { name: "Heat", entrants: ["A", "B"], scoring: :shared(1) },
    Contest { name: "Semi", entrants: ["A", "Z"], scoring: :shared(1_000_000_001) },
    Contest { name: "Final", entrants: [], scoring: :shared(1) },
  ]

  expect reply(a_and_b, remaining) == "contest 2 (Semi): Z isn't in the standings"
}
