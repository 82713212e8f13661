// Leagues that are unlike an ordinary season, and small enough to work out by hand.
import contention { Contest, Figure, League, Outcome, Ties }
import ../test_helpers/answers { need_of }
import ../test_helpers/leagues { football, league_of }

fn needs_in(league: League, top: Int) -> List<Text> { league.needs(top).map(need => "{need}") }

fn ranges_in(league: League) -> Text {
  league.prospects().map(prospect => "{prospect.best}-{prospect.worst}").join(" ")
}

fn labels_of(figure: Figure) -> List<Text> {
  :settled(scenario) = figure else panic("the figure is settled")
  scenario.example.outcomes().map(outcome => outcome.label)
}

test "more prizes than entrants" {
  final = Contest { name: "Final", entrants: ["A", "B"], scoring: :ranked([10, 6, 3]) }
  league = league_of([("A", 0), ("B", 3)], [final])
  for need in league.needs(top: 1) {
    expect "{need}" == "sure with 10, possible with 10"
    expect need.risk is :settled(risk) and risk.haul == 6
  }

  expect labels_of(need_of(league, "A", top: 1).least) == ["Final: A 10, B 6"]
  expect league.safe_total(top: 1) == :settled(13)
}

test "a shared penalty" {
  penalty = Contest { name: "penalty", entrants: ["A", "B", "C"], scoring: :shared(-5) }
  league = league_of([("A", 10), ("B", 8), ("C", 7)], [penalty])
  expect ranges_in(league) == "1-3 1-3 1-3"
  expect needs_in(league, top: 1)[0] == "sure with -1, possible with -3"
  expect needs_in(league, top: 1)[1] == "needs help, possible with -1"
  expect league.safe_total(top: 1) == :settled(9)
  expect needs_in(league, top: 2)[2] == "sure with 0, possible with -2"
  expect league.safe_total(top: 2) == :settled(7)
}

test "a leader who has finished playing" {
  league = league_of([("A", 10), ("B", 8), ("C", 8)], [football("B", "C")])
  leader = need_of(league, "A", top: 1)
  expect "{leader}" == "needs help, possible with 0"
  expect labels_of(leader.least) == ["B draws with C"]
  expect league.safe_total(top: 1) == :settled(11)
  expect needs_in(league, top: 2)[..2] == ["clinched", "sure with 3, possible with 1"]
}

// A meets B, C meets D, and the winners meet in a final.
test "a knockout as one contest" {
  outcomes = [
    [5, 0, 3, 0],
    [5, 0, 0, 3],
    [0, 5, 3, 0],
    [0, 5, 0, 3],
    [3, 0, 5, 0],
    [0, 3, 5, 0],
    [3, 0, 0, 5],
    [0, 3, 0, 5],
  ].map(points => Outcome { label: "{points}", points })
  cup = Contest { name: "cup", entrants: ["A", "B", "C", "D"], scoring: :one_of(outcomes) }
  league = league_of([("A", 10), ("B", 8), ("C", 7), ("D", 4)], [cup])
  expect ranges_in(league) == "1-3 1-3 1-4 2-4"
  expect needs_in(league, top: 1) == [
    "sure with 3, possible with 3",
    "sure with 5, possible with 3",
    "needs help, possible with 5",
    "out",
  ]
}

fn with_nothing_left(ties: Ties) -> Text {
  league = league_of([("A", 7), ("B", 7), ("C", 3)], [], ties)
  expect "{league.safe_total(top: 1)}" == "no safe total"
  needs_in(league, top: 1).join("; ")
}

test with_nothing_left {
  :undecided    => "needs help, possible with 0; needs help, possible with 0; out"
  :share_better => "clinched; clinched; out"
  :share_worse  => "out; out; out"
  :first_listed => "clinched; out; out"
}
