// Ann and Cy finish level, behind Bo and ahead of Di.
fn level_finish(ties: Ties) -> Example {
  standings =
    [("Ann", 4), ("Bo", 5), ("Cy", 6), ("Di", 0)].map(((name, points)) => Standing { name, points })
  quiz = Contest { name: "Quiz", entrants: ["Cy", "Bo"], scoring: :shared(4) }
  league = League(standings, [game("Di", "Ann", win: 3, draw: 1), quiz], ties)
  Example { league: Frozen.of(league), awards: [0, 3, 1, 3], who: 2, is_lucky: true }
}

fn table_under(ties: Ties) -> Text {
  level_finish(ties).final_table().map(row => "{row.position} {row.name} {row.points}").join(", ")
}

test table_under {
  :share_better => "1 Bo 8, 2 Ann 7, 2 Cy 7, 4 Di 0"
  :share_worse  => "1 Bo 8, 3 Ann 7, 3 Cy 7, 4 Di 0"
  :first_listed => "1 Bo 8, 2 Ann 7, 3 Cy 7, 4 Di 0"
  :undecided    => "1 Bo 8, 2 Cy 7, 3 Ann 7, 4 Di 0"
}

test "an example names the outcome of each contest" {
  expect level_finish(:undecided).outcomes() == [
    Outcome { label: "Ann beats Di", points: [0, 3] },
    Outcome { label: "Quiz: Cy 1, Bo 3", points: [1, 3] },
  ]
}
