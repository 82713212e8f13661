// Cases that are small enough to work out by hand.
import contention { Contest, League, Outcome, Ties, Verdicts, verdicts }
import ../test_helpers/leagues { football, league_of }

// Bo can draw level with Ann by beating her. Cy or Di can draw level with Bo, but not with Ann.
fn five_clubs(ties: Ties) -> League {
  points = [("Ann", 12), ("Bo", 9), ("Cy", 6), ("Di", 6), ("Ed", 0)]
  league_of(points, [football("Ann", "Bo"), football("Cy", "Di")], ties)
}

fn ranges(ties: Ties) -> Text {
  five_clubs(ties).prospects().map(prospect => "{prospect.best}-{prospect.worst}").join(" ")
}

test ranges {
  :share_better => "1-1 1-2 2-4 2-4 5-5"
  :share_worse  => "1-2 2-3 3-4 3-4 5-5"
  :first_listed => "1-1 2-2 3-4 3-4 5-5"
  :undecided    => "1-2 1-3 2-4 2-4 5-5"
}

test "who has clinched a place in the top two, and who is out" {
  expect verdicts(five_clubs(:undecided).prospects(), top: 2) == Verdicts {
    clinched: ["Ann"],
    eliminated: ["Ed"],
    in_contention: ["Bo", "Cy", "Di"],
    still_open: [],
  }
}

test "with no budget, nobody is called safe or out" {
  prospects = five_clubs(:undecided).prospects(budget: 0)
  title = verdicts(prospects, top: 1)
  expect title.clinched.is_empty() and title.eliminated.is_empty() and title.still_open.has("Ed")
  expect prospects[4].best.position() is none
}

test "an open position is shown from the top of the table down" {
  prospects = five_clubs(:undecided).prospects(budget: 0)
  expect "{prospects[4].best}" == "1 to 5 (still open)"
  expect "{prospects[2].worst}" == "4 to 5 (still open)"
}

test "names are listed in the order of the prospects" {
  backwards = five_clubs(:undecided).prospects().reversed()
  expect verdicts(backwards, top: 2).in_contention == ["Di", "Cy", "Bo"]
}

test "one contestant can be asked about by name" {
  league = five_clubs(:undecided)
  bo = league.prospect("Bo") else panic("Bo is in the standings")
  expect bo.best.example.outcomes()[0].label == "Bo beats Ann"
  expect bo.best.example.final_table()[0].name == "Bo"
  expect league.prospect("Flo") is none
}

test "of two outcomes with the same points, an example names the first" {
  outcomes = [
    ("Bo on points", [0, 2]),
    ("Ann on points", [2, 0]),
    ("Ann by knockout", [2, 0]),
    ("Bo by knockout", [0, 2]),
  ].map(((label, points)) => Outcome { label, points })
  bout = Contest { name: "bout", entrants: ["Ann", "Bo"], scoring: :one_of(outcomes) }
  ann = league_of([("Ann", 0), ("Bo", 0)], [bout]).prospects()[0]
  expect ann.best.example.outcomes()[0].label == "Ann on points"
  expect ann.worst.example.outcomes()[0].label == "Bo on points"
}

test "an example breaks undecided ties for or against its contestant, and others as listed" {
  cy = league_of([("Di", 7), ("Ann", 7), ("Cy", 7), ("Bo", 7)], []).prospects()[2]
  expect cy.best.example.final_table().map(row => row.name) == ["Cy", "Di", "Ann", "Bo"]
  expect cy.worst.example.final_table().map(row => row.name) == ["Di", "Ann", "Bo", "Cy"]
}
