// A large field mustn't cost the square of its size. Each limit is several times what its case
// takes, and far below what something for every pair of contestants would.

import contention { Contest, League, Ties, verdicts }
import ../test_helpers/answers { prospect_of }
import ../test_helpers/cost { is_cheap }
import ../test_helpers/large_fields { Draw, Kind, contest_of, drawn, field, large_quiz }
import ../test_helpers/leagues { cycling_points, football, numbered_league, numbered_names }

// Everyone has one of so many scores, and a contest of their own that awards nothing.
fn finished(scores: Size, ties: Ties) -> League {
  byes = numbered_names(field)
    .map(name => Contest { name: "bye", entrants: [name], scoring: :shared(0) })
  numbered_league(cycling_points(field, scores), byes, ties)
}

// Makes every call that reads a prospect.
fn read_answers(league: League) {
  prospect = prospect_of(league, "7")
  if verdicts([prospect], top: field).clinched != ["7"] { panic("everyone is in the field") }
  for extreme in [prospect.best, prospect.worst] {
    if extreme.example.outcomes().size != field { panic("each contest has an outcome") }
    row = extreme.example.final_table().first_where(line => line.name == "7")
    if row?.position != extreme.position() { panic("the table has the example's position") }
  }
}

// An example is a result for each contest, so its size mustn't depend on who has finished playing.
fn whole_ladder(kind: Kind, ties: Ties) {
  league = numbered_league(cycling_points(2000, scores: 1000), [contest_of(kind, ["0", "1"])], ties)
  if league.prospects().size != 2000 { panic("everyone has a prospect") }
}

fn ask_about_one(remaining: fn([Text]) -> Contest) {
  league = numbered_league(cycling_points(field, scores: 10), [remaining(numbered_names(field))])
  if league.prospect("7") is none { panic("7 is there") }
}

fn ask_about_quiz() {
  if large_quiz().prospect("99") is none { panic("99 is there") }
}

// The first steps of the search have to cost no more than a few passes over the league.
fn take_steps(kind: Kind, draw: Draw, name: Str) {
  if drawn(kind, draw).prospect(name, budget: 3) is none { panic("{name} is there") }
}

fn main() -> u8 {
  var passes = List<Bool>()
  for ties in Ties.all {
    for scores in [1, 1000, field] {
      case = "answers, with {scores} scores and ties {ties}"
      passes.push(is_cheap(case, 1 << 30, () => read_answers(finished(scores, ties))))
    }

    for kind in Kind.all {
      case = "a whole ladder, with a {kind} contest and ties {ties}"
      passes.push(is_cheap(case, 10 << 20, () => whole_ladder(kind, ties)))
    }
  }

  for kind in Kind.all {
    for draw in Draw.all {
      for name in ["0", "1", "8", "9"] {
        case = "steps for {name}, with {kind} contests for {draw}"
        passes.push(is_cheap(case, 1 << 30, () => take_steps(kind, draw, name)))
      }
    }
  }

  passes.push(is_cheap("a quiz's last rounds", 1 << 30, () => ask_about_quiz()))
  passes.push(is_cheap("a last game", 1 << 30, () => {
    ask_about_one(names => football(names[field - 3], names[field - 4]))
  }))

  passes.push(is_cheap("a last race", 1 << 30, () => {
    ask_about_one(names => Contest { name: "race", entrants: names, scoring: :ranked([5, 3, 1]) })
  }))

  if passes.has(false) { 1 } else { 0 }
}
