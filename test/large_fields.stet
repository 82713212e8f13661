// A large field mustn't cost the square of its size. Each limit is over ten times what its case
// takes, and far below what work on every pair of contestants would.

import contention { Contest, League, Standing, Ties, game, verdicts }
import tasks

const field = 300_000

// Prints why the work was stopped, if it was.
fn is_cheap(case: Str, memory: Int, work: concurrent fn()) -> Bool {
  tasks.isolated(limits: tasks.Limits { cpu: :total(10s), memory }, work) catch report {
    Console.print("{case}: {report}")
    return false
  }

  true
}

// Everyone has one of so many scores, and a contest of their own that awards nothing.
fn finished(scores: Size, ties: Ties) -> League {
  standings =
    List.filled_by(field, number => Standing { name: "{number}", points: number % scores })
  remaining = standings.map(standing => {
    Contest { name: "bye", entrants: [standing.name], scoring: :shared(0) }
  })

  League(standings, remaining, ties) catch _ { panic("refused") }
}

// Makes every call that reads a prospect.
fn read_answers(league: League) {
  prospect = league.prospect("7") else panic("7 is there")
  if verdicts([prospect], top: field).clinched != ["7"] { panic("everyone is in the field") }
  for extreme in [prospect.best, prospect.worst] {
    if extreme.example.outcomes().size != field { panic("each contest has an outcome") }
    row = extreme.example.final_table().first_where(line => line.name == "7")
    if row?.position != extreme.position() { panic("the table has the example's position") }
  }
}

fn whole_ladder() {
  standings = List.filled_by(3000, number => Standing { name: "{number}", points: number % 1000 })
  remaining = [game("0", "1", win: 3, draw: 1)]
  league = League(standings, remaining, :undecided) catch _ { panic("refused") }
  if league.prospects().size != 3000 { panic("everyone has a prospect") }
}

fn main() -> u8 {
  var has_passed = true
  for ties in Ties.all {
    for scores in [1, 1000, field] {
      case = "answers, with {scores} scores and ties {ties}"
      if not is_cheap(case, 1 << 30, () => read_answers(finished(scores, ties))) {
        has_passed = false
      }
    }
  }

  if not is_cheap("a ladder with one game left", 20 << 20, () => whole_ladder()) {
    has_passed = false
  }

  if has_passed { 0 } else { 1 }
}
