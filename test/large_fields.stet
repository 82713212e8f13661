// A large field mustn't cost the square of its size. Each limit is over ten times what its case
// takes, and far below what work on every pair of contestants would.

import contention { League, Standing, game }
import tasks

const field = 300_000

// Prints why the work was stopped, if it was.
fn is_cheap(case: Str, work: concurrent fn()) -> Bool {
  tasks.isolated(limits: tasks.Limits { cpu: :total(10s) }, work) catch report {
    Console.print("{case}: {report}")
    return false
  }

  true
}

fn ladder(size: Size) -> League {
  standings = List.filled_by(size, number => Standing { name: "{number}", points: number % 1000 })
  League(standings, [game("0", "1", win: 3, draw: 1)], :undecided) catch _ { panic("refused") }
}

fn main() -> u8 {
  has_passed = is_cheap("a final table", () => {
    prospect = ladder(field).prospect("0") else panic("0 is there")
    if prospect.best.example.final_table().size != field { panic("everyone has a row") }
  })

  if has_passed { 0 } else { 1 }
}
