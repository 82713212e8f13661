// A safe total keeps nobody's examples, so its memory mustn't grow with the square of the field as
// a table of needs does.

import contention { Contest, League, Standing }
import ./large_fields { is_cheap }

fn ask_what_wins_quiz() {
  standings = List.filled_by(500, number => Standing { name: "{number}", points: number % 100 })
  entrants = standings.map(standing => standing.name)
  round = Contest { name: "round", entrants, scoring: :shared(1000) }
  league = League(standings, [round, round, round], :undecided) catch _ { panic("refused") }

  // Two leaders on 99 can split the 3,000 points.
  total = league.safe_total(top: 1)
  if total != :settled(1600) { panic("{total}") }
}

fn main() -> u8 {
  if is_cheap("a quiz's safe total", 4 << 20, () => ask_what_wins_quiz()) { 0 } else { 1 }
}
