// A safe total keeps nobody's examples, so its memory mustn't grow with the square of the field as
// a table of needs does.

import ../test_helpers/cost { is_cheap }
import ../test_helpers/leagues { buzzer_quiz, cycling_points }

fn ask_what_wins_quiz() {
  league = buzzer_quiz(cycling_points(500, scores: 100), total: 1000)

  // Two leaders on 99 can split the 3,000 points.
  total = league.safe_total(top: 1)
  if total != :settled(1600) { panic("{total}") }
}

fn main() -> u8 {
  if is_cheap("a quiz's safe total", 4 << 20, () => ask_what_wins_quiz()) { 0 } else { 1 }
}
