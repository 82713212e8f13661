// What a budget buys, seen from outside.
import contention { League, Prospect }
import ../test_helpers/answers { prospect_of }
import ../test_helpers/leagues { football, numbered_league }

// Nobody can catch anyone else, so only the budget can leave a position open.
fn spread_out() -> League {
  numbered_league(List.filled_by(9, number => -10 * number), [football("3", "4")])
}

fn bounds(prospect: Prospect) -> (Int, Int) { (prospect.best.bound, prospect.worst.bound) }

// The bounds of whoever is fifth, which are the same whichever way they're asked for.
fn fifth_after(budget: Size) -> (Int, Int) {
  league = spread_out()
  by_name = prospect_of(league, "4", budget)
  expect bounds(league.prospects(budget)[4]) == bounds(by_name)
  bounds(by_name)
}

// The first step rules out first and last place, and each later one halves the gap.
test fifth_after {
  0 => (1, 9)
  1 => (2, 8)
  2 => (4, 6)
  3 => (5, 5)
}
