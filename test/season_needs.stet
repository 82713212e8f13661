// Holds football with six rounds left to the README: on the default budget, no figure is left open,
// and no table takes more than a few seconds.

import contention { League }
import ../bench/seasons { close_season, season }
import ../test_helpers/answers { open_figures }
import ../test_helpers/cost { is_cheap }

fn is_settled_soon(case: Str, league: League, top: Int) -> Bool {
  is_cheap("{case}, top {top}", 1 << 30, time: 3s, work: () => {
    if league.needs(top).sum(open_figures) > 0 { panic("figures are open") }
    if league.safe_total(top) is :still_open(_) { panic("the safe total is open") }
  })
}

fn main() -> u8 {
  var passes = List<Bool>()
  for seed in 0..100 {
    for top in [1, 4, 17] {
      passes.push(is_settled_soon("season {seed}", season(:football, rounds_left: 6, seed), top))
      passes.push(is_settled_soon("close season {seed}", close_season(rounds_left: 6, seed), top))
    }
  }

  if passes.has(false) { 1 } else { 0 }
}
