// Holds football with six rounds left to the README: on the default budget, no figure is left open,
// and no table takes more than a few seconds.

import contention { League }
import tasks
import ../bench/seasons { close_season, season }
import ../test_helpers/answers { open_figures }

fn check(case: Str, league: League, top: Int) {
  tasks.isolated(limits: tasks.Limits { cpu: :total(3s) }, () => {
    if league.needs(top).sum(open_figures) > 0 { panic("figures are open") }
    if league.safe_total(top) is :still_open(_) { panic("the safe total is open") }
  }) catch report {
    panic("{case}, top {top}: {report}")
  }
}

fn main() {
  for seed in 0..100 {
    for top in [1, 4, 17] {
      check("season {seed}", season(:football, rounds_left: 6, seed), top)
      check("close season {seed}", close_season(rounds_left: 6, seed), top)
    }
  }
}
