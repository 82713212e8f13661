// Times whole tables of what everyone needs, and their safe totals, on the default budget, and
// counts the figures that are left open. Its arguments are the sports to try, and with none it
// tries them all.

import contention { League }
import ../test_helpers/answers { open_figures }
import ./seasons { Sport, close_season, season }

const seasons_each = 20

fn measure(case: Str, leagues: [League], contestants: Int) {
  for top in [1, 4, contestants - 3] {
    var open = 0, total = 0s, slowest = 0s
    for league in leagues {
      start = Clock.monotonic()
      open += league.needs(top).sum(open_figures)
      time = Clock.monotonic() - start
      total += time
      slowest = max(slowest, time)
    }

    times = "{(total / leagues.size).ms()} ms, at worst {slowest.ms()} ms"
    Console.print("{case}, top {top}: {times}, {open} of {3 * contestants * leagues.size} open")

    start = Clock.monotonic()
    open_totals = leagues.count(league => league.safe_total(top) is :still_open(_))
    average = (Clock.monotonic() - start) / leagues.size
    Console.print("  safe total: {average.ms()} ms, {open_totals} of {leagues.size} open")
  }
}

fn main() {
  chosen = Env.args()
  for sport in Sport.all {
    if not (chosen.is_empty() or chosen.any(name => name == sport.name)) { continue }

    for rounds_left in [1, 3, 6, 10].filter(rounds => rounds <= sport.rounds) {
      leagues = List.filled_by(seasons_each, seed => season(sport, rounds_left, seed))
      measure("{sport.name}, {rounds_left} left", leagues, sport.contestants)
      if sport is :football {
        close = List.filled_by(seasons_each, seed => close_season(rounds_left, seed))
        measure("close football, {rounds_left} left", close, sport.contestants)
      }
    }
  }
}
