// Times whole tables of what everyone needs on the default budget, and counts the figures that are
// left open. Its arguments are the sports to try, and with none it tries them all.

import ./seasons { Sport, open_figures, season }

const seasons_each = 20

fn main() {
  chosen = Env.args()
  for sport in Sport.all {
    if not (chosen.is_empty() or chosen.any(name => name == sport.name)) { continue }

    for rounds_left in [1, 3, 6, 10].filter(rounds => rounds <= sport.rounds) {
      for top in [1, 4, sport.contestants - 3] {
        var open = 0, total = 0s, slowest = 0s
        for seed in 0..seasons_each {
          league = season(sport, rounds_left, seed)
          start = Clock.monotonic()
          open += league.needs(top).sum(open_figures)
          time = Clock.monotonic() - start
          total += time
          slowest = max(slowest, time)
        }

        times = "{(total / seasons_each).ms()} ms, at worst {slowest.ms()} ms"
        figures = 3 * sport.contestants * seasons_each
        Console.print(
          "{sport.name}, {rounds_left} left, top {top}: {times}, {open} of {figures} open"
        )
        _ = Stdout.flush()
      }
    }
  }
}
