// Times whole tables on the default budget, and counts the extremes that are left open. Its
// arguments are the sports to try, and with none it tries them all.

import ./seasons { Sport, season }

const seasons_each = 20

fn main() {
  chosen = Env.args()
  for sport in Sport.all {
    if not (chosen.is_empty() or chosen.any(name => name == sport.name)) { continue }

    for rounds_left in [1, 3, 5, 10, 15, 38] {
      if rounds_left > sport.rounds { break }

      start = Clock.monotonic()
      var open = 0, widest = 0
      for seed in 0..seasons_each {
        for prospect in season(sport, rounds_left, seed).prospects() {
          for gap in [
            prospect.best.reached - prospect.best.bound,
            prospect.worst.bound - prospect.worst.reached,
          ] {
            open += Int(gap > 0)
            widest = max(widest, gap)
          }
        }
      }

      each = (Clock.monotonic() - start) / seasons_each
      extremes = 2 * sport.contestants * seasons_each
      Console.print(
        "{sport.name}, {rounds_left} left: {each.ms()} ms, {open} of {extremes} open, by up to {widest}"
      )
    }
  }
}
