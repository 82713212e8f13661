// Holds the benchmark's seasons to the figures in the README: on the default budget, no more
// extremes are left open than are today.

import ../bench/seasons { Sport, season }
import ../test_helpers/answers { open_extremes }

table most_open(sport: Sport, rounds_left: Int) -> Int {
  :football | 10 => 4
  :racing   | 5  => 2
  :song     | 3  => 2
  _         | _  => 0
}

fn main() -> u8 {
  var code: u8 = 0
  for sport in Sport.all {
    for rounds_left in [1, 3, 5, 10, 15, 38].filter(rounds => rounds <= sport.rounds) {
      var open = 0
      for seed in 0..20 {
        open += season(sport, rounds_left, seed).prospects().sum(open_extremes)
      }

      if open > most_open(sport, rounds_left) {
        Console.print("{sport.name}, {rounds_left} left: {open} extremes are open")
        code = 1
      }
    }
  }

  code
}
