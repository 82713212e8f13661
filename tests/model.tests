// Compares the package with a model that plays out every ending of a small league.
import contention { Contest, League, Ties }
import ../test_helpers/leagues { league_of }
import ../test_helpers/model { compare_positions, true_positions }
import ../test_helpers/random_leagues { random_league }

fn compare(league: League, budget: Size, must_settle: Bool) {
  compare_positions(true_positions(league), league, budget, must_settle)
}

test "with enough budget, every extreme is the model's" (seed: u32, ties: Ties) {
  compare(random_league(seed, ties), 1_000_000, must_settle: true)
}

test "with too little budget, nothing false is said" (seed: u32, ties: Ties, budget: u8) {
  compare(random_league(seed, ties), budget % 8, must_settle: false)
}

test "a fixed batch of leagues agrees with the model" {
  set_time_limit(120s)
  for seed in 0..1000 {
    compare(random_league(u32(seed), Ties.all[seed % 4]), 1_000_000, must_settle: true)
  }
}

test "a league of nobody, or of one, has nothing to settle" {
  ties = each(Ties.all)
  compare(League([], [], ties), 0, must_settle: true)
  solo = Contest { name: "solo", entrants: ["Ann"], scoring: :shared(3) }
  compare(league_of([("Ann", 0)], [solo], ties), 0, must_settle: true)
}
