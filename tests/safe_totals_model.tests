// Compares the safe total with a model that plays out every ending of a small league.
import contention { League, Ties }
import ../test_helpers/model { all_final_totals, places, true_need }
import ../test_helpers/random_leagues { large_points_league, random_league }

// The largest sum of points and Enough, among those who haven't clinched.
fn largest_sum(league: League, tables: [List<Int>], top: Int) -> Int? {
  var sums = List<Int>()
  for who, standing in league.standings {
    truth = true_need(league, tables, who, top)
    if truth.risk is not none and truth.enough is some(haul) { sums.push(standing.points + haul) }
  }

  sums.max()
}

// The final points of everyone who misses out, in every ending.
fn misses(league: League, tables: [List<Int>], top: Int) -> List<Int> {
  var found = List<Int>()
  for totals in tables {
    for who, total in totals {
      if places(league.ties, totals, who).1 > top { found.push(total) }
    }
  }

  found
}

// The largest sum, unless someone can miss out with that much.
fn true_total(league: League, tables: [List<Int>], top: Int) -> Int? {
  sum = try largest_sum(league, tables, top)
  too_few = misses(league, tables, top).filter(total => total >= sum).max() else return sum
  too_few + 1
}

// A total mustn't be below what the table of needs says on the same budget either.
fn expect_covers_needs(league: League, top: Int, budget: Size, total: Int) {
  for who, need in league.needs(top, budget) {
    if need.risk is not :no_haul and need.enough is :settled(haul) | :still_open(some(haul)) {
      expect total >= league.standings[who].points + haul
    }
  }
}

fn compare(league: League, budget: Size, must_settle: Bool) {
  tables = all_final_totals(league)
  for top in 0..=league.standings.size {
    truth = true_total(league, tables, top)
    answer = league.safe_total(top, budget)
    match answer {
      :no_total => expect truth is none
      :settled(total) => expect truth == total
      :still_open(some(total)) => expect truth is some(smallest) and smallest <= total
      :still_open(none) => {}
    }

    if answer is :settled(total) | :still_open(some(total)) {
      expect misses(league, tables, top).all(points => points < total)
      expect_covers_needs(league, top, budget, total)
    }

    if answer is :still_open(_) {
      expect not must_settle and 0 < top < league.standings.size
      expect league.needs(top, budget).any(need => need.enough is :still_open(_))
    }
  }
}

test "with enough budget, the safe total is the model's" (seed: u32, ties: Ties) {
  compare(random_league(seed, ties), 1_000_000, must_settle: true)
}

test "with too little budget, no total is too small" (seed: u32, ties: Ties, budget: u8) {
  compare(random_league(seed, ties), budget % 8, must_settle: false)
}

test "a fixed batch of leagues has the model's totals" {
  set_time_limit(120s)
  for seed in 0..300 {
    league = random_league(u32(seed), Ties.all[seed % 4])
    compare(league, 10_000, must_settle: true)
    compare(league, seed % 5, must_settle: false)
  }
}

test "on large points, the safe total is the model's" (seed: u32, ties: Ties, is_listed: Bool) {
  league = large_points_league(seed, ties, if is_listed { :listed } else { :ranked })
  compare(league, 10_000, must_settle: true)
}
