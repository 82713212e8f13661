// Compares what a contestant needs with a model that plays out every ending of a small league.
import contention { Figure, League, Need, Scenario, Ties }
import ../test_helpers/leagues { names_in }
import ../test_helpers/model { Truth, all_final_totals, replay, true_need }
import ../test_helpers/random_leagues { Mix, large_points_league, random_league }

fn Truth.text(self) -> Text {
  least = @least else return "out"
  if @risk is none { return "clinched" }
  enough = @enough else return "needs help, possible with {least}"
  "sure with {enough}, possible with {least}"
}

fn compare_enough(need: Need, truth: Truth) {
  match need.enough {
    :no_haul => expect truth.enough is none and need.in_own_hands() == :no
    :settled(haul) => expect truth.enough == haul and need.in_own_hands() == :yes
    :still_open(some(haul)) => {
      expect truth.hauls.has(haul) and truth.enough is some(smallest) and smallest <= haul
      expect need.in_own_hands() == :yes
    }
    :still_open(none) => expect need.in_own_hands() == :still_open
  }
}

fn expect_real(league: League, who: Int, top: Int, scenario: Scenario, is_in: Bool) {
  row = replay(league, who, scenario.example)
  expect row.points == league.standings[who].points + scenario.haul
  expect (row.position <= top) == is_in
}

fn compare_figure(league: League, who: Int, top: Int, figure: Figure, truth: Int?, is_in: Bool) {
  match figure {
    :no_haul => expect truth is none
    :settled(scenario) => {
      expect truth == scenario.haul
      expect_real(league, who, top, scenario, is_in)
    }
    :still_open(best, bound) => {
      if truth is some(haul) {
        expect if is_in { bound <= haul } else { haul <= bound }
      }

      if best is some(scenario) {
        expect scenario.haul != bound
        expect_real(league, who, top, scenario, is_in)
      }
    }
  }
}

fn compare(league: League, budget: Size, must_settle: Bool) {
  tables = all_final_totals(league)
  for top in 0..=league.standings.size {
    needs = league.needs(top, budget)
    expect needs.map(need => need.name) == names_in(league)
    for who, need in needs {
      truth = true_need(league, tables, who, top)
      compare_figure(league, who, top, need.least, truth.least, is_in: true)
      compare_figure(league, who, top, need.risk, truth.risk, is_in: false)
      compare_enough(need, truth)
      expect "{need}" == truth.text() or "{need}".ends_with(" (still open)")
      if must_settle or top == 0 or top == needs.size {
        expect need.least is not :still_open(_, _) and need.risk is not :still_open(_, _)
        expect need.enough is not :still_open(_) and "{need}" == truth.text()
      }
    }
  }
}

test "with enough budget, every figure is the model's" (seed: u32, ties: Ties) {
  compare(random_league(seed, ties), 1_000_000, must_settle: true)
}

test "with too little budget, no figure is false" (seed: u32, ties: Ties, budget: u8) {
  compare(random_league(seed, ties), budget % 8, must_settle: false)
}

test "a fixed batch of leagues has the model's figures" {
  set_time_limit(120s)
  for seed in 0..300 {
    compare(random_league(u32(seed), Ties.all[seed % 4]), 10_000, must_settle: true)
  }
}

test "on large points, every figure is the model's" (seed: u32, ties: Ties, is_listed: Bool) {
  league = large_points_league(seed, ties, if is_listed { :listed } else { :ranked })
  compare(league, 10_000, must_settle: true)
}

// A large shared total has too many results to play out, so these are compared with the verdicts.
fn expect_needs_match_verdicts(league: League) {
  prospects = league.prospects()
  for top in 1..league.standings.size {
    for who, need in league.needs(top) {
      verdict = prospects[who].verdict(top)
      expect need.enough is not :still_open(_)
      if need.least is :settled(least) {
        expect_real(league, who, top, least, is_in: true)
      } else {
        expect need.least is :no_haul and verdict is :eliminated
      }

      if need.risk is :settled(risk) {
        expect_real(league, who, top, risk, is_in: false)
      } else {
        expect need.risk is :no_haul and verdict is :clinched
      }
    }
  }
}

test "a fixed batch of leagues with large points is settled on the default budget" {
  set_time_limit(120s)
  mix = each(Mix.all)
  for seed in 0..1000 {
    expect_needs_match_verdicts(large_points_league(u32(seed), Ties.all[seed % 4], mix))
  }
}
