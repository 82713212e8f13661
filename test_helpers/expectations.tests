// Expects a budget to settle a question. An answer that's settled is proved to be right, so these
// need no model.
import contention { League }
import random { Rng }
import ./answers { need_of, open_extremes, open_figures, prospect_of }
import ./leagues { names_in }

pub fn expect_positions_settled(league: League, name: Str, budget: Size) {
  expect open_extremes(prospect_of(league, name, budget)) == 0
}

// Asks about a few contestants' positions, and what they need for the tops at both ends of their
// range and one within it.
pub fn expect_sample_settled(edit rng: Rng, league: League, budget: Size) {
  for name in rng.sample(names_in(league), 3) {
    prospect = prospect_of(league, name, budget)
    expect open_extremes(prospect) == 0

    (best, worst) = (prospect.best.reached, prospect.worst.reached)
    for top in [best, rng.between(best, worst), worst - 1] {
      expect open_figures(need_of(league, name, top, budget)) == 0
    }
  }
}

// Two steps ask about the smallest and the largest haul, and each later one halves the rest.
pub fn expect_first_place_bisected(league: League, name: Str, range: Int) {
  var budget = 2
  while 1 << (budget - 2) < range { budget += 1 }
  expect open_figures(need_of(league, name, top: 1, budget)) == 0
}
