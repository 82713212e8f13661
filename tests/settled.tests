// Helpers for the kinds of competition in which every question has to be settled. An answer that's
// settled is proved to be right, so these need no model.
import contention { League }
import random { Rng }
import ../test_helpers/leagues { names_in }
import ./needs { figures, need_of }

// The contestants are on a few scores or on many, which are close or far apart for what's at stake.
pub fn some_points(edit rng: Rng, field: Size, stake: Int) -> List<Int> {
  spread = 1 + [stake / 8, stake / 2, stake, 4 * stake][rng.below(4)]
  scores = List.filled_by([2, 4, 4 * field][rng.below(3)], _ => rng.below(spread))
  List.filled_by(field, _ => scores[rng.below(scores.size)])
}

// Asks about a few contestants, and about the tops at both ends of their range and one within it.
pub fn expect_settled(edit rng: Rng, league: League, budget: Size) {
  for name in rng.sample(names_in(league), 3) {
    prospect = league.prospect(name, budget) else panic("{name} is in the standings")
    expect prospect.best.position() is not none and prospect.worst.position() is not none

    (best, worst) = (prospect.best.reached, prospect.worst.reached)
    for top in [best, rng.between(best, worst), worst - 1] {
      expect not figures(need_of(league, name, top, budget)).contains("open")
    }
  }
}
