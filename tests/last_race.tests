// With one ranked contest left, a greedy choice gives the true answer for a field of any size.
import contention { Contest, Ties }
import random
import ../test_helpers/answers { figures, need_of }
import ../test_helpers/expectations { expect_positions_settled, expect_sample_settled }
import ../test_helpers/leagues { golf, golf_points, numbered_league, numbered_names }
import ../test_helpers/random_leagues { some_points }

// How many rivals can be given a prize that suits them, if each takes the first one left that does.
fn suited(points: [Int], who: Int, prizes: [Int], suits: fn(Int) -> Bool) -> Int {
  var left = copy prizes
  for rival, start in points {
    if rival != who and left.find_where(prize => suits(start + prize)) is some(at) {
      _ = left.remove(at)
    }
  }

  prizes.size - left.size
}

test "a last race with steep prizes is settled for a field of 30" {
  set_time_limit(120s)
  var rng = random.new(each(0..3))
  points = List.filled_by(30, _ => rng.below(2000))
  prizes = List.filled_by(30, place => 2000 / (place + 1))
  race = Contest { name: "final", entrants: numbered_names(30), scoring: :ranked(prizes) }
  for who, prospect in numbered_league(points, [race]).prospects() {
    (most, least) = (points[who] + prizes[0], points[who] + prizes[29])
    behind = suited(points, who, prizes[1..], total => total <= most)
    ahead = suited(points, who, prizes[..29].reversed(), total => total >= least)
    expect prospect.best.position() == 30 - behind
    expect prospect.worst.position() == 1 + ahead
  }
}

test "a golf season's last tournament is settled in a few steps" {
  var rng = random.new(1)
  league = golf(List.filled_by(156, _ => rng.below(1000)))
  for name in numbered_names(3) { expect_positions_settled(league, name, budget: 10) }
}

// One step asks about first or last place, and six more can bisect a field of 64. A position that's
// settled is proved to be right, so this needs no model.
test "any last race takes no more steps than a bisection" (seed: u32, ties: Ties) {
  var rng = random.new(seed)
  names = numbered_names(rng.between(1, 64))
  spread = [3, 30, 1000, 1_000_000][rng.below(4)]
  points = names.map(_ => rng.below(spread))
  entrants = rng.sample(names, names.size - rng.below(names.size) / 4)
  prizes = List.filled_by(rng.below(70), place => rng.between(-spread / 4, spread) / (place + 1))
  race = Contest { name: "final", entrants, scoring: :ranked(prizes) }
  league = numbered_league(points, [race], ties)
  for name in rng.sample(names, 4) { expect_positions_settled(league, name, budget: 7) }
}

test "what a golfer needs from the last tournament" {
  need = need_of(golf(golf_points(156)), "109", top: 125)
  expect figures(need) == "0, 7, 8" and "{need}" == "sure with 8, possible with 0"
  expect figures(need_of(golf(golf_points(156)), "138", top: 125)) == "100, 166, 250"
}

test "the safe total with one tournament left" {
  set_time_limit(120s)
  expect golf(golf_points(156)).safe_total(top: 125) == :settled(536)
  expect golf(golf_points(250)).safe_total(top: 200) == :settled(650)
}

// Two steps ask about the ends, and eleven more can bisect the prizes.
test "what's needed from any last race takes no more steps than a bisection" (
  seed: u32,
  ties: Ties,
) {
  var rng = random.new(seed)
  stake = [3, 30, 1000][rng.below(3)]
  points = some_points(edit rng, rng.between(1, 64), stake)
  names = numbered_names(points.size)
  entrants = rng.sample(names, names.size - rng.below(names.size) / 4)
  prizes = List.filled_by(rng.below(70), place => rng.between(-stake / 4, stake) / (place + 1))
  race = Contest { name: "final", entrants, scoring: :ranked(prizes) }
  expect_sample_settled(edit rng, numbered_league(points, [race], ties), budget: 13)
}
