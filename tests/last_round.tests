// When nobody has more than one contest left, the contests don't affect each other.
import contention { League, Standing, game }
import random

fn expect_settled(league: League, name: Str, budget: Size) {
  prospect = league.prospect(name, budget) else panic("{name} is in the standings")
  expect prospect.best.position() is not none and prospect.worst.position() is not none
}

test "a chess open's last round is settled in a few steps" {
  var rng = random.new(1)
  standings = List.filled_by(500, number => Standing { name: "{number}", points: rng.below(17) })
  boards = List.filled_by(250, at => game("{2 * at}", "{2 * at + 1}", win: 2, draw: 1))
  league = League(standings, boards, :undecided)
  for number in 0..5 { expect_settled(league, "{number}", budget: 12) }
}
