// When nobody has more than one contest left, the contests don't affect each other.
import contention { Contest, League, Ties, game }
import random { Rng }
import ../test_helpers/expectations { expect_positions_settled, expect_sample_settled }
import ../test_helpers/leagues { football, numbered_league, numbered_names }
import ../test_helpers/random_leagues { some_points }

test "a chess open's last round is settled in a few steps" {
  var rng = random.new(1)
  points = List.filled_by(500, _ => rng.below(17))
  boards = List.filled_by(250, at => game("{2 * at}", "{2 * at + 1}", win: 2, draw: 1))
  league = numbered_league(points, boards)
  for number in 0..5 { expect_positions_settled(league, "{number}", budget: 12) }
}

type Sport = chess | football | plus_or_minus | split | heats

fn contest_in(sport: Sport, entrants: [Text]) -> Contest {
  match sport {
    :chess => game(entrants[0], entrants[1], win: 2, draw: 1)
    :football => football(entrants[0], entrants[1])
    :plus_or_minus => game(entrants[0], entrants[1], win: 1, loss: -1)
    :split => Contest { name: "split", entrants, scoring: :shared(5) }
    :heats => Contest { name: "heat", entrants, scoring: :ranked([6, 4, 1]) }
  }
}

fn last_round(edit rng: Rng, points: [Int], sport: Sport, ties: Ties) -> League {
  names = numbered_names(points.size)
  size = if sport is :heats { rng.between(2, 6) } else { 2 }
  round = List.filled_by(names.size / size, at => contest_in(sport, names[at * size..][..size]))
  numbered_league(points, round, ties)
}

// One step asks about first or last place, and seven more can bisect a field of 128.
test "any last round takes no more steps than a bisection" (seed: u32, ties: Ties, sport: Sport) {
  var rng = random.new(seed)
  names = numbered_names(rng.between(2, 128))
  spread = rng.between(1, 20)
  points = names.map(_ => rng.below(spread))
  league = last_round(edit rng, points, sport, ties)
  for name in rng.sample(names, 4) { expect_positions_settled(league, name, budget: 8) }
}

test "what's needed from any last round is settled as soon" (seed: u32, ties: Ties, sport: Sport) {
  var rng = random.new(seed)
  points = some_points(edit rng, rng.between(2, 128), stake: 5)
  league = last_round(edit rng, points, sport, ties)
  expect_sample_settled(edit rng, league, budget: 8)
}
