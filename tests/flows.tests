// When every contest shares out a fixed total freely, one step settles who can still win.
import contention { Contest, Ties, game, verdicts }
import random
import ../test_helpers/answers { prospect_of }
import ../test_helpers/leagues { football, league_of, numbered_league, numbered_names }
import ../test_helpers/random_leagues { free_contest }

// The American League East on 30 August 1996. Detroit can still reach 76 wins, one more than New
// York has, but the four teams above it have too many games against each other.
test "Detroit is out, though no one team is out of its reach" {
  teams = [("New York", 75), ("Baltimore", 71), ("Boston", 69), ("Toronto", 63), ("Detroit", 49)]
  var remaining = List<Contest>()
  for (home, away, games) in [
    (0, 1, 3),
    (0, 2, 8),
    (0, 3, 7),
    (0, 4, 3),
    (1, 2, 2),
    (1, 3, 7),
    (1, 4, 4),
  ] {
    remaining.grow_by(games, game(teams[home].0, teams[away].0, win: 1))
  }

  remaining.push(Contest {
    name: "other divisions",
    entrants: ["Detroit", "Others"],
    scoring: :shared(20),
  })

  league = league_of(teams[..] + [("Others", 0)], remaining)
  detroit = prospect_of(league, "Detroit", budget: 1)
  toronto = prospect_of(league, "Toronto", budget: 1)
  expect detroit.verdict(top: 1) == :eliminated
  expect toronto.best.position() == 1
}

test "one step settles who can come first, and who can come last" (seed: u32, ties: Ties) {
  var rng = random.new(seed)
  names = numbered_names(10)
  points = names.map(_ => rng.below(14))
  remaining = List.filled_by(rng.below(50), _ => free_contest(edit rng, names, most_entrants: 4))
  for prospect in numbered_league(points, remaining, ties).prospects(budget: 1) {
    expect prospect.best.reached == 1 or prospect.best.bound > 1
    expect prospect.worst.reached == 10 or prospect.worst.bound < 10
  }
}

test "a vote of a billion is settled to the last point" {
  (lead, out) = each((499_999_999, "Ann"), (500_000_000, ""))
  vote = Contest { name: "vote", entrants: ["Bo", "Cy"], scoring: :shared(500_000_000) }
  league = league_of([("Ann", lead), ("Bo", 0), ("Cy", 0)], [vote, vote], :share_better)
  expect verdicts(league.prospects(budget: 1), top: 1).eliminated.join(" ") == out
}

// Seven rivals each need four points to catch the leader, and their ten games could give them 30.
// But each needs a win and a draw, or more, and that takes ten and a half games.
test "one step shows that a football team can't come last, though there are points enough" {
  pairs = List.filled_by(7, at => (at, (at + 1) % 7)) + [(0, 3), (1, 4), (2, 5)]
  remaining = pairs.map(((home, away)) => football("{home + 1}", "{away + 1}"))
  leader = numbered_league([4, 0, 0, 0, 0, 0, 0, 0], remaining).prospects(budget: 1)[0]
  expect leader.verdict(top: 7) == :clinched
}
