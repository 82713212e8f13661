// Made-up competitions of realistic sizes, part of the way through.

import contention { Contest, League, Outcome, Standing, Ties, game }
import random { Rng }
import ../test_helpers/leagues { pairings }

pub table Sport | contestants: Size | rounds: Size {
  football      | 20                | 38
  baseball      | 30                | 162
  hockey        | 16                | 60
  chess         | 14                | 26
  racing        | 20                | 24
  song          | 26                | 37
  quiz          | 60                | 12
  gymnastics    | 24                | 6
}

fn round_of(sport: Sport, names: [Text], round: Int) -> List<Contest> {
  match sport {
    :football => pairings(names, round).map(((home, away)) => game(home, away, win: 3, draw: 1))
    :baseball => pairings(names, round / 3).map(((home, away)) => game(home, away, win: 1))
    :hockey => pairings(names, round)
      .map(((home, away)) => Contest { name: "game", entrants: [home, away], scoring: :shared(3) })
    :chess => pairings(names, round).map(((home, away)) => game(home, away, win: 2, draw: 1))
    :racing => [
      Contest {
        name: "race",
        entrants: names,
        scoring: :ranked([25, 18, 15, 12, 10, 8, 6, 4, 2, 1]),
      },
    ]
    :song => [
      Contest { name: "jury", entrants: names, scoring: :ranked([12, 10, 8, 7, 6, 5, 4, 3, 2, 1]) },
    ]
    :quiz => [Contest { name: "buzzer round", entrants: names, scoring: :shared(100) }]
    :gymnastics => {
      marks = List.filled_by(11, mark => Outcome { label: "{mark}", points: [mark] })
      names.map(name => Contest { name: "routine", entrants: [name], scoring: :one_of(marks) })
    }
  }
}

pub fn season(sport: Sport, rounds_left: Int, seed: Int) -> League {
  var rng = random.new(seed), names = List.filled_by(sport.contestants, number => "team {number}")
  strengths = Map.of(names, name => (name, rng.below(50)))
  var points = Map.of(names, name => (name, 0)), remaining = List<Contest>()
  rng.shuffle(edit names)
  for round in 0..sport.rounds {
    for contest in round_of(sport, names, round) {
      if round >= sport.rounds - rounds_left {
        remaining.push(contest)
        continue
      }

      forms = contest.entrants.map(name => strengths[name] + rng.below(100))
      for at, award in play(contest, forms, edit rng) { points[contest.entrants[at]] += award }
    }
  }

  League(points.map((name, total) => Standing { name, points: total }), remaining, :undecided)
}

// Football clubs that are evenly matched, and so are closer together than in most real seasons.
pub fn close_season(rounds_left: Int, seed: Int) -> League {
  var rng = random.new(seed)
  league = season(:football, rounds_left, seed)
  results = [3, 3, 3, 0, 0, 0, 1, 1]
  standings = league.standings.map(standing => {
    played = List.filled_by(Sport.football.rounds - rounds_left, _ => results[rng.below(8)])
    Standing { ..standing, points: played.sum() }
  })

  League(standings, league.remaining, Ties.all[seed % 4])
}

// Entrants in better form tend to get more points.
fn play(contest: Contest, forms: [Int], edit rng: Rng) -> List<Int> {
  order = List.filled_by(forms.size, at => at).sorted_by(at => -forms[at])
  var awards = List.filled(forms.size, 0)
  match contest.scoring {
    :one_of(outcomes) => {
      by_merit = outcomes.sorted_by(outcome => -outcome.points[order[0]])
      awards = by_merit[if rng.chance(0.6) { 0 } else { rng.below(outcomes.size) }].points
    }
    :shared(total) => for _ in 0..total { awards[order[rng.below(1 + rng.below(order.size))]] += 1 }
    :ranked(prizes) => for place, prize in prizes { awards[order[place]] = prize }
  }

  awards
}
