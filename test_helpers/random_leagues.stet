// Draws leagues, and parts of them, at random.

import contention { Contest, League, Outcome, Scoring, Ties, game, max_points }
import random { Rng }
import ./leagues { football, numbered_league, numbered_names }

// The contestants are on a few scores or on many, which are close or far apart for what's at stake.
pub fn some_points(edit rng: Rng, field: Size, stake: Int) -> List<Int> {
  spread = 1 + [stake / 8, stake / 2, stake, 4 * stake][rng.below(4)]
  scores = List.filled_by([2, 4, 4 * field][rng.below(3)], _ => rng.below(spread))
  List.filled_by(field, _ => scores[rng.below(scores.size)])
}

// Any contest that shares out a fixed total freely. It awards at most 6 points.
pub fn free_contest(edit rng: Rng, names: [Text], most_entrants: Size) -> Contest {
  entrants = rng.sample(names, rng.between(2, most_entrants))
  match rng.below(5) {
    0 => game(entrants[0], entrants[1], win: 2, loss: 1)
    1 => game(entrants[0], entrants[1], win: 2, draw: 1)
    2 => Contest { name: "one winner", entrants, scoring: :ranked([1]) }
    3 => Contest { name: "solo", entrants: [entrants[0]], scoring: :shared(rng.between(-3, 6)) }
    else => Contest { name: "quiz", entrants, scoring: :shared(rng.between(-3, 6)) }
  }
}

type Sport = football | win_or_lose | chess | quiz | judged | odd_outcomes

fn random_contest(edit rng: Rng, names: [Text], sport: Sport) -> Contest {
  entrants = rng.sample(names, rng.between(1, 4))
  pair = rng.sample(names, 2)
  scoring: Scoring = match sport {
    :football => return football(pair[0], pair[1])
    :win_or_lose => return game(pair[0], pair[1], win: 2)
    :chess => return game(pair[0], pair[1], win: 2, draw: 1)
    :quiz => :shared(rng.between(-2, 4))
    :judged => :ranked(List.filled_by(rng.between(0, 4), _ => rng.between(-1, 5)))
    :odd_outcomes => :one_of(List.filled_by(rng.between(1, 4), at => {
      Outcome {
        label: "outcome {at}",
        points: List.filled_by(entrants.size, _ => rng.between(-3, 5)),
      }
    }))
  }

  Contest { name: sport.name, entrants, scoring }
}

// Each league mixes one to three sports, and its points are close enough for ties to be common.
pub fn random_league(seed: u32, ties: Ties) -> League {
  var rng = random.new(seed)
  names = numbered_names(rng.between(2, 6))
  spread = rng.between(1, 8)
  points = names.map(_ => rng.between(-1, spread))
  sports = rng.sample(Sport.all, rng.between(1, 3))
  longest = if sports.has(:quiz) or sports.has(:judged) { 4 } else { 8 }
  remaining = List.filled_by(rng.between(0, longest), _ => {
    sport = sports[rng.below(sports.size)]
    random_contest(edit rng, names, sport)
  })

  numbered_league(points, remaining, ties)
}

// Mostly a multiple of a quarter of the limit, give or take a point, so that ties are still common.
fn large(edit rng: Rng) -> Int {
  near_quarter = rng.between(-4, 4) * (max_points / 4) + rng.between(-1, 1)
  match rng.below(8) {
    0 => rng.between(-3, 3)
    1 => rng.between(-max_points, max_points)
    else => near_quarter.clamp(-max_points, max_points)
  }
}

pub type Mix = listed | ranked | shared | mixed

fn large_scoring(edit rng: Rng, mix: Mix, entrants: Int) -> Scoring {
  match if mix is :mixed { Mix.all[rng.below(3)] } else { mix } {
    :listed => :one_of(List.filled_by(rng.between(1, 3), at => {
      Outcome { label: "outcome {at}", points: List.filled_by(entrants, _ => large(edit rng)) }
    }))
    :ranked => :ranked(List.filled_by(rng.between(1, 3), _ => large(edit rng)))
    else => :shared(large(edit rng))
  }
}

// A small field, whose points and awards can be of any size up to the limit.
pub fn large_points_league(seed: u32, ties: Ties, mix: Mix) -> League {
  var rng = random.new(seed)
  names = numbered_names(rng.between(2, 5))
  points = names.map(_ => large(edit rng))
  remaining = List.filled_by(rng.between(1, 4), _ => {
    entrants = rng.sample(names, rng.between(1, 3))
    Contest { name: "contest", entrants, scoring: large_scoring(edit rng, mix, entrants.size) }
  })

  numbered_league(points, remaining, ties)
}
