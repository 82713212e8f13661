// Holds five kinds of competition to the README: on the default budget, each whole table is settled
// in under ten seconds.

import contention { Contest, League, Scoring, Standing, Ties, game }
import random
import ../bench/seasons { open_figures, pairings }
import ./large_fields { is_cheap }

type Kind = two_questions | wins_and_losses | fours | threes | last_race | bonus_point

fn remaining(kind: Kind, names: [Text]) -> List<Contest> {
  match kind {
    :two_questions => [among(names, :ranked([50])), among(names, :ranked([100]))]
    :wins_and_losses => rounds(names, 9).map(((home, away)) => game(home, away, win: 1, loss: -1))
    :fours => names.chunks(4).map(entrants => among(entrants, :shared(20)))
    :threes => names.chunks(3).map(entrants => among(entrants, :shared(20)))
    :last_race => [among(names, :ranked(List.filled_by(70, place => 500 / (place + 1))))]
    :bonus_point => rounds(names, 6).map(((home, away)) => game(home, away, win: 3, draw: 1))
      + [among(names, :shared(1))]
  }
}

fn among(entrants: [Text], scoring: Scoring) -> Contest { Contest { name: "", entrants, scoring } }

fn rounds(names: [Text], count: Size) -> List<(Text, Text)> {
  List.filled_by(count, round => pairings(names, round)).flat_map(round => round)
}

fn settle(kind: Kind, points: [Int], ties: Ties, top: Int) {
  standings = List.filled_by(points.size, at => Standing { name: "{at}", points: points[at] })
  contests = remaining(kind, standings.map(standing => standing.name))
  league = League(standings, contests, ties) catch _ { panic("refused") }
  if league.safe_total(top) is :still_open(_) { panic("the safe total is open") }
  if kind is :bonus_point { return }

  if league.needs(top).sum(open_figures) > 0 { panic("figures are open") }
  if kind is :wins_and_losses { return }

  for prospect in league.prospects() {
    if prospect.best.position() is none or prospect.worst.position() is none {
      panic("a position is open")
    }
  }
}

fn main() -> u8 {
  cases: List<(Kind, List<Int>, Int)> = [
    (:two_questions, List.filled_by(200, at => at), 3),
    (:two_questions, List.filled_by(200, at => 3 * at / 10), 1),
    (:wins_and_losses, List.filled(64, 0), 1),
    (:wins_and_losses, List.filled(12, 0), 1),
    (:fours, List.filled_by(200, at => 5 * at % 21), 66),
    (:threes, List.filled_by(150, at => 5 * at % 21), 50),
    (:last_race, List.filled_by(156, at => 6 * (156 - at)), 125),
    (:last_race, List.filled_by(250, at => 6 * (250 - at)), 200),
  ]

  var passes = List<Bool>(), rng = random.new(1)
  for (kind, points, top) in cases {
    spread = 3 + points[0] + points[points.size - 1]
    others = List.filled_by(points.size, _ => rng.below(spread))
    for ties in Ties.all {
      case = "{kind} for {points.size}, with ties {ties}"
      passes.push(is_cheap(case, 1 << 30, () => settle(kind, points, ties, top)))
      passes.push(
        is_cheap("{case} and other points", 1 << 30, () => settle(kind, others, ties, top))
      )
    }
  }

  clubs = List.filled_by(20, at => at % 5)
  passes.push(is_cheap("a bonus point", 1 << 30, () => settle(:bonus_point, clubs, :undecided, 17)))
  if passes.has(false) { 1 } else { 0 }
}
