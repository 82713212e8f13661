// How callers describe the contests that remain.

part of contention

// One way that a contest can end. It has the points for each entrant, in the entrants' order.
pub data Outcome { label: Text, points: List<Int> }

pub type Scoring =
  // The contest ends in one of these outcomes.
  | one_of(List<Outcome>)
  // The entrants split this total in any way, in whole points. A negative total is a penalty.
  | shared(Int)
  // The entrants finish in any order, with no dead heats. These are the points for first place,
  // second place and so on, and any later place gets none.
  | ranked(List<Int>)

pub data Contest { name: Text, entrants: List<Text>, scoring: Scoring }

// A game between two contestants. It can only be drawn if you give the points for a draw.
pub fn game(home: Str, away: Str, win: Int, draw: Int? = none, loss: Int = 0) -> Contest {
  claim result.entrants == [home, away]
  claim every points: List<Int> {
    result.allows(points)
      == (points == [win, loss]
        or points == [loss, win]
        or (draw is some(level) and points == [level, level]))
  }

  var outcomes: List<Outcome> = [
    Outcome { label: "{home} beats {away}", points: [win, loss] },
    Outcome { label: "{away} beats {home}", points: [loss, win] },
  ]

  if draw is some(points) {
    outcomes.push(Outcome { label: "{home} draws with {away}", points: [points, points] })
  }

  Contest { name: "{home} v {away}", entrants: [home, away], scoring: :one_of(outcomes) }
}

// Whether the contest can end with these points for its entrants.
spec fn Contest.allows(self, points: [Int]) -> Bool {
  match @scoring {
    :one_of(outcomes) => any outcome in outcomes { outcome.points == points }
    :shared(total) => points.sum() == total
      and every share in points { min(total, 0) <= share <= max(total, 0) }
    :ranked(prizes) =>
      is_permutation(points, range_list(0, @entrants.size).map(place => prizes.get(place) else 0))
  }
}

spec fn Contest.has_rule(self, rule: Rule) -> Bool {
  every points: List<Int> { rule.allows(points) == @allows(points) }
}

fn Contest.entrant_numbers(self, numbers: Map<Text, Size>) -> List<Size> fails Fault {
  proved require every name, number in numbers {
    every other, other_number in numbers { name == other or number != other_number }
  }

  claim succeeds == (@has_distinct_entrants() and every name in @entrants { numbers.has(name) })
  claim if succeeds { are_distinct(result) }
  claim if succeeds {
    result.size == @entrants.size
      and every at, number in result { numbers.get(@entrants[at]) == number }
  }

  if @entrants.is_empty() { fail :no_entrants }

  var entered = Set<Size>(), in_order = List<Size>()
  for name in @entrants {
    invariant every number in entered { in_order.has(number) }

    number = numbers.get(name) else fail :unknown_entrant(name)
    if entered.has(number) { fail :repeated_entrant(name) }
    entered.add(number)
    in_order.push(number)
  }

  in_order
}

fn Contest.rule(self) -> Rule fails Fault {
  claim succeeds == @has_valid_scoring()
  claim if succeeds and 0 < @entrants.size <= max_entries { result.suits(@entrants.size) }
  claim if succeeds { @has_rule(result) }

  match @scoring {
    :one_of(outcomes) => {
      if outcomes.is_empty() { fail :no_outcomes }
      for outcome in outcomes {
        if outcome.points.size != @entrants.size { fail :wrong_size(outcome.label) }
        if not outcome.points.all(is_in_range) { fail :too_many_points }
      }

      :listed(outcomes.map(outcome => as_points(outcome.points)))
    }
    :shared(total) => {
      if not is_in_range(total) { fail :too_many_points }
      :shared(total)
    }
    :ranked(prizes) => {
      if not prizes.all(is_in_range) { fail :too_many_points }
      var awarded = as_points(prizes.first_items(@entrants.size))
      awarded.grow_to(@entrants.size, 0)
      prove awarded == range_list(0, @entrants.size).map(place => prizes.get(place) else 0)
      :ranked(awarded.sorted())
    }
  }
}

fn as_points(numbers: [Int]) -> List<Points> {
  proved require every number in numbers { is_within_billion(number) }
  claim result == numbers

  numbers.map(number => Points(number))
}
