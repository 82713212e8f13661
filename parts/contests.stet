// How callers describe the contests that remain.

part of contention

// One way that a contest can end. It has the points for each entrant, in the entrants' order.
pub data Outcome { label: Text, points: List<Int> }

pub type Scoring =
  // The contest ends in one of these outcomes.
  | one_of(List<Outcome>)
  // The entrants split this total in any way, in whole points. A negative total is a penalty.
  | shared(Int)
  // The entrants finish in any order, with no dead heats. These are the points for first place,
  // second place and so on, and any later place gets none.
  | ranked(List<Int>)

pub data Contest { name: Text, entrants: List<Text>, scoring: Scoring }

// A game between two contestants. It can only be drawn if you give the points for a draw.
pub fn game(home: Str, away: Str, win: Int, draw: Int? = none, loss: Int = 0) -> Contest {
  var outcomes: List<Outcome> = [
    Outcome { label: "{home} beats {away}", points: [win, loss] },
    Outcome { label: "{away} beats {home}", points: [loss, win] },
  ]

  if draw is some(points) {
    outcomes.push(Outcome { label: "{home} draws with {away}", points: [points, points] })
  }

  Contest { name: "{home} v {away}", entrants: [home, away], scoring: :one_of(outcomes) }
}

fn Contest.entrant_numbers(self, numbers: Map<Text, Size>) -> List<Size> fails Fault {
  if @entrants.is_empty() { fail :no_entrants }

  var entered = Set<Size>()
  for name in @entrants {
    number = numbers.get(name) else fail :unknown_entrant(name)
    if entered.has(number) { fail :repeated_entrant(name) }
    entered.add(number)
  }

  entered.keys()
}

fn Contest.rule(self) -> Rule fails Fault {
  match @scoring {
    :one_of(outcomes) => {
      if outcomes.is_empty() { fail :no_outcomes }
      for outcome in outcomes {
        if outcome.points.size != @entrants.size { fail :wrong_size(outcome.label) }
        if not outcome.points.all(is_in_range) { fail :too_many_points }
      }

      :listed(outcomes.map(outcome => outcome.points))
    }
    :shared(total) => {
      if not is_in_range(total) { fail :too_many_points }
      :shared(total)
    }
    :ranked(prizes) => {
      if not prizes.all(is_in_range) { fail :too_many_points }
      var awarded = copy prizes.first_items(@entrants.size)
      awarded.grow_to(@entrants.size, 0)
      :ranked(awarded.sorted())
    }
  }
}
