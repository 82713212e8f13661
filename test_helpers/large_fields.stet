// Builds the very large leagues that the scripts time.

import contention { Contest, League, Outcome, Scoring }
import ./leagues { buzzer_quiz, cycling_points, numbered_league, numbered_names }

pub const field = 300_000

pub type Kind = listed | shared | ranked

pub fn contest_of(kind: Kind, entrants: [Text]) -> Contest {
  scoring: Scoring = match kind {
    :listed => :one_of(List.filled_by(3, turn => {
      Outcome { label: "{turn}", points: List.filled_by(entrants.size, at => (at + turn) % 3) }
    }))
    :shared => :shared(5 * entrants.size)
    :ranked => :ranked([5, 3, 1])
  }

  Contest { name: kind.name, entrants, scoring }
}

// Who still has to play.
pub type Draw = last_two | pairs | everyone | everyone_and_last_two | everyone_thrice

pub fn drawn(kind: Kind, draw: Draw) -> League {
  names = numbered_names(field)
  remaining: List<Contest> = match draw {
    :last_two => [contest_of(kind, names.last_items(2))]
    :pairs => List.filled_by(field / 2, at => contest_of(kind, [names[at], names[field - 1 - at]]))
    :everyone => [contest_of(kind, names)]
    :everyone_and_last_two => [contest_of(kind, names), contest_of(kind, names.last_items(2))]
    :everyone_thrice => List.filled(3, contest_of(kind, names))
  }

  numbered_league(cycling_points(field, scores: 10), remaining)
}

pub fn large_quiz() -> League {
  buzzer_quiz(cycling_points(50_000, scores: 100), total: 1_000_000)
}
