// Who can still win? Finds the best and worst final position that's still open to each contestant.

pub module

part parts/contests, parts/problems, parts/examples

import ./solver/schedule { Rule, Schedule, gained }

// A contestant, and the points that they have now.
pub data Standing { name: Text, points: Int }

// How contestants who finish level on points are placed.
pub type Ties =
  // They share the better position, as in 1, 2, 2, 4.
  | share_better
  // They share the worse position, as in 1, 3, 3, 4. So only an outright winner is first.
  | share_worse
  // Whoever is listed first in the standings is ahead.
  | first_listed
  // Something else will decide, such as goal difference or a play-off, and it could go any way.
  | undecided

pub type League {
  pub readonly standings: List<Standing>,
  pub readonly remaining: List<Contest>,
  pub readonly ties: Ties,
  schedule: Schedule,
}

// The standings needn't be in order of points.
pub fn League.new(standings: [Standing], remaining: [Contest], ties: Ties) -> League fails Problem {
  var numbers = Map<Text, Size>()
  for number, standing in standings {
    if numbers.has(standing.name) { fail :repeated_contestant(standing.name) }
    if not is_in_range(standing.points) { fail :too_many_points(standing.name) }
    numbers[standing.name] = number
  }

  var schedule = Schedule()
  for index, contest in remaining {
    schedule.add(contest.entrant_numbers(numbers), contest.rule()) catch fault {
      fail :bad_contest(BadContest { index, name: contest.name, fault })
    }
  }

  League { standings, remaining, ties, schedule }
}
