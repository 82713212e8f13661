// Who can still win? Finds the best and worst final position that's still open to each contestant,
// and how many points they need.

pub module

// This covers the solver too, so every index and sum in the package has to be proved.
must not panic
must terminate

part parts/contests, parts/problems, parts/examples, parts/prospects, parts/needs, parts/safety
part parts/safe_totals, parts/lemmas, parts/tally_lemmas

import ./solver/extremes { Finding, fewest_ahead, most_ahead }
import ./solver/limits { Haul, Points, Start, Total, max_haul }
import ./solver/rivalry { Rivalry }
import ./solver/schedule { Rule, Schedule, are_distinct, gained, some_awards }
import ./solver/search { steps_taken }
import ./solver/thresholds { Threshold, highest_haul, lowest_haul, next_haul }

// A contestant, and the points that they have now.
pub data Standing { name: Text, points: Int }

// How contestants who finish level on points are placed.
pub type Ties =
  // They share the better position, as in 1, 2, 2, 4.
  | share_better
  // They share the worse position, as in 1, 3, 3, 4. So only an outright winner is first.
  | share_worse
  // Whoever is listed first in the standings is ahead.
  | first_listed
  // Something else will decide, such as goal difference or a play-off, and it could go any way.
  | undecided

pub type League {
  pub readonly standings: List<Standing>,
  pub readonly remaining: List<Contest>,
  pub readonly ties: Ties,
  schedule: Schedule,
}
  claim @standings.size <= max_contestants
    and every standing in @standings { is_within_billion(standing.points) }
  claim every owner in @schedule.owners { owner < @standings.size }
  // The solver works on just the contests that were given.
  claim is_schedule_of(@schedule, @remaining, @standings)

spec fn is_schedule_of(schedule: Schedule, contests: [Contest], standings: [Standing]) -> Bool {
  schedule.contests.size == contests.size and every at, contest in contests {
    seats = schedule.contests[at]
    contest.has_rule(seats.rule)
      and seats.end == seats.first + contest.entrants.size
      and seats.end <= schedule.owners.size
      and every seat in seats.first..seats.end {
        schedule.owners[seat] < standings.size
          and standings[schedule.owners[seat]].name == contest.entrants[seat - seats.first]
      }
  }
}

// The standings needn't be in order of points.
pub fn League.new(standings: [Standing], remaining: [Contest], ties: Ties) -> League fails Problem {
  claim succeeds == is_valid_league(standings, remaining)
  claim if succeeds {
    result.standings == standings and result.remaining == remaining and result.ties == ties
  }

  if standings.size > max_contestants { fail :too_many_contestants }

  var numbers = Map<Text, Size>()
  for number, standing in standings {
    invariant every name, at in numbers { at < number and standings[at].name == name }

    if numbers.has(standing.name) { fail :repeated_contestant(standing.name) }
    if not is_in_range(standing.points) { fail :too_many_points(standing.name) }
    numbers[standing.name] = number
  }

  var schedule = Schedule()
  for index, contest in remaining {
    invariant schedule.owners.size == remaining[..index].sum(earlier => earlier.entrants.size)

    if schedule.owners.size + contest.entrants.size > max_entries { fail :too_many_entries }
    schedule.add(contest.entrant_numbers(numbers), contest.rule()) catch fault {
      fail :bad_contest(BadContest { index, name: contest.name, fault })
    }
  }

  League { standings, remaining, ties, schedule }
}

// A budget is the number of search steps for each contestant's best position, and the same again
// for their worst, or for each figure of what they need. It counts work and not time, so the same
// question always gets the same answer.
pub const default_budget = 10_000

// What's still possible for each contestant, in the order of the standings.
pub fn League.prospects(self, budget: Size = default_budget) -> List<Prospect> {
  claim result.size == @standings.size
  claim every who, prospect in result {
    identical(prospect.league.value, self) and prospect.who == who
  }

  // It keeps to the budget, and has spent a whole one on each extreme that it leaves open.
  claim steps_taken() <= 2 * budget * @standings.size
  claim steps_taken() >= budget * result.sum(prospect => prospect.open_count())

  league = Frozen.of(self)
  var prospects = List<Prospect>()
  for who in 0..@standings.size {
    invariant steps_taken() <= 2 * budget * who

    prospects.push(Prospect.find(league, who, budget))
  }

  prospects
}

// What's still possible for one contestant, or none if the name isn't in the standings.
pub fn League.prospect(self, name: Str, budget: Size = default_budget) -> Prospect? {
  claim (result is not none) == @standings.any(standing => standing.name == name)
  claim if result is some(prospect) {
    identical(prospect.league.value, self) and prospect.name == name
  }

  claim steps_taken() <= 2 * budget
  claim if result is some(prospect) { steps_taken() >= budget * prospect.open_count() }

  who = try @standings.find_where(standing => standing.name == name)
  Prospect.find(Frozen.of(self), who, budget)
}

// What each contestant needs to finish in the top so many places, in the order of the standings.
pub fn League.needs(self, top: Int, budget: Size = default_budget) -> List<Need> {
  claim result.size == @standings.size
  claim every who, need in result {
    identical(need.league.value, self) and need.who == who and need.top == top
  }

  claim steps_taken() <= 2 * budget * @standings.size
  claim steps_taken() >= budget * result.sum(need => need.open_count())

  league = Frozen.of(self)
  var needs = List<Need>()
  for who in 0..@standings.size {
    invariant steps_taken() <= 2 * budget * who

    needs.push(Need.find(league, who, top, budget))
  }

  needs
}

// What one contestant needs, or none if the name isn't in the standings.
pub fn League.need(self, name: Str, top: Int, budget: Size = default_budget) -> Need? {
  claim (result is not none) == @standings.any(standing => standing.name == name)
  claim if result is some(need) {
    identical(need.league.value, self) and need.name == name and need.top == top
  }

  claim steps_taken() <= 2 * budget
  claim if result is some(need) { steps_taken() >= budget * need.open_count() }

  who = try @standings.find_where(standing => standing.name == name)
  Need.find(Frozen.of(self), who, top, budget)
}

// One total that puts anyone who reaches it in the top so many places. It's the largest sum of
// points and Enough among those who have yet to clinch. If someone with no Enough can miss out with
// that much, it's one more than the most with which they can.
pub fn League.safe_total(self, top: Int, budget: Size = default_budget) -> SafeTotal {
  // Nobody misses out with the total or more, and it's no less than anyone's points plus Enough.
  claim if result.total() is some(total) {
    every who in 0..@standings.size {
      @is_safe_on(who, top, total) and @has_sum_within(who, top, total)
    }
  }

  // A settled total is the smallest of which that's true.
  claim if result is :settled(total) {
    any who in 0..@standings.size {
      not (@is_safe_on(who, top, total - 1) and @has_sum_within(who, top, total - 1))
    }
  }

  // There's a total just when someone who has yet to clinch has an Enough.
  claim if result is not :still_open(none) {
    (result.total() is not none) == any who in 0..@standings.size { @has_sum(who, top) }
  }

  claim if top <= 0 or top >= @standings.size { result is :no_total }
  claim steps_taken() <= budget * @standings.size
  claim if result is :still_open(_) { steps_taken() >= budget }

  if top <= 0 or top >= @standings.size {
    proof no_sum_without_a_cut(self, top)
    return :no_total
  }

  league = Frozen.of(self)
  var tally = Tally {}
  for who in 0..@standings.size {
    invariant tally.is_true(self, top, who) and steps_taken() <= budget * who
    invariant if tally.open is not none or tally.has_unknown { steps_taken() >= budget }

    tally.add(Safety.find(league, who, top, budget))
  }

  tally.safe_total()
}
