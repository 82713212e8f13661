// Why a league can be refused.

part of contention

// The most that a standing or an award can be above or below zero. With the next two limits, it
// keeps every sum from overflowing.
pub const max_points = limits.max_points
pub const max_contestants = limits.max_contestants

// The most entrants that all of the remaining contests can have, added up.
pub const max_entries = limits.max_seats

fn is_in_range(points: Int) -> Bool { -max_points <= points <= max_points }

// Exactly these leagues are accepted.
spec fn is_valid_league(standings: [Standing], remaining: [Contest]) -> Bool {
  (every at, standing in standings {
    is_within_billion(standing.points)
      and every earlier in 0..at { standings[earlier].name != standing.name }
  })
    and standings.size <= 10_000_000
    and remaining.sum(contest => contest.entrants.size) <= 10_000_000
    and every contest in remaining { contest.is_valid(standings) }
}

spec fn Contest.is_valid(self, standings: [Standing]) -> Bool {
  @has_distinct_entrants()
    and (every name in @entrants {
      any standing in standings { standing.name == name }
    })
    and @has_valid_scoring()
}

spec fn Contest.has_distinct_entrants(self) -> Bool {
  @entrants.size > 0 and every at, name in @entrants {
    every earlier in 0..at { @entrants[earlier] != name }
  }
}

spec fn Contest.has_valid_scoring(self) -> Bool {
  match @scoring {
    :one_of(outcomes) => outcomes.size > 0 and every outcome in outcomes {
      outcome.points.size == @entrants.size
        and every points in outcome.points { is_within_billion(points) }
    }
    :shared(total) => is_within_billion(total)
    :ranked(prizes) => every prize in prizes { is_within_billion(prize) }
  }
}

spec fn is_within_billion(points: Int) -> Bool { -1_000_000_000 <= points <= 1_000_000_000 }

pub type Problem =
  // These two hold the contestant's name.
  | repeated_contestant(Text)
  | too_many_points(Text)
  | bad_contest(BadContest)
  | too_many_contestants
  | too_many_entries

// The index counts from 0 in the list of remaining contests.
pub data BadContest { index: Size, name: Text, fault: Fault }

pub type Fault =
  | no_entrants
  | unknown_entrant(Text)
  | repeated_entrant(Text)
  | no_outcomes
  // The outcome with this label doesn't have one number for each entrant.
  | wrong_size(Text)
  | too_many_points

Problem is Shown {
  fn text(self) -> Text {
    match self {
      :repeated_contestant(name) => "{name} is in the standings twice"
      :too_many_points(name) => "{name} has points that are {beyond_limit()}"
      :bad_contest(bad) => "contest {bad.index + 1} ({bad.name}): {bad.fault}"
      :too_many_contestants => "there are more than {max_contestants.with_commas()} contestants"
      :too_many_entries => "the contests have more than {max_entries.with_commas()} entrants in all"
    }
  }
}

Fault is Shown {
  fn text(self) -> Text {
    match self {
      :no_entrants => "it has no entrants"
      :unknown_entrant(name) => "{name} isn't in the standings"
      :repeated_entrant(name) => "{name} is entered twice"
      :no_outcomes => "it has no outcomes"
      :wrong_size(label) => "the outcome \"{label}\" needs one number for each entrant"
      :too_many_points => "it awards points that are {beyond_limit()}"
    }
  }
}

fn beyond_limit() -> Text { "more than {max_points.with_commas()} from zero" }
