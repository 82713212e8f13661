// Why a league can be refused.

part of contention

// The most that a standing or an award can be above or below zero. It keeps every sum of them
// within 64 bits.
pub const max_points = 1_000_000_000

fn is_in_range(points: Int) -> Bool { -max_points <= points <= max_points }

pub type Problem =
  // These two hold the contestant's name.
  | repeated_contestant(Text)
  | too_many_points(Text)
  | bad_contest(BadContest)

// The index counts from 0 in the list of remaining contests.
pub data BadContest { index: Int, name: Text, fault: Fault }

pub type Fault =
  | no_entrants
  | unknown_entrant(Text)
  | repeated_entrant(Text)
  | no_outcomes
  // The outcome with this label doesn't have one number for each entrant.
  | wrong_size(Text)
  | too_many_points

Problem is Shown {
  fn text(self) -> Text {
    match self {
      :repeated_contestant(name) => "{name} is in the standings twice"
      :too_many_points(name) => "{name} has points that are {beyond_limit()}"
      :bad_contest(bad) => "contest {bad.index + 1} ({bad.name}): {bad.fault}"
    }
  }
}

Fault is Shown {
  fn text(self) -> Text {
    match self {
      :no_entrants => "it has no entrants"
      :unknown_entrant(name) => "{name} isn't in the standings"
      :repeated_entrant(name) => "{name} is entered twice"
      :no_outcomes => "it has no outcomes"
      :wrong_size(label) => "the outcome \"{label}\" needs one number for each entrant"
      :too_many_points => "it awards points that are {beyond_limit()}"
    }
  }
}

fn beyond_limit() -> Text { "more than {max_points.with_commas()} from zero" }
