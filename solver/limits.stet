// The limits on a league, and the ranges that follow from them. They keep every sum in the solver
// within its type.

pub const max_points = 1_000_000_000
pub const max_contestants = 10_000_000
pub const max_seats = 10_000_000

// A standing or an award.
pub type Points = Int where -max_points <= it <= max_points

// The difference between two awards.
pub type Width = Int where -2 * max_points <= it <= 2 * max_points

// A standing, perhaps with an extra point for winning a tie.
pub type Start = Int where -max_points <= it <= max_points + 1

// The points that a contestant gains from all of the contests.
pub const max_haul = max_seats * max_points
pub type Haul = Int where -max_haul <= it <= max_haul

// A start and any of the awards.
pub const max_total = (max_seats + 1) * max_points + 1
pub type Total = Int where -max_total <= it <= max_total

// The difference between two totals.
pub type Gap = Int where -2 * max_total <= it <= 2 * max_total
