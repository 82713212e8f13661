// One contestant against all the others. The solver only ever asks how few of those rivals can
// finish ahead.

part proofs/rivalry

import ./limits { Haul, Points, Start, Total, max_contestants, max_points }
import ./schedule { Schedule, can_flip, flipped, gained }

// A rival is *ahead* if they finish with more points than `who`, and otherwise they're *behind*.
// The rule for ties is part of `start`, where a rival who would win a tie has an extra point.
pub type Rivalry {
  pub readonly schedule: Schedule,
  pub readonly start: List<Start>,
  pub readonly who: Size,
} where who < start.size
  claim @start.size <= max_contestants and @start[@who] <= max_points
  claim every owner in @schedule.owners { owner < @start.size }

pub fn Rivalry.new(take schedule: Schedule, take start: List<Start>, who: Size) -> Rivalry {
  proved require who < start.size <= max_contestants and start[who] <= max_points
  proved require every owner in schedule.owners { owner < start.size }

  Rivalry { schedule, start, who }
}

pub spec fn Rivalry.total(self, awards: [Int], contestant: Int) -> Int {
  (@start.get(contestant) else 0) + gained(@schedule.owners, awards, contestant)
}

// The points that `who` gains.
pub spec fn Rivalry.haul(self, awards: [Int]) -> Int { gained(@schedule.owners, awards, @who) }

pub spec fn Rivalry.is_ahead(self, awards: [Int], rival: Int) -> Bool {
  @total(awards, rival) > @total(awards, @who)
}

pub spec fn Rivalry.ahead_count(self, awards: [Int]) -> Int {
  range_list(0, @start.size).count(rival => @is_ahead(awards, rival))
}

// Whether the awards are possible, and leave no more than `quota` rivals ahead.
pub spec fn Rivalry.is_solved_by(self, awards: [Int], quota: Int) -> Bool {
  @schedule.allows(awards) and @ahead_count(awards) <= quota
}

pub fn Rivalry.totals(self, awards: [Points]) -> List<Total> {
  proved require awards.size == @schedule.owners.size
  claim result.size == @start.size
  claim every contestant in 0..@start.size { result[contestant] == @total(awards, contestant) }

  @schedule.totals(@start, awards)
}

pub fn Rivalry.haul_in(self, awards: [Points]) -> Haul {
  proved require awards.size == @schedule.owners.size
  claim result == @haul(awards)

  var haul = 0
  for seat, award in awards {
    if @schedule.owners[seat] == @who { haul += award }
  }

  haul
}

pub fn Rivalry.count_ahead(self, awards: [Points]) -> Int {
  proved require awards.size == @schedule.owners.size
  claim result == @ahead_count(awards) and 0 <= result < @start.size

  totals = @totals(awards)

  totals.count(total => total > totals[@who])
}

// The rivalry in which negated awards put just those rivals ahead who are behind in this one.
pub fn Rivalry.mirrored(self) -> Rivalry {
  claim every awards: List<Int> {
    if @schedule.allows(awards) { can_flip(awards) and is_mirrored_by(self, result, awards) }
  }

  claim every awards: List<Int> {
    if result.schedule.allows(awards) { is_mirrored_by(result, self, awards) }
  }

  start: List<Start> =
    List.filled_by(@start.size, contestant => Int(contestant != @who) - @start[contestant])
  mirror = Rivalry { schedule: @schedule.mirrored(), start, who: @who }
  prove every awards: List<Int> {
    swaps_sides(self, mirror, awards) and swaps_sides(mirror, self, awards)
  } by {
    sides_swap(self, mirror, awards)
  }

  mirror
}

pub spec fn is_mirrored_by(rivalry: Rivalry, mirror: Rivalry, awards: [Int]) -> Bool {
  mirror.schedule.allows(flipped(awards)) and swaps_sides(rivalry, mirror, awards)
}

spec fn swaps_sides(rivalry: Rivalry, mirror: Rivalry, awards: [Int]) -> Bool {
  rivalry.start.size == mirror.start.size
    and rivalry.ahead_count(awards) + mirror.ahead_count(flipped(awards)) == rivalry.start.size - 1
}
