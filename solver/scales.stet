// Scales, which count points in larger steps, and the choice of those that suit a schedule.

part proofs/scales

import ./limits { Points, Width, max_seats }
import ./schedule { Rule, Schedule }
import ./spans { Span, widest }

// Counts an award as `up / down` of itself, rounded down after adding `offset / down`. That shows,
// for one, that room for 5 points only holds two wins of 2.
pub data Scale { up: Size, down: Width, offset: Size = 0 }
  where up <= min(down, 2) and offset < down

pub const unscaled = Scale { up: 1, down: 1 }

// The scale that puts the ends of a span so many steps apart, and rounds neither of them.
pub fn Scale.across(span: Span, steps: Size) -> Scale {
  proved require 1 <= steps <= min(span.width(), 2)

  Scale { up: steps, down: span.width(), offset: (-steps * span.low).floor_mod(span.width()) }
}

pub fn Scale.apply(self, award: Points) -> Points {
  claim result == scaled(self, award)
  claim min(award, 0) <= result <= max(award, 0)

  // Most flows are unscaled, and a division is much of what a seat costs them.
  parts = @up * award + @offset
  if @down == 1 { parts } else { parts.floor_div(@down) }
}

// How far an outcome's scaled awards go over some amounts, in all.
pub fn Scale.excess(self, outcome: [Points], amounts: [Points]) -> Int {
  proved require outcome.size == amounts.size <= max_seats

  var total = 0
  for seat, award in outcome { total += max(@apply(award) - amounts[seat], 0) }
  total
}

// What rounding takes from an award, counted in parts of which `down` make a scaled point.
fn Scale.waste(self, award: Points) -> Width {
  claim result == wasted(self, award) and result.abs() < @down

  (@up * award + @offset).floor_mod(@down) - @offset
}

// What rounding takes from each seat of a contest, whatever its result.
pub fn least_waste(rule: Rule, seats: Size, scale: Scale) -> Width {
  claim result.abs() <= scale.down
  claim every awards: List<Int> {
    if rule.allows(awards) and awards.size == seats {
      every award in awards { result <= wasted(scale, award) }
    }
  }

  if scale == unscaled { return 0 }

  var least = scale.down
  match rule {
    :listed(outcomes) => for outcome in outcomes {
      for award in outcome { least = min(least, scale.waste(award)) }
      if least == -scale.offset { break }
    }
    :shared(total) => least = if seats == 1 { scale.waste(total) } else { -scale.offset }
    :ranked(prizes) => for prize in prizes { least = min(least, scale.waste(prize)) }
  }

  least
}

// The scales that are worth a flow.
pub data Scales {
  // This loses nothing, since any two awards of a contest are a whole number of its units apart.
  // It's `unscaled` if any total has more than one seat to go to.
  exact: Scale,
  // These round some awards down, and so can show what the exact one can't.
  coarse: List<Scale>,
}

pub fn useful_scales(schedule: Schedule) -> Scales {
  var unit: Width = 0, most_shared = 0, swing = Span { low: 0, high: 0 }
  for contest in schedule.contests {
    match contest.rule {
      :shared(total) => if contest.end - contest.first > 1 {
        most_shared = max(most_shared, total.abs())
      }
      :ranked(prizes) => for prize in prizes { unit = unit.gcd(prize - prizes[0]) }
      :listed(outcomes) => {
        span = widest(contest.rule)
        for outcome in outcomes {
          for award in outcome { unit = unit.gcd(award - span.low) }
        }

        if span.width() > swing.width() { swing = span }
      }
    }
  }

  if unit == 0 or most_shared > 0 { unit = 1 }

  // This one counts a win as 2 more than a loss, which suits a game of 3, 1 or 0 points. Rounding
  // can lose all of a shared total, so no coarse scale is any use beside a large one.
  var coarse = List<Scale>()
  if swing.width() > 2 * unit and swing.width() >= most_shared {
    coarse.push(Scale.across(swing, steps: 2))
  }

  // This one counts a rare setback as 1, so that a flow can't spread it over many rivals.
  if worst_rare_setback(schedule) is some(setback) and setback.width() > max(unit, most_shared) {
    coarse.push(Scale.across(setback, steps: 1))
  }

  Scales { exact: Scale { up: 1, down: unit }, coarse }
}

// A *setback* is an award below the best that its contest gives, as a prize is when the table is
// upside down. Returns the span of the worst, unless there are enough for the largest contest to
// have one each.
pub fn worst_rare_setback(schedule: Schedule) -> Span? {
  var spared: Int = schedule.contests.map(contest => contest.end - contest.first).max() else 0
  var worst = Span { low: 0, high: 0 }
  for contest in schedule.contests {
    span = widest(contest.rule)
    setbacks = match contest.rule {
      :listed(outcomes) => outcomes.map(outcome => count_below(outcome, span.high)).max() else 0
      :shared(total) => if total > 0 { contest.end - contest.first } else { -total }
      :ranked(prizes) => count_below(prizes, span.high)
    }

    if setbacks >= spared { return none }
    spared -= setbacks
    if span.width() > worst.width() { worst = span }
  }

  worst
}

fn count_below(awards: [Points], best: Points) -> Size { awards.count(award => award < best) }
