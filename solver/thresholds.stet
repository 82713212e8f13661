// Finds the smallest haul that keeps few enough rivals ahead, or the largest that lets enough of
// them past, as closely as a budget allows.

import ./extremes { bisect }
import ./first_ending { first_ending }
import ./hauls { Hauls, Run }
import ./limits { Haul, Points, max_haul }
import ./region { Region }
import ./rivalry { Rivalry, gain_flips }
import ./schedule { flipped, negated }
import ./search { search, steps_taken }
import ./steer { steered }
import ./step { solves }

pub data Found { awards: List<Points>, haul: Haul }

// The most extreme ending that was found, and the hauls beyond its own that haven't been ruled out.
// The question is settled when there are none of those.
pub data Threshold { best: Found?, open: Run? }

// An ending with this haul would be no lower than the best, or else it's still open.
pub spec fn Threshold.is_floor_of(self, haul: Int) -> Bool {
  (@best is some(best) and best.haul <= haul) or @is_open_to(haul)
}

pub spec fn Threshold.is_ceiling_of(self, haul: Int) -> Bool {
  (@best is some(best) and haul <= best.haul) or @is_open_to(haul)
}

spec fn Threshold.is_open_to(self, haul: Int) -> Bool {
  @open is some(open) and open.low <= haul <= open.high
}

// The largest haul that can leave at least so many rivals ahead.
pub fn highest_haul(rivalry: Rivalry, ahead: Size, edit steps: Size) -> Threshold {
  proved require ahead <= rivalry.start.size
  claim if result.best is some(best) {
    rivalry.schedule.allows(best.awards)
      and rivalry.ahead_count(best.awards) >= ahead
      and rivalry.haul(best.awards) == best.haul
  }

  claim every awards: List<Int> {
    if rivalry.schedule.allows(awards) and rivalry.ahead_count(awards) >= ahead {
      result.is_ceiling_of(rivalry.haul(awards))
    }
  }

  claim if result.open is some(open) and result.best is some(best) { best.haul < open.high }
  claim if ahead == rivalry.start.size { result.best is none and result.open is none }
  claim steps == old steps - steps_taken() and if result.open is not none { steps == 0 }

  upside_down = rivalry.mirrored()
  mirror = lowest_haul(upside_down, rivalry.start.size - 1 - ahead, above: none, edit steps)
  prove every awards: List<Int> { upside_down.haul(flipped(awards)) == -rivalry.haul(awards) } by {
    gain_flips(rivalry.schedule.owners, awards, rivalry.who)
  }

  prove every awards: List<Int> {
    if rivalry.schedule.allows(awards) and rivalry.ahead_count(awards) >= ahead {
      mirror.is_floor_of(upside_down.haul(flipped(awards)))
    }
  }

  Threshold {
    best: mirror.best.map(best => Found { awards: negated(best.awards), haul: -best.haul }),
    open: mirror.open.map(open => Run { low: -open.high, high: -open.low }),
  }
}

// The smallest haul that any results give, of those above any that's given. Not every number can be
// made, so even this may take a search.
pub fn next_haul(rivalry: Rivalry, above: Haul?, edit steps: Size) -> Threshold {
  claim result.is_true(rivalry, rivalry.start.size, above)
  claim steps == old steps - steps_taken() and if result.open is not none { steps == 0 }

  // Every ending keeps to a quota of the whole field.
  lowest_haul(rivalry, quota: rivalry.start.size, above, edit steps)
}

// The smallest haul that can leave at most `quota` rivals ahead, of those above any that's given.
//
// A larger haul isn't always better. So each search asks about all the open hauls up to a limit,
// which is a question that can be bisected. Allowances grow as they do in `fewest_ahead`.
pub fn lowest_haul(rivalry: Rivalry, quota: Int, above: Haul?, edit steps: Size) -> Threshold {
  proved require quota <= rivalry.start.size
  claim result.is_true(rivalry, quota, above)
  claim if quota < 0 { result.best is none and result.open is none }
  claim steps == old steps - steps_taken() and if result.open is not none { steps == 0 }

  if quota < 0 { return Threshold { best: none, open: none } }

  spans = Region.at_outset(rivalry).spans
  hauls = Hauls.of(rivalry, spans)
  all = hauls.between(if above is some(haul) { haul + 1 } else { -max_haul }, max_haul)
    else return Threshold { best: none, open: none }

  // When any results will do, one of these settles the question without a step.
  var threshold = Threshold { best: none, open: all }
  first = first_ending(rivalry)
  for haul in [all.low, all.high] {
    invariant threshold.is_true(rivalry, quota, above)

    open = threshold.open else break
    awards = steered(rivalry, spans, copy first, haul)
    if solves(rivalry, quota, open, awards) { threshold = improved(rivalry, hauls, open, awards) }
  }

  var allowance = 1, too_hard = List<Int>()
  while threshold.open is some(open) and steps > 0 {
    decreases (steps, too_hard.size)
    invariant threshold.is_true(rivalry, quota, above) and steps == old steps - steps_taken()
    invariant allowance >= 1 and (too_hard.is_empty() or steps == 0 or allowance <= old steps)

    limit = next_limit(all, open, too_hard) else {
      allowance *= 4
      too_hard.clear()
      continue
    }

    var allowed: Int = min(allowance, steps)
    steps -= allowed
    match search(rivalry, quota, edit allowed, Run { low: open.low, high: limit }) {
      :found(awards) => threshold = improved(rivalry, hauls, open, awards)
      :impossible => threshold.open = hauls.between(limit + 1, open.high)
      :out_of_steps => too_hard.push(limit)
    }

    steps += allowed
  }

  threshold
}

pub spec fn is_above(haul: Int, other: Haul?) -> Bool {
  if other is some(lower) { lower < haul }
}

pub spec fn Threshold.is_true(self, rivalry: Rivalry, quota: Int, above: Haul?) -> Bool {
  (if @best is some(best) {
    rivalry.is_solved_by(best.awards, quota)
      and best.haul == rivalry.haul(best.awards)
      and is_above(best.haul, above)
  })
    and (if @open is some(open) {
      is_above(open.low, above)
        and open.low <= open.high
        and if @best is some(best) { open.high < best.haul }
    })
    and every awards: List<Int> {
      if rivalry.is_solved_by(awards, quota) and is_above(rivalry.haul(awards), above) {
        @is_floor_of(rivalry.haul(awards))
      }
    }
}

// Makes an ending with one of the open hauls the best, which leaves open only those below it.
inline fn improved(rivalry: Rivalry, hauls: Hauls, open: Run, awards: [Points]) -> Threshold {
  haul = rivalry.haul_in(awards)
  Threshold { best: Found { awards, haul }, open: hauls.between(open.low, haul - 1) }
}

// The two ends are asked about first, since they say whether any haul will do, and whether all
// will.
fn next_limit(all: Run, open: Run, too_hard: [Int]) -> Haul? {
  proved require open.low <= open.high
  claim if result is some(limit) { open.has(limit) } else { not too_hard.is_empty() }

  for end in [all.high, all.low] {
    if open.has(end) and not too_hard.has(end) { return end }
  }

  try bisect(open.low, open.high + 1, too_hard)
}
