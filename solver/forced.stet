// A counting argument: whatever a contest's result, some of its entrants get more than they have
// room for, and go ahead. Contests with no entrant in common add up.
//
// A flow misses this, since it may let a part of a rival go ahead. In a last round or a last race,
// this argument is all that it takes.

part proofs/forced

import ./limits { Points, max_points, max_seats }
import ./region { Region }
import ./rivalry { Rivalry }
import ./schedule { Contest, Rule, are_distinct, seats_before }
import ./spans { Span, covers }

// If this is true, no ending in the region leaves at most `quota` rivals ahead.
pub fn forces_too_many_ahead(rivalry: Rivalry, quota: Int, region: Region) -> Bool {
  proved require region.is_for(rivalry) and quota >= 0
  claim every awards: List<Int> {
    if rivalry.is_solved_by(awards, quota) and region.has(rivalry, awards) { not result }
  }

  limits = safe_awards(rivalry, region)
  spare = quota - region.ahead_count()
  var is_counted = List.filled(rivalry.start.size, false), total = 0
  spec var counted = List<Size>()
  for at, contest in rivalry.schedule.contests {
    invariant are_distinct(counted) and 0 <= total <= seats_before(rivalry.schedule.contests, at)
    invariant is_counted.size == rivalry.start.size
    invariant every rival in counted { rival < is_counted.size and is_counted[rival] }
    invariant every awards: List<Int> {
      if rivalry.is_solved_by(awards, quota) and region.has(rivalry, awards) {
        total <= newly_ahead(rivalry, region, awards, counted)
      }
    }

    entrants = rivalry.schedule.owners[contest.first..contest.end]
    spans = region.spans[contest.first..contest.end]
    forced = fewest_over(contest.rule, spans, limits[contest.first..contest.end])
    prove every awards: List<Int> {
      if rivalry.is_solved_by(awards, quota) and region.has(rivalry, awards) {
        forced <= newly_ahead(rivalry, region, awards, entrants) <= spare
      }
    } by {
      over_go_ahead(rivalry, region, contest, limits, awards)
      newly_ahead_add_up(rivalry, region, awards, entrants)
    }

    if forced > spare { return true }
    if forced <= 0 or entrants.any(rival => is_counted[rival]) { continue }

    for done, entrant in entrants {
      invariant every rival in counted { is_counted[rival] }
      invariant every seat in 0..done { is_counted[entrants[seat]] }

      is_counted[entrant] = true
    }

    spec counted = counted + entrants
    total += forced
    prove every awards: List<Int> {
      if rivalry.is_solved_by(awards, quota) and region.has(rivalry, awards) { total <= spare }
    } by {
      newly_ahead_add_up(rivalry, region, awards, counted)
    }

    if total > spare { return true }
  }

  false
}

// The most that each seat can get, without one more rival going ahead.
pub fn safe_awards(rivalry: Rivalry, region: Region) -> List<Int> {
  proved require region.is_for(rivalry)
  claim result.size == region.spans.size
  claim every awards: List<Int> {
    if region.has(rivalry, awards) { are_safe(result, rivalry, region, awards) }
  }

  rooms = region.rooms(rivalry)
  List.filled_by(region.spans.size, seat => {
    (owner, span) = (rivalry.schedule.owners[seat], region.spans[seat])
    if region.sides[owner] is :ahead { span.high } else { min(span.high, span.low + rooms[owner]) }
  })
}

// Every result of the contest takes at least this many of its seats over their limits.
fn fewest_over(rule: Rule, spans: [Span], limits: [Int]) -> Int {
  proved require rule.suits(limits.size) and spans.size == limits.size
  claim result <= limits.size
  claim every awards: List<Int> {
    if rule.allows(awards) and covers(spans, awards) { result <= over(awards, limits) }
  }

  match rule {
    :listed(outcomes) => {
      var fewest = limits.size
      for outcome in outcomes { fewest = min(fewest, count_over(outcome, limits)) }
      fewest
    }
    :shared(total) if limits.sum(limit => i128(limit)) >= total => 0
    :shared(total) => most_unspared(total, spans, limits)
    :ranked(prizes) => most_unplaced(prizes, limits)
  }
}

// Between them, the seats fall short of their high ends by a fixed amount. A seat has to use up
// some of that to keep within its limit, so at best those that need the least of it do.
fn most_unspared(total: Points, spans: [Span], limits: [Int]) -> Int {
  proved require spans.size == limits.size <= max_seats
  claim result <= limits.size
  claim every awards: List<Int> {
    if awards.sum() == total and covers(spans, awards) { result <= over(awards, limits) }
  }

  unused = max(spans.sum(span => span.high) - total, 0)
  cuts: List<Cut> = List.filled_by(spans.size, seat => {
    spans[seat].high - limits[seat].clamp(-max_points, spans[seat].high)
  })

  // If every cut is topped up to one price, their number is a quotient. Any price gives a true
  // limit.
  price = first_too_many(cuts, unused) else return 0
  spared = (unused + cuts.sum(cut => max(price - cut, 0))) / price
  prove every awards: List<Int> {
    if awards.sum() == total and covers(spans, awards) {
      limits.size - over(awards, limits) <= spared
    }
  } by {
    spared_use_up(awards, spans, limits, cuts, price)
  }

  limits.size - spared
}

// How far a seat's limit is below its high end.
type Cut = Int where 0 <= it <= 2 * max_points

// If an amount is spent on the cuts from the smallest up, this is the first that it can't pay for.
fn first_too_many(cuts: [Cut], amount: Size) -> Cut? {
  claim if result is some(cut) { cut > 0 }

  var left = amount
  for cut in cuts.sorted() {
    if cut > left { return cut }
    left -= cut
  }

  none
}

// Each of the bigger prizes has to go to someone, even if too few seats can take them.
fn most_unplaced(prizes: [Points], limits: [Int]) -> Int {
  proved require prizes.size == limits.size
  claim result <= limits.size
  claim every awards: List<Int> {
    if is_permutation(awards, prizes) { result <= over(awards, limits) }
  }

  var most = 0
  for at, prize in prizes {
    if at > 0 and prize == prizes[at - 1] { continue }

    unplaced = prizes.count(other => other >= prize) - limits.count(limit => limit >= prize)
    prove every awards: List<Int> {
      if is_permutation(awards, prizes) { unplaced <= over(awards, limits) }
    } by {
      unplaced_are_over(awards, prizes, limits, prize)
    }

    most = max(most, unplaced)
  }

  most
}

pub fn count_over(awards: [Points], limits: [Int]) -> Int {
  proved require awards.size == limits.size
  claim result == over(awards, limits)

  var count = 0
  for seat, award in awards { count += Int(award > limits[seat]) }
  count
}
