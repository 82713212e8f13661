part of forced

// The rival is ahead, though the region doesn't say so.
spec fn is_newly_ahead(rivalry: Rivalry, region: Region, awards: [Int], rival: Int) -> Bool {
  0 <= rival < region.sides.size
    and region.sides[rival] is not :ahead
    and rivalry.is_ahead(awards, rival)
}

spec fn newly_ahead(rivalry: Rivalry, region: Region, awards: [Int], rivals: [Size]) -> Int {
  rivals.count(rival => is_newly_ahead(rivalry, region, awards, rival))
}

pub spec fn are_safe(limits: [Int], rivalry: Rivalry, region: Region, awards: [Int]) -> Bool {
  limits.size == awards.size == rivalry.schedule.owners.size and every seat, limit in limits {
    awards[seat] <= limit or is_newly_ahead(rivalry, region, awards, rivalry.schedule.owners[seat])
  }
}

// How many of the awards are over their limits.
pub spec fn over(awards: [Int], limits: [Int]) -> Int {
  range_list(0, min(awards.size, limits.size)).count(seat => awards[seat] > limits[seat])
}

// If the entrants are all different, no more of them are newly ahead than there are in all.
proof fn entrants_are_counted(
  rivalry: Rivalry,
  region: Region,
  awards: [Int],
  entrants: [Size],
  count: Int,
) {
  require count >= 0, are_distinct(entrants)
  claim entrants.count(rival => rival < count and is_newly_ahead(rivalry, region, awards, rival))
    <= range_list(0, count).count(rival => is_newly_ahead(rivalry, region, awards, rival))

  if count > 0 {
    last = count - 1
    entrants_are_counted(rivalry, region, awards, entrants, last)
    prove every n in 0..=entrants.size {
      entrants[..n].count(rival => rival < count and is_newly_ahead(rivalry, region, awards, rival))
        == entrants[..n].count(
          rival => rival < last and is_newly_ahead(rivalry, region, awards, rival)
        )
          + Int(
            is_newly_ahead(rivalry, region, awards, last) and any i in 0..n { entrants[i] == last }
          )
    }
  }
}

proof fn newly_ahead_add_up(rivalry: Rivalry, region: Region, awards: [Int], rivals: [Size]) {
  require region.has(rivalry, awards), are_distinct(rivals)
  claim newly_ahead(rivalry, region, awards, rivals)
    <= rivalry.ahead_count(awards) - region.sides.count(side => side is :ahead)

  count = region.sides.size
  entrants_are_counted(rivalry, region, awards, rivals, count)

  // By induction: each rival who's ahead is either newly so, or was already put there.
  prove every n in 0..=count {
    range_list(0, n).count(rival => is_newly_ahead(rivalry, region, awards, rival))
        + region.sides[..n].count(side => side is :ahead)
      == range_list(0, n).count(rival => rivalry.is_ahead(awards, rival))
  }
}

proof fn over_go_ahead(
  rivalry: Rivalry,
  region: Region,
  contest: Contest,
  limits: [Int],
  awards: [Int],
) {
  require are_safe(limits, rivalry, region, awards), contest.end <= awards.size

  spec entrants = rivalry.schedule.owners[contest.first..contest.end]
  spec awarded = awards[contest.first..contest.end]
  spec allowed = limits[contest.first..contest.end]
  claim over(awarded, allowed) <= newly_ahead(rivalry, region, awards, entrants)
}

proof fn unplaced_are_over(awards: [Int], prizes: [Int], limits: [Int], prize: Int) {
  require is_permutation(awards, prizes), prizes.size == limits.size
  claim prizes.count(other => other >= prize) - limits.count(limit => limit >= prize)
    <= over(awards, limits)

  prove every n in 0..=limits.size {
    awards[..n].count(other => other >= prize) - limits[..n].count(limit => limit >= prize)
      <= range_list(0, n).count(seat => awards[seat] > limits[seat])
  }
}

// Each seat that's within its limit pays the price, from its shortfall and its top-up.
proof fn spared_use_up(awards: [Int], spans: [Span], limits: [Int], cuts: [Int], price: Int) {
  require covers(spans, awards), limits.size == spans.size, cuts.size == spans.size
  require every seat, cut in cuts { cut <= max(spans[seat].high - limits[seat], 0) }
  claim price * (limits.size - over(awards, limits))
    <= spans.sum(span => span.high) - awards.sum() + cuts.sum(cut => max(price - cut, 0))

  prove every n in 0..=limits.size {
    price * (n - range_list(0, n).count(seat => awards[seat] > limits[seat]))
      <= spans[..n].sum(span => span.high)
        - awards[..n].sum()
        + cuts[..n].sum(cut => max(price - cut, 0))
  }
}
