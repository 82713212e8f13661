part of big_prizes

// The rival is ahead, though the region doesn't say so.
spec fn is_newly_ahead(race: Race, region: Region, awards: [Int], rival: Int) -> Bool {
  0 <= rival < region.sides.size
    and region.sides[rival] is not :ahead
    and race.is_ahead(awards, rival)
}

spec fn are_safe(
  limits: [Int],
  race: Race,
  region: Region,
  contest: Contest,
  awards: [Int],
) -> Bool {
  limits.size == contest.end - contest.first
    and contest.end <= min(awards.size, race.schedule.owners.size)
    and every at in 0..limits.size {
      seat = contest.first + at
      awards[seat] <= limits[at] or is_newly_ahead(race, region, awards, race.schedule.owners[seat])
    }
}

// A contest's entrants are all different, so no more of them are newly ahead than there are in all.
proof fn entrants_are_counted(
  race: Race,
  region: Region,
  awards: [Int],
  entrants: [Size],
  count: Int,
) {
  require count >= 0, are_distinct(entrants)
  claim entrants.count(rival => rival < count and is_newly_ahead(race, region, awards, rival))
    <= range_list(0, count).count(rival => is_newly_ahead(race, region, awards, rival))

  if count > 0 {
    last = count - 1
    entrants_are_counted(race, region, awards, entrants, last)
    prove every n in 0..=entrants.size {
      entrants[..n].count(rival => rival < count and is_newly_ahead(race, region, awards, rival))
        == entrants[..n].count(
          rival => rival < last and is_newly_ahead(race, region, awards, rival)
        )
          + Int(
            is_newly_ahead(race, region, awards, last) and any i in 0..n { entrants[i] == last }
          )
    }
  }
}

proof fn unplaced_go_ahead(
  race: Race,
  region: Region,
  contest: Contest,
  prizes: [Int],
  limits: [Int],
  awards: [Int],
  prize: Int,
) {
  require region.has(race, awards), are_safe(limits, race, region, contest, awards)
  require race.schedule.contests.has(contest),
    is_permutation(awards[contest.first..contest.end], prizes)
  claim prizes.count(other => other >= prize) - limits.count(limit => limit >= prize)
    <= race.ahead_count(awards) - region.sides.count(side => side is :ahead)

  count = region.sides.size
  entrants = race.schedule.owners[contest.first..contest.end]
  awarded = awards[contest.first..contest.end]
  prove every n in 0..=limits.size {
    awarded[..n].count(other => other >= prize) - limits[..n].count(limit => limit >= prize)
      <= entrants[..n].count(rival => rival < count and is_newly_ahead(race, region, awards, rival))
  }

  entrants_are_counted(race, region, awards, entrants, count)
  prove every n in 0..=count {
    range_list(0, n).count(rival => is_newly_ahead(race, region, awards, rival))
        + region.sides[..n].count(side => side is :ahead)
      == range_list(0, n).count(rival => race.is_ahead(awards, rival))
  }
}
