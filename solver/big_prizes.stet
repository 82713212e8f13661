// A counting argument for ranked contests: each of the bigger prizes has to go to someone, and
// whoever gets one without room for it goes ahead.
//
// A flow misses this, since it may split a prize among several rivals. With only one contest left,
// this argument is all that it takes.

part proofs/big_prizes

import ./limits { Gap }
import ./race { Race }
import ./region { Region, keeps_to }
import ./schedule { Contest, are_distinct }

// If this is true, no ending in the region leaves at most `quota` rivals ahead.
pub fn has_too_many_big_prizes(race: Race, quota: Int, region: Region) -> Bool {
  proved require region.is_for(race) and quota >= 0
  claim every awards: List<Int> {
    if race.is_solved_by(awards, quota) and region.has(race, awards) { not result }
  }

  rooms = region.rooms(race)
  spare = quota - region.ahead_count()
  for contest in race.schedule.contests {
    :ranked(prizes) = contest.rule else continue
    limits = safe_awards(race, region, rooms, contest)
    for at, prize in prizes {
      if at > 0 and prize == prizes[at - 1] { continue }

      unplaced = prizes.count(other => other >= prize) - limits.count(limit => limit >= prize)
      prove every awards: List<Int> {
        if race.is_solved_by(awards, quota) and region.has(race, awards) { unplaced <= spare }
      } by {
        unplaced_go_ahead(race, region, contest, prizes, limits, awards, prize)
      }

      if unplaced > spare { return true }
    }
  }

  false
}

// The most that each of a contest's seats can get, without one more rival going ahead.
fn safe_awards(race: Race, region: Region, rooms: [Gap], contest: Contest) -> List<Int> {
  proved require region.is_for(race) and rooms.size == race.start.size
  proved require contest.end <= region.spans.size
  claim every awards: List<Int> {
    if region.has(race, awards)
        and keeps_to(rooms, region.spans, race, awards)
        and contest.end <= awards.size {
      are_safe(result, race, region, contest, awards)
    }
  }

  List.filled_by(contest.end - contest.first, at => {
    seat = contest.first + at
    (owner, span) = (race.schedule.owners[seat], region.spans[seat])
    if region.sides[owner] is :ahead { span.high } else { min(span.high, span.low + rooms[owner]) }
  })
}
