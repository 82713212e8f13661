// The ending that a question starts from, before any step is taken. Each contest is dealt by
// itself, which is the best that a last round or a last race can do.

import ./deal { deal }
import ./forced { safe_awards }
import ./limits { Points }
import ./race { Race }
import ./region { Region }
import ./schedule { seats_before }

pub fn first_ending(race: Race) -> List<Points> {
  claim race.schedule.allows(result)

  limits = safe_awards(race, Region.at_outset(race))
  var awards = List<Points>()
  for at, contest in race.schedule.contests {
    invariant awards.size == seats_before(race.schedule.contests, at)

    // A shared total isn't dealt yet, but left with its first seat. Dealing it takes a sort, and
    // the first step's flow does better.
    (first, end) = (contest.first, contest.end)
    if contest.rule is :shared(total) {
      awards.push(total)
      awards.grow_to(end, 0)
    } else {
      own_seat = race.schedule.owners[first..end].find(race.who)
      awards.append(deal(contest.rule, limits[first..end], own_seat))
    }
  }

  awards
}
