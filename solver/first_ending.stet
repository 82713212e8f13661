// The ending that a question starts from, before any step is taken. Each contest is dealt by
// itself, which is the best that a last round or a last race can do.

import ./deal { deal }
import ./forced { safe_awards }
import ./limits { Points }
import ./region { Region }
import ./rivalry { Rivalry }
import ./schedule { seats_before }

pub fn first_ending(rivalry: Rivalry) -> List<Points> {
  claim rivalry.schedule.allows(result)

  limits = safe_awards(rivalry, Region.at_outset(rivalry))
  var awards = List<Points>()
  for at, contest in rivalry.schedule.contests {
    invariant awards.size == seats_before(rivalry.schedule.contests, at)

    // A shared total isn't dealt yet, but left with its first seat. Dealing it takes a sort, and
    // the first step's flow does better.
    (first, end) = (contest.first, contest.end)
    if contest.rule is :shared(total) {
      awards.push(total)
      awards.grow_to(end, 0)
    } else {
      own_seat = rivalry.schedule.owners[first..end].find(rivalry.who)
      awards.append(deal(contest.rule, limits[first..end], own_seat))
    }
  }

  awards
}
