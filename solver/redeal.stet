// A second try for a search's first step, which deals every contest afresh and in turn.

import ./deal { deal }
import ./limits { Points, max_points, max_total }
import ./rivalry { Rivalry }
import ./scales { worst_rare_setback }
import ./schedule { seats_before }
import ./spans { Span }

// Whether `redealt` is likely to do better than a flow and a repair. It is in a last round, and
// when a flow would spread a few setbacks over many rivals.
pub fn is_worth_redealing(rivalry: Rivalry) -> Bool {
  // This is true of any last round. It's also true if some have several contests left and enough
  // others have none, where a deal is as cheap, though less likely to work.
  has_few_seats = rivalry.schedule.owners.size <= rivalry.start.size
  has_few_seats or worst_rare_setback(rivalry.schedule) is not none
}

// Keeps what an ending gives `who`, and deals out the rest afresh. A rival's limit in each contest
// keeps them behind even if they get all that they can from the later ones.
pub fn redealt(rivalry: Rivalry, spans: [Span], ending: [Points]) -> List<Points> {
  proved require spans.size == ending.size == rivalry.schedule.owners.size

  owners = rivalry.schedule.owners
  var awards: List<Points> = List.filled_by(spans.size, seat => {
    if owners[seat] == rivalry.who { ending[seat] } else { spans[seat].high }
  })

  totals = rivalry.totals(awards)
  var rooms: List<Int> = totals.map(total => totals[rivalry.who] - total)
  for at, contest in rivalry.schedule.contests {
    invariant are_rooms_after(rooms, seats_before(rivalry.schedule.contests, at))

    (first, end) = (contest.first, contest.end)
    limits = List.filled_by(end - first, seat => awards[first + seat] + rooms[owners[first + seat]])
    own_seat = owners[first..end].find(rivalry.who)
    for seat, award in deal(contest.rule, limits, own_seat) {
      invariant are_rooms_after(rooms, first + seat)

      rooms[owners[first + seat]] += awards[first + seat] - award
      awards[first + seat] = award
    }
  }

  awards
}

spec fn are_rooms_after(rooms: [Int], seats: Int) -> Bool {
  every room in rooms { room.abs() <= 2 * max_total + 2 * max_points * seats }
}
