// How many scaled points each contestant can hold, whether they finish behind `who` or ahead.

part proofs/holds

import ./limits { Points, max_points, max_seats, max_total }
import ./region { Region, gain_grows }
import ./rivalry { Rivalry }
import ./scales { Scale, least_waste, scaled }
import ./schedule { gained, seats_before }

// A total, less a start, and with up to a point from the rounding of each seat.
pub const max_held = max_total + max_points + 1 + max_seats
pub type Held = Int where -max_held <= it <= max_held

// The most scaled points that a contestant can gain, on each side of `who`.
pub data Hold { if_behind: Held, if_ahead: Held }

pub fn holds(rivalry: Rivalry, region: Region, scale: Scale) -> List<Hold> {
  proved require region.is_for(rivalry)
  claim result.size == rivalry.start.size
  claim every awards: List<Int> {
    if rivalry.schedule.allows(awards) and region.has(rivalry, awards) {
      every rival in 0..result.size { is_held(result[rival], rivalry, scale, awards, rival) }
    }
  }

  ceiling = region.ceiling(rivalry)
  highs: List<Points> = region.spans.map(span => scale.apply(span.high))
  most = rivalry.schedule.totals(List.filled(rivalry.start.size, 0), highs)
  wastes = sure_waste(rivalry, scale)
  prove every awards: List<Int> {
    every rival in 0..most.size {
      if region.has(rivalry, awards) { scaled_gain(rivalry, scale, awards, rival) <= most[rival] }
    }
  } by {
    gain_grows(rivalry.schedule.owners, awards.map(award => scaled(scale, award)), highs, rival)
  }

  List.filled_by(most.size, rival => {
    Hold {
      if_behind: fitting(scale, ceiling - rivalry.start[rival], wastes[rival]),
      if_ahead: most[rival],
    }
  })
}

// The most scaled points that fit in a gain, if its awards lose at least so much to rounding.
fn fitting(scale: Scale, gain: Int, waste: Int) -> Held {
  proved require gain.abs() <= max_held - max_seats and waste.abs() <= max_seats * scale.down
  claim every points: Int {
    every gained: Int {
      if scale.down * points + waste <= scale.up * gained and gained <= gain { points <= result }
    }
  }

  (scale.up * gain - waste).floor_div(scale.down)
}

// What rounding takes from each contestant, whatever the results. Halving a win of 1 and a loss of
// -1 takes as much from either, and so leaves no room to spare.
fn sure_waste(rivalry: Rivalry, scale: Scale) -> List<Int> {
  claim result.size == rivalry.start.size
  claim every waste in result { waste.abs() <= max_seats * scale.down }
  claim every awards: List<Int> {
    if rivalry.schedule.allows(awards) { are_wasted(result, rivalry, scale, awards) }
  }

  var wastes = List.filled(rivalry.start.size, 0)
  for at, contest in rivalry.schedule.contests {
    invariant are_wasted_before(wastes, rivalry, scale, seats_before(rivalry.schedule.contests, at))

    waste = least_waste(contest.rule, contest.end - contest.first, scale)
    for seat in contest.first..contest.end {
      invariant are_wasted_before(wastes, rivalry, scale, seat)

      wastes[rivalry.schedule.owners[seat]] += waste
    }
  }

  wastes
}
