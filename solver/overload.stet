// The counting argument that rules out a whole region at once: the contests have to hand out more
// points than the contestants can hold.
//
// Each contestant's points are counted with a weight. With weights of 0 and 1, this is the familiar
// "these teams still have to play each other, so one of them will pass you". The argument is sound
// for any weights and any scale, so it doesn't matter where they come from.

part proofs/overload

import ./holds { Hold, holds, max_held, scaled_gain }
import ./limits { max_contestants }
import ./loads { Weight, is_load_of, is_within, least_of, max_weight, weighed, weighed_in_parts }
import ./region { Region }
import ./rivalry { Rivalry }
import ./scales { Scale, scaled }
import ./schedule { seats_before }
import ./spans { covers }

// If this is true, no ending in the region leaves at most `quota` rivals ahead.
pub fn is_overloaded(
  rivalry: Rivalry,
  quota: Int,
  region: Region,
  scale: Scale,
  weights: [Weight],
) -> Bool {
  proved require region.is_for(rivalry) and weights.size == rivalry.start.size
  proved require region.ahead_count() <= quota <= rivalry.start.size
  claim every awards: List<Int> {
    if rivalry.is_solved_by(awards, quota) and region.has(rivalry, awards) { not result }
  }

  least_load(rivalry, region, scale, weights) > capacity(rivalry, quota, region, scale, weights)
}

// The most weighted points that the contestants can hold between them. Each one who's ahead pays a
// toll, and the tolls for a full quota are paid back, so any toll gives a true limit.
fn capacity(rivalry: Rivalry, quota: Int, region: Region, scale: Scale, weights: [Weight]) -> i128 {
  proved require region.is_for(rivalry) and weights.size == rivalry.start.size
  proved require region.ahead_count() <= quota <= rivalry.start.size
  claim every awards: List<Int> {
    if rivalry.is_solved_by(awards, quota) and region.has(rivalry, awards) {
      held_by(rivalry, scale, weights, awards, weights.size) <= result
    }
  }

  limits = holds(rivalry, region, scale)
  toll = max(best_toll(quota, region, limits, weights), 0)
  var total = toll * quota
  prove 0 <= total <= 2 * max_holding * max_contestants
  for rival, limit in limits {
    invariant -3 * max_holding * rival <= total - toll * quota <= max_holding * rival
    invariant every awards: List<Int> {
      if rivalry.schedule.allows(awards) and region.has(rivalry, awards) {
        held_by(rivalry, scale, weights, awards, rival)
            + toll * (quota - range_list(0, rival).count(other => rivalry.is_ahead(awards, other)))
          <= total
      }
    }

    if_behind = i128(weights[rival]) * limit.if_behind
    if_ahead = i128(weights[rival]) * limit.if_ahead - toll
    prove is_within(if_behind, max_holding) and is_within(if_ahead + toll, max_holding)
    prove every awards: List<Int> {
      if rivalry.schedule.allows(awards) and region.has(rivalry, awards) {
        weights[rival] * scaled_gain(rivalry, scale, awards, rival)
          <= if rivalry.is_ahead(awards, rival) { if_ahead + toll } else { if_behind }
      }
    }

    total += match region.sides[rival] {
      :behind => if_behind
      :ahead => if_ahead
      :either => max(if_behind, if_ahead)
    }
  }

  total
}

// The limit is tightest when going ahead is worth the toll to just as many as the quota allows.
fn best_toll(quota: Int, region: Region, limits: [Hold], weights: [Weight]) -> i128 {
  proved require region.sides.size == limits.size == weights.size and region.ahead_count() <= quota
  claim result <= 2 * max_holding

  var gains = List<i128>()
  for rival, limit in limits {
    if region.sides[rival] is :either {
      gains.push(i128(weights[rival]) * (limit.if_ahead - limit.if_behind))
    }
  }

  gains.sort()
  spare = quota - region.ahead_count()
  if spare < gains.size { gains[gains.size - 1 - spare] } else { 0 }
}

// The fewest weighted points that the contests can hand out.
fn least_load(rivalry: Rivalry, region: Region, scale: Scale, weights: [Weight]) -> i128 {
  proved require region.is_for(rivalry) and weights.size == rivalry.start.size
  claim every awards: List<Int> {
    if rivalry.schedule.allows(awards) and covers(region.spans, awards) {
      result <= held_by(rivalry, scale, weights, awards, weights.size)
    }
  }

  seat_weights: List<Weight> = rivalry.schedule.owners.map(owner => weights[owner])
  var total: i128 = 0
  for at, contest in rivalry.schedule.contests {
    invariant is_load_of(total, seats_before(rivalry.schedule.contests, at))
    invariant every awards: List<Int> {
      if rivalry.schedule.allows(awards) and covers(region.spans, awards) {
        total <= weighed(awards[..seats_before(rivalry.schedule.contests, at)], scale, seat_weights)
      }
    }

    (first, end) = (contest.first, contest.end)
    prove every awards: List<Int> {
      if rivalry.schedule.allows(awards) and covers(region.spans, awards) {
        covers(region.spans[first..end], awards[first..end])
          and weighed(awards[..end], scale, seat_weights)
            == weighed(awards[..first], scale, seat_weights)
              + weighed(awards[first..end], scale, seat_weights[first..end])
      }
    } by {
      weighed_in_parts(awards, scale, seat_weights, first, end)
    }

    total += least_of(contest.rule, region.spans[first..end], scale, seat_weights[first..end])
  }

  prove every awards: List<Int> {
    if rivalry.schedule.allows(awards) {
      weighed(awards, scale, seat_weights) == held_by(rivalry, scale, weights, awards, weights.size)
    }
  } by {
    weighed_by_contestant(rivalry, scale, weights, seat_weights, awards)
  }

  total
}
