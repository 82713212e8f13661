part of overload

// Limits on the sums that are kept in 128 bits: one contestant's weighted points, the weighted step
// from one prize to the next, and the price of a prize.
const max_holding = i128(max_weight) * max_held
const max_step = i128(max_weight) * 2 * max_points
const max_price = max_step * max_seats

spec fn is_within(number: Int, limit: Int) -> Bool { -limit <= number <= limit }

spec fn is_load_of(load: Int, seats: Int) -> Bool {
  is_within(load, seats * (2 * max_price + max_step))
}

spec fn scaled(scale: Scale, award: Int) -> Int {
  (scale.up * award + scale.offset).floor_div(scale.down)
}

spec fn wasted(scale: Scale, award: Int) -> Int {
  scale.up * award - scale.down * scaled(scale, award)
}

// The weighted points in some awards, added up seat by seat.
spec fn weighed(awards: [Int], scale: Scale, weights: [Size]) -> Int {
  seat = awards.size - 1
  if seat < 0 { return 0 }
  weighed(awards[..seat], scale, weights) + (weights.get(seat) else 0) * scaled(scale, awards[seat])
}

spec fn scaled_gain(race: Race, scale: Scale, awards: [Int], contestant: Int) -> Int {
  gained(race.schedule.owners, awards.map(award => scaled(scale, award)), contestant)
}

// The weighted points that the first `count` contestants get.
spec fn held_by(race: Race, scale: Scale, weights: [Size], awards: [Int], count: Int) -> Int {
  if not 0 < count <= weights.size { return 0 }
  held_by(race, scale, weights, awards, count - 1)
    + weights[count - 1] * scaled_gain(race, scale, awards, count - 1)
}

spec fn is_held(hold: Hold, race: Race, scale: Scale, awards: [Int], rival: Int) -> Bool {
  scaled_gain(race, scale, awards, rival)
    <= if race.is_ahead(awards, rival) { hold.if_ahead } else { hold.if_behind }
}

// Rounding takes at least this much from each contestant.
spec fn are_wasted(wastes: [Int], race: Race, scale: Scale, awards: [Int]) -> Bool {
  every rival, waste in wastes {
    scale.down * scaled_gain(race, scale, awards, rival) + waste
      <= scale.up * gained(race.schedule.owners, awards, rival)
  }
}

// It does so in the first so many seats, whatever the results.
spec fn are_wasted_before(wastes: [Int], race: Race, scale: Scale, seats: Int) -> Bool {
  wastes.size == race.start.size
    and (every waste in wastes { waste.abs() <= seats * scale.down })
    and every awards: List<Int> {
      if race.schedule.allows(awards) {
        0 <= seats <= awards.size and are_wasted(wastes, race, scale, awards[..seats])
      }
    }
}

spec fn priced(awards: [Int], prices: Map<Points, i128>) -> Int {
  awards.sum(award => price_of(prices, award))
}

spec fn price_of(prices: Map<Points, i128>, award: Int) -> Int {
  SpecMap.of(prices).get(award) else 0
}

proof fn scaled_grows(scale: Scale, lower: Int, higher: Int) {
  claim if lower <= higher { scaled(scale, lower) <= scaled(scale, higher) }
}

proof fn last_seat_gain(race: Race, scale: Scale, awards: [Int], contestant: Int) {
  require 0 < awards.size <= race.schedule.owners.size

  spec seat = awards.size - 1
  claim scaled_gain(race, scale, awards, contestant)
    == scaled_gain(race, scale, awards[..seat], contestant)
      + if race.schedule.owners[seat] == contestant { scaled(scale, awards[seat]) } else { 0 }
}

proof fn weighed_grows(lower: [Int], higher: [Int], scale: Scale, weights: [Size]) {
  require lower.size == higher.size, every seat in 0..lower.size { lower[seat] <= higher[seat] }
  claim weighed(lower, scale, weights) <= weighed(higher, scale, weights)

  last = lower.size - 1
  if last >= 0 {
    weighed_grows(lower[..last], higher[..last], scale, weights)
    scaled_grows(scale, lower[last], higher[last])
  }
}

proof fn penalties_shrink(awards: [Int], scale: Scale, weights: [Size]) {
  require every award in awards { award <= 0 }
  claim weighed(awards, unscaled, weights) <= weighed(awards, scale, weights)

  last = awards.size - 1
  if last >= 0 {
    penalties_shrink(awards[..last], scale, weights)
    prove awards[last] <= scaled(scale, awards[last])
  }
}

proof fn weighed_in_parts(awards: [Int], scale: Scale, weights: [Size], first: Int, end: Int) {
  require 0 <= first <= end <= awards.size, end <= weights.size
  claim weighed(awards[..end], scale, weights)
    == weighed(awards[..first], scale, weights)
      + weighed(awards[first..end], scale, weights[first..end])
}

proof fn last_seat_held(race: Race, scale: Scale, weights: [Size], awards: [Int], count: Int) {
  require 0 < awards.size <= race.schedule.owners.size, 0 <= count <= weights.size

  spec seat = awards.size - 1
  spec owner = race.schedule.owners[seat]
  claim held_by(race, scale, weights, awards, count)
    == held_by(race, scale, weights, awards[..seat], count)
      + if owner < count { weights[owner] * scaled(scale, awards[seat]) } else { 0 }

  if count > 0 {
    last_seat_held(race, scale, weights, awards, count - 1)
    last_seat_gain(race, scale, awards, count - 1)
  }
}

// What the seats are awarded is what the contestants get.
proof fn weighed_by_contestant(
  race: Race,
  scale: Scale,
  weights: [Size],
  seat_weights: [Size],
  awards: [Int],
) {
  require awards.size <= seat_weights.size, seat_weights.size == race.schedule.owners.size
  require every seat, owner in race.schedule.owners {
    owner < weights.size and seat_weights[seat] == weights[owner]
  }

  claim weighed(awards, scale, seat_weights) == held_by(race, scale, weights, awards, weights.size)

  if awards.size == 0 {
    prove every count in 0..=weights.size { held_by(race, scale, weights, awards, count) == 0 }
  } else {
    weighed_by_contestant(race, scale, weights, seat_weights, awards[..awards.size - 1])
    last_seat_held(race, scale, weights, awards, weights.size)
  }
}
