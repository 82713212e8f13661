part of loads

// Limits on the sums that are kept in 128 bits: the weighted step from one prize to the next, and
// the price of a prize.
const max_step = i128(max_weight) * 2 * max_points
const max_price = max_step * max_seats

pub spec fn is_within(number: Int, limit: Int) -> Bool { -limit <= number <= limit }

pub spec fn is_load_of(load: Int, seats: Int) -> Bool {
  is_within(load, seats * (2 * max_price + max_step))
}

// The weighted points in some awards, added up seat by seat.
pub spec fn weighed(awards: [Int], scale: Scale, weights: [Size]) -> Int {
  seat = awards.size - 1
  if seat < 0 { return 0 }
  weighed(awards[..seat], scale, weights) + (weights.get(seat) else 0) * scaled(scale, awards[seat])
}

spec fn priced(awards: [Int], prices: Map<Points, i128>) -> Int {
  awards.sum(award => price_of(prices, award))
}

spec fn price_of(prices: Map<Points, i128>, award: Int) -> Int {
  SpecMap.of(prices).get(award) else 0
}

proof fn weighed_grows(lower: [Int], higher: [Int], scale: Scale, weights: [Size]) {
  require lower.size == higher.size, every seat in 0..lower.size { lower[seat] <= higher[seat] }
  claim weighed(lower, scale, weights) <= weighed(higher, scale, weights)

  last = lower.size - 1
  if last >= 0 {
    weighed_grows(lower[..last], higher[..last], scale, weights)
    scaled_grows(scale, lower[last], higher[last])
  }
}

proof fn penalties_shrink(awards: [Int], scale: Scale, weights: [Size]) {
  require every award in awards { award <= 0 }
  claim weighed(awards, unscaled, weights) <= weighed(awards, scale, weights)

  last = awards.size - 1
  if last >= 0 {
    penalties_shrink(awards[..last], scale, weights)
    prove awards[last] <= scaled(scale, awards[last])
  }
}

pub proof fn weighed_in_parts(awards: [Int], scale: Scale, weights: [Size], first: Int, end: Int) {
  require 0 <= first <= end <= awards.size, end <= weights.size
  claim weighed(awards[..end], scale, weights)
    == weighed(awards[..first], scale, weights)
      + weighed(awards[first..end], scale, weights[first..end])
}
