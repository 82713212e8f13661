part of overload

// The most weighted points that one contestant can hold, which are kept in 128 bits.
const max_holding = i128(max_weight) * max_held

// The weighted points that the first `count` contestants get.
spec fn held_by(rivalry: Rivalry, scale: Scale, weights: [Size], awards: [Int], count: Int) -> Int {
  if not 0 < count <= weights.size { return 0 }
  held_by(rivalry, scale, weights, awards, count - 1)
    + weights[count - 1] * scaled_gain(rivalry, scale, awards, count - 1)
}

proof fn last_seat_gain(rivalry: Rivalry, scale: Scale, awards: [Int], contestant: Int) {
  require 0 < awards.size <= rivalry.schedule.owners.size

  spec seat = awards.size - 1
  claim scaled_gain(rivalry, scale, awards, contestant)
    == scaled_gain(rivalry, scale, awards[..seat], contestant)
      + if rivalry.schedule.owners[seat] == contestant { scaled(scale, awards[seat]) } else { 0 }
}

proof fn last_seat_held(
  rivalry: Rivalry,
  scale: Scale,
  weights: [Size],
  awards: [Int],
  count: Int,
) {
  require 0 < awards.size <= rivalry.schedule.owners.size, 0 <= count <= weights.size

  spec seat = awards.size - 1
  spec owner = rivalry.schedule.owners[seat]
  claim held_by(rivalry, scale, weights, awards, count)
    == held_by(rivalry, scale, weights, awards[..seat], count)
      + if owner < count { weights[owner] * scaled(scale, awards[seat]) } else { 0 }

  if count > 0 {
    last_seat_held(rivalry, scale, weights, awards, count - 1)
    last_seat_gain(rivalry, scale, awards, count - 1)
  }
}

// What the seats are awarded is what the contestants get.
proof fn weighed_by_contestant(
  rivalry: Rivalry,
  scale: Scale,
  weights: [Size],
  seat_weights: [Size],
  awards: [Int],
) {
  require awards.size <= seat_weights.size, seat_weights.size == rivalry.schedule.owners.size
  require every seat, owner in rivalry.schedule.owners {
    owner < weights.size and seat_weights[seat] == weights[owner]
  }

  claim weighed(awards, scale, seat_weights)
    == held_by(rivalry, scale, weights, awards, weights.size)

  if awards.size == 0 {
    prove every count in 0..=weights.size { held_by(rivalry, scale, weights, awards, count) == 0 }
  } else {
    weighed_by_contestant(rivalry, scale, weights, seat_weights, awards[..awards.size - 1])
    last_seat_held(rivalry, scale, weights, awards, weights.size)
  }
}
