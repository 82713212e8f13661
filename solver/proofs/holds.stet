part of holds

pub spec fn scaled_gain(rivalry: Rivalry, scale: Scale, awards: [Int], contestant: Int) -> Int {
  gained(rivalry.schedule.owners, awards.map(award => scaled(scale, award)), contestant)
}

pub spec fn is_held(hold: Hold, rivalry: Rivalry, scale: Scale, awards: [Int], rival: Int) -> Bool {
  scaled_gain(rivalry, scale, awards, rival)
    <= if rivalry.is_ahead(awards, rival) { hold.if_ahead } else { hold.if_behind }
}

// Rounding takes at least this much from each contestant.
spec fn are_wasted(wastes: [Int], rivalry: Rivalry, scale: Scale, awards: [Int]) -> Bool {
  every rival, waste in wastes {
    scale.down * scaled_gain(rivalry, scale, awards, rival) + waste
      <= scale.up * gained(rivalry.schedule.owners, awards, rival)
  }
}

// It does so in the first so many seats, whatever the results.
spec fn are_wasted_before(wastes: [Int], rivalry: Rivalry, scale: Scale, seats: Int) -> Bool {
  wastes.size == rivalry.start.size
    and (every waste in wastes { waste.abs() <= seats * scale.down })
    and every awards: List<Int> {
      if rivalry.schedule.allows(awards) {
        0 <= seats <= awards.size and are_wasted(wastes, rivalry, scale, awards[..seats])
      }
    }
}
