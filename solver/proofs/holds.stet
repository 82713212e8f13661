part of holds

pub spec fn scaled_gain(race: Race, scale: Scale, awards: [Int], contestant: Int) -> Int {
  gained(race.schedule.owners, awards.map(award => scaled(scale, award)), contestant)
}

pub spec fn is_held(hold: Hold, race: Race, scale: Scale, awards: [Int], rival: Int) -> Bool {
  scaled_gain(race, scale, awards, rival)
    <= if race.is_ahead(awards, rival) { hold.if_ahead } else { hold.if_behind }
}

// Rounding takes at least this much from each contestant.
spec fn are_wasted(wastes: [Int], race: Race, scale: Scale, awards: [Int]) -> Bool {
  every rival, waste in wastes {
    scale.down * scaled_gain(race, scale, awards, rival) + waste
      <= scale.up * gained(race.schedule.owners, awards, rival)
  }
}

// It does so in the first so many seats, whatever the results.
spec fn are_wasted_before(wastes: [Int], race: Race, scale: Scale, seats: Int) -> Bool {
  wastes.size == race.start.size
    and (every waste in wastes { waste.abs() <= seats * scale.down })
    and every awards: List<Int> {
      if race.schedule.allows(awards) {
        0 <= seats <= awards.size and are_wasted(wastes, race, scale, awards[..seats])
      }
    }
}
