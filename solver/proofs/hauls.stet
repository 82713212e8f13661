part of hauls

// Each entry's award is one of its options.
spec fn are_met(entries: [Entry], awards: [Int]) -> Bool {
  every entry in entries {
    entry.seat < awards.size and is_in(entry.options, awards[entry.seat])
  }
}

spec fn won_in(entries: [Entry], awards: [Int]) -> Int {
  entries.sum(entry => awards.get(entry.seat) else 0)
}

// These are the entries among the first so many seats.
spec fn are_entries(entries: [Entry], rivalry: Rivalry, spans: [Span], seats: Int) -> Bool {
  entries.size <= seats
    and (every entry in entries { entry.is_for(rivalry) })
    and every awards: List<Int> {
      if rivalry.schedule.allows(awards) and covers(spans, awards) {
        seats <= awards.size
          and are_met(entries, awards)
          and won_in(entries, awards) == rivalry.haul(awards[..seats])
      }
    }
}

// The wider runs have all that the others do, and reach no further from zero.
spec fn stands_for(wider: [Run], runs: [Run]) -> Bool {
  (every haul: Int {
    if is_in(runs, haul) { is_in(wider, haul) }
  })
    and every seats: Int {
      if are_from(runs, seats) { are_from(wider, seats) }
    }
}

spec fn divides(unit: Int, number: Int) -> Bool {
  number == 0 or (unit >= 1 and number % unit == 0)
}

// What a unit has to divide, to suit one of the options.
spec fn Entry.step(self, at: Int) -> Int {
  option = @options.get(at) else return 0
  if option.low < option.high { 1 } else { option.low - @options[0].low }
}

spec fn Entry.is_divided_by(self, unit: Int, count: Int) -> Bool {
  every at in 0..count { divides(unit, @step(at)) }
}

// Each of the entry's options is a whole number of units away from its first.
spec fn Entry.keeps_to(self, unit: Int) -> Bool {
  unit >= 1 and every option in @options {
    unit == 1 or (option.low >= option.high and (option.low - @options[0].low) % unit == 0)
  }
}

proof fn multiples_add_up(a: Int, b: Int, unit: Int) {
  require unit >= 1, a % unit == 0, b % unit == 0
  claim (a + b) % unit == 0
}

// Rounding toward a haul that's a whole number of units from the base doesn't pass it.
proof fn rounding_keeps(haul: Int, base: Int, unit: Int, limit: Int) {
  require unit >= 1, (haul - base) % unit == 0
  claim if limit <= haul { limit + (base - limit).floor_mod(unit) <= haul }
  claim if haul <= limit { haul <= limit - (limit - base).floor_mod(unit) }
}
