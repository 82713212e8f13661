part of meetings

// In one contest, whatever a seat gets below its low, the own seat gets above its own.
spec fn are_joint(lows: [Int], awards: [Int], own_seat: Size?) -> Bool {
  lows.size == awards.size and every seat in 0..lows.size {
    if own_seat is some(own) {
      own < lows.size
        and lows[own] <= awards[own]
        and lows[seat] + lows[own] <= awards[seat] + awards[own]
    } else {
      lows[seat] <= awards[seat]
    }
  }
}

spec fn joint_gain(rivalry: Rivalry, awards: [Int], rival: Int) -> Int {
  gained(rivalry.schedule.owners, awards, rival) + rivalry.haul(awards)
}

// A contestant gains from a contest just what their one seat in it gets.
proof fn gain_in_contest(owners: [Size], awards: [Int], first: Int, end: Int, contestant: Int) {
  require 0 <= first <= end <= awards.size, end <= owners.size
  require every later in first..end {
    every earlier in first..later { owners[earlier] != owners[later] }
  }

  spec gain =
    gained(owners, awards[..end], contestant) - gained(owners, awards[..first], contestant)
  claim every seat in first..end {
    if owners[seat] == contestant { gain == awards[seat] }
  }

  claim gain == 0 or any seat in first..end { owners[seat] == contestant }

  if end > first { gain_in_contest(owners, awards, first, end - 1, contestant) }
}

proof fn joint_gain_grows(rivalry: Rivalry, lows: [Int], awards: [Int], first: Int, rival: Int) {
  spec (owners, end) = (rivalry.schedule.owners, lows.size)

  require 0 <= first <= end <= awards.size, end <= owners.size, are_distinct(owners[first..end])
  require are_joint(lows[first..end], awards[first..end], owners[first..end].find(rivalry.who))
  require joint_gain(rivalry, lows[..first], rival) <= joint_gain(rivalry, awards[..first], rival)

  claim joint_gain(rivalry, lows, rival) <= joint_gain(rivalry, awards[..end], rival)

  gain_in_contest(owners, lows, first, end, rival)
  gain_in_contest(owners, lows, first, end, rivalry.who)
  gain_in_contest(owners, awards, first, end, rival)
  gain_in_contest(owners, awards, first, end, rivalry.who)
}
