part of region

// Larger awards give a contestant more, by at least the difference in any one of their seats.
pub proof fn gain_grows(owners: [Size], lower: [Int], higher: [Int], contestant: Int) {
  require lower.size == higher.size, lower.size <= owners.size
  require every seat in 0..lower.size { lower[seat] <= higher[seat] }

  spec growth = gained(owners, higher, contestant) - gained(owners, lower, contestant)
  claim growth >= 0
  claim every seat in 0..lower.size {
    if owners[seat] == contestant { higher[seat] - lower[seat] <= growth }
  }

  last = lower.size - 1
  if last >= 0 {
    gain_grows(owners, lower[..last], higher[..last], contestant)
  }
}

// Each rival who's behind has room, and none of their seats gains more than that.
pub spec fn keeps_to(rooms: [Int], spans: [Span], rivalry: Rivalry, awards: [Int]) -> Bool {
  owners = rivalry.schedule.owners
  spans.size == owners.size
    and awards.size == owners.size
    and (every rival in 0..rooms.size { rivalry.is_ahead(awards, rival) or rooms[rival] >= 0 })
    and every seat in 0..owners.size {
      if owners[seat] < rooms.size and not rivalry.is_ahead(awards, owners[seat]) {
        awards[seat] <= spans[seat].low + rooms[owners[seat]]
      }
    }
}

proof fn rooms_are_kept_to(
  rooms: [Int],
  spans: [Span],
  lows: [Int],
  ceiling: Int,
  rivalry: Rivalry,
  awards: [Int],
) {
  require covers(spans, awards),
    lows == spans.map(span => span.low),
    awards.size == rivalry.schedule.owners.size
  require rivalry.total(awards, rivalry.who) <= ceiling
  require every rival in 0..rooms.size { rooms[rival] == ceiling - rivalry.total(lows, rival) }
  claim keeps_to(rooms, spans, rivalry, awards)

  owners = rivalry.schedule.owners
  prove every rival in 0..rooms.size {
    rivalry.total(lows, rival) <= rivalry.total(awards, rival)
  } by {
    gain_grows(owners, lows, awards, rival)
  }

  prove every seat in 0..owners.size {
    awards[seat] - lows[seat]
      <= rivalry.total(awards, owners[seat]) - rivalry.total(lows, owners[seat])
  } by {
    gain_grows(owners, lows, awards, owners[seat])
  }
}

// Among the first `count` contestants, at least those marked ahead are ahead. If that's as many as
// there are, nobody else is.
spec fn counts_all_ahead(sides: [Side], rivalry: Rivalry, awards: [Int], count: Int) -> Bool {
  if not 0 <= count <= sides.size { return false }
  marked = sides[..count].count(side => side is :ahead)
  actual = range_list(0, count).count(rival => rivalry.is_ahead(awards, rival))
  marked < actual
    or (marked == actual and every rival in 0..count {
      sides[rival] is :ahead or not rivalry.is_ahead(awards, rival)
    })
}

proof fn ahead_are_counted(sides: [Side], rivalry: Rivalry, awards: [Int], count: Int) {
  require are_right(sides, rivalry, awards), 0 <= count <= sides.size
  claim counts_all_ahead(sides, rivalry, awards, count)

  if count > 0 { ahead_are_counted(sides, rivalry, awards, count - 1) }
}
