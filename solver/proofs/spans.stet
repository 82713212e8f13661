part of spans

spec fn is_near_ends(spans: [Span], awards: [Int], above_low: Int, below_high: Int) -> Bool {
  awards.size == spans.size and above_low >= 0 and below_high >= 0 and every seat in 0..spans.size {
    spans[seat].high - below_high <= awards[seat] <= spans[seat].low + above_low
  }
}

// No one award is further from an end of its span than all of them are together.
proof fn near_ends(spans: [Span], awards: [Int]) {
  require covers(spans, awards)
  claim is_near_ends(
    spans,
    awards,
    awards.sum() - spans.sum(span => span.low),
    spans.sum(span => span.high) - awards.sum(),
  )

  last = spans.size - 1
  if last >= 0 { near_ends(spans[..last], awards[..last]) }
}

spec fn fixed_count(spans: [Span], prize: Int) -> Int {
  spans.count(span => span.low == prize and span.high == prize)
}

// Once the fixed seats before `end` have taken their prizes, any other seat's prize is still spare.
proof fn spare_for_seat(
  spans: [Span],
  awards: [Int],
  prizes: [Int],
  spare: [Int],
  end: Int,
  seat: Int,
) {
  require is_permutation(awards, prizes), covers(spans, awards)
  require 0 <= end <= spans.size,
    0 <= seat < spans.size,
    seat >= end or spans[seat].low != spans[seat].high
  require spare.count_of(awards[seat])
    == prizes.count_of(awards[seat]) - fixed_count(spans[..end], awards[seat])
  claim spare.has(awards[seat])

  prize = awards[seat]
  prove every n in 0..=spans.size {
    fixed_count(spans[..min(n, end)], prize) + Int(seat < n) <= awards[..n].count_of(prize)
  }

  permutation_count_of(awards, prizes, prize)
  count_of_positive(spare, prize)
}

proof fn takers(spans: [Span], awards: [Int], prizes: [Int], prize: Int) {
  require is_permutation(awards, prizes), covers(spans, awards)
  claim spans.count(span => span.low >= prize)
    <= prizes.count(other => other >= prize)
    <= spans.count(span => span.high >= prize)

  prove every n in 0..=spans.size {
    spans[..n].count(span => span.low >= prize)
      <= awards[..n].count(other => other >= prize)
      <= spans[..n].count(span => span.high >= prize)
  }
}
