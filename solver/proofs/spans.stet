part of spans

spec fn fixed_count(spans: [Span], prize: Int) -> Int {
  spans.count(span => span.low == prize and span.high == prize)
}

// Once the fixed seats before `end` have taken their prizes, any other seat's prize is still spare.
proof fn spare_for_seat(spans: [Span], awards: [Int], prizes: [Int], end: Int, seat: Int) {
  require is_permutation(awards, prizes), covers(spans, awards)
  require 0 <= end <= spans.size,
    0 <= seat < spans.size,
    seat >= end or spans[seat].low != spans[seat].high
  claim fixed_count(spans[..end], awards[seat]) < prizes.count_of(awards[seat])

  prize = awards[seat]
  prove every n in 0..=spans.size {
    fixed_count(spans[..min(n, end)], prize) + Int(seat < n) <= awards[..n].count_of(prize)
  }

  permutation_count_of(awards, prizes, prize)
}

proof fn takers(spans: [Span], awards: [Int], prizes: [Int], prize: Int) {
  require is_permutation(awards, prizes), covers(spans, awards)
  claim spans.count(span => span.low >= prize)
    <= prizes.count(other => other >= prize)
    <= spans.count(span => span.high >= prize)

  prove every n in 0..=spans.size {
    spans[..n].count(span => span.low >= prize)
      <= awards[..n].count(other => other >= prize)
      <= spans[..n].count(span => span.high >= prize)
  }
}
