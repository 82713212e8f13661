// What each seat of a contest can still be awarded, given what's known about its other seats.

part proofs/spans

import ./limits { Points, Width, max_seats }
import ./schedule { Rule }

// An award from `low` to `high`, inclusive.
pub data Span { low: Points, high: Points }

pub fn Span.has(self, award: Int) -> Bool { @low <= award <= @high }

pub fn Span.width(self) -> Width { @high - @low }

pub fn Span.is_fixed(self) -> Bool { @low == @high }

pub spec fn covers(spans: [Span], awards: [Int]) -> Bool {
  awards.size == spans.size
    and every seat in 0..spans.size { spans[seat].low <= awards[seat] <= spans[seat].high }
}

pub fn all_fit(spans: [Span], awards: [Int]) -> Bool {
  proved require awards.size == spans.size
  claim result == covers(spans, awards)

  every seat, span in spans { span.has(awards[seat]) }
}

// A span that has everything that the rule can award.
pub fn widest(rule: Rule) -> Span {
  proved require rule.has_award()
  claim every awards: List<Int> {
    if rule.allows(awards) {
      every award in awards { result.low <= award <= result.high }
    }
  }

  match rule {
    :listed(outcomes) => around(outcomes.flat_map(outcome => outcome))
    :shared(total) => around([0, total])
    :ranked(prizes) => around(prizes)
  }
}

fn around(awards: [Points]) -> Span {
  proved require awards.size > 0

  (some(low), some(high)) = (awards.min(), awards.max()) else panic("a contest awards something")
  Span { low, high }
}

// Shrinks one contest's spans, without losing any result that the rule allows. Returns false if it
// finds that no result fits them.
pub fn tighten(rule: Rule, edit spans: [Span]) -> Bool {
  proved require rule.suits(spans.size)
  claim every awards: List<Int> {
    if rule.allows(awards) and covers(old spans, awards) { result and covers(spans, awards) }
  }

  match rule {
    :listed(outcomes) => tighten_listed(outcomes, edit spans)
    :shared(total) => tighten_shared(total, edit spans)
    :ranked(prizes) => tighten_ranked(prizes, edit spans) and has_takers(prizes, spans)
  }
}

fn tighten_listed(outcomes: [List<Points>], edit spans: [Span]) -> Bool {
  proved require every outcome in outcomes { outcome.size == spans.size }
  claim every outcome in outcomes {
    if covers(old spans, outcome) { result and covers(spans, outcome) }
  }

  fits = outcomes.map(outcome => all_fit(spans, outcome))
  for seat in 0..spans.size {
    var low = Int.max_value(), high = Int.min_value()
    for at, outcome in outcomes {
      if fits[at] {
        low = min(low, outcome[seat])
        high = max(high, outcome[seat])
      }
    }

    if low > high { return false }
    spans[seat] = Span { low, high }
  }

  true
}

// A seat gets whatever the other seats leave.
fn tighten_shared(total: Points, edit spans: [Span]) -> Bool {
  proved require spans.size <= max_seats
  claim every awards: List<Int> {
    if Rule.shared(total).allows(awards) and covers(old spans, awards) {
      result and covers(spans, awards)
    }
  }

  unclaimed = total - spans.sum(span => span.low)
  unused = spans.sum(span => span.high) - total

  if unclaimed < 0 or unused < 0 { return false }

  for seat in 0..spans.size {
    Span { low, high } = spans[seat]
    if low > high { return false }
    spans[seat] = Span { low: max(low, high - unused), high: min(high, low + unclaimed) }
  }

  true
}

// A seat can't get a prize that other seats have used up.
fn tighten_ranked(prizes: [Points], edit spans: [Span]) -> Bool {
  claim every awards: List<Int> {
    if Rule.ranked(prizes).allows(awards) and covers(old spans, awards) {
      result and covers(spans, awards)
    }
  }

  // How many there are of each prize. A large field has few different ones, since most get nothing.
  var spare = Map<Points, Int>()
  for prize in prizes { spare.increment(prize) }

  for at, span in spans {
    invariant every prize: Points {
      (spare.get(prize) else 0) == prizes.count_of(prize) - fixed_count(spans[..at], prize)
    }

    prove every awards: List<Int> {
      if is_permutation(awards, prizes) and covers(spans, awards) and span.is_fixed() {
        (spare.get(span.low) else 0) > 0
      }
    } by {
      spare_for_seat(spans, awards, prizes, at, at)
    }

    if not span.is_fixed() { continue }
    edit left = spare.get(span.low) else return false
    if left <= 0 { return false }
    left -= 1
  }

  for seat in 0..spans.size {
    span = spans[seat]
    if span.is_fixed() { continue }

    prove every awards: List<Int> {
      if is_permutation(awards, prizes) and covers(old spans, awards) {
        (spare.get(awards[seat]) else 0) > 0
      }
    } by {
      spare_for_seat(old spans, awards, prizes, spans.size, seat)
    }

    var low = Int.max_value(), high = Int.min_value()
    for prize, left in spare {
      invariant every seen, count in spare {
        if not _rest.has(seen) and count > 0 and span.has(seen) { low <= seen <= high }
      }

      if left > 0 and span.has(prize) {
        low = min(low, prize)
        high = max(high, prize)
      }
    }

    if low > high { return false }
    spans[seat] = Span { low, high }
  }

  true
}

// For each prize, there are enough that good for the seats that need one, and enough seats that can
// take those.
fn has_takers(prizes: [Int], spans: [Span]) -> Bool {
  claim every awards: List<Int> {
    if is_permutation(awards, prizes) and covers(spans, awards) { result }
  }

  for at, prize in prizes {
    if at > 0 and prize == prizes[at - 1] { continue }
    as_good = prizes.count(other => other >= prize)
    prove every awards: List<Int> {
      if is_permutation(awards, prizes) and covers(spans, awards) {
        spans.count(span => span.low >= prize) <= as_good <= spans.count(span => span.high >= prize)
      }
    } by {
      takers(spans, awards, prizes, prize)
    }

    if spans.count(span => span.low >= prize) > as_good { return false }
    if spans.count(span => span.high >= prize) < as_good { return false }
  }

  true
}
