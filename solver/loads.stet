// The least that each kind of contest hands out. A *load* is the scaled points of some seats, each
// counted with its own weight.

part proofs/loads

import ./limits { Points, Width, max_points, max_seats, max_total }
import ./scales { Scale, scaled, scaled_grows, unscaled }
import ./schedule { Rule }
import ./spans { Span, all_fit, covers }

// It's large so that a flow can divide it among a rival's points precisely.
pub const max_weight = 1 << 48
pub type Weight = Int where 0 <= it <= max_weight

// No result of the contest that fits the spans has a smaller load.
pub fn least_of(rule: Rule, spans: [Span], scale: Scale, weights: [Weight]) -> i128 {
  proved require rule.suits(spans.size) and weights.size == spans.size
  claim is_load_of(result, spans.size)
  claim every awards: List<Int> {
    if rule.allows(awards) and covers(spans, awards) { result <= weighed(awards, scale, weights) }
  }

  prove every awards: List<Int> {
    if covers(spans, awards) {
      weighed(spans.map(span => span.low), scale, weights) <= weighed(awards, scale, weights)
    }
  } by {
    weighed_grows(spans.map(span => span.low), awards, scale, weights)
  }

  prove every awards: List<Int> {
    if awards.all(award => award <= 0) {
      weighed(awards, unscaled, weights) <= weighed(awards, scale, weights)
    }
  } by {
    penalties_shrink(awards, scale, weights)
  }

  match rule {
    :listed(outcomes) => least_listed(outcomes, spans, scale, weights)
    :shared(total) if scale == unscaled => least_shared(total, spans, weights)
    // Shares that are rounded down have no fixed total, so only their low ends can be counted. But
    // rounding makes no share of a penalty worse.
    :shared(total) => {
      lows = load(spans.map(span => span.low), scale, weights)
      if total < 0 { max(lows, least_shared(total, spans, weights)) } else { lows }
    }
    :ranked(prizes) => least_ranked(prizes, spans, scale, weights)
  }
}

fn load(awards: [Points], scale: Scale, weights: [Weight]) -> i128 {
  proved require awards.size == weights.size <= max_seats
  claim result == weighed(awards, scale, weights) and is_load_of(result, awards.size)

  var total: i128 = 0
  for seat, award in awards {
    invariant is_load_of(total, seat)

    total += i128(weights[seat]) * scale.apply(award)
  }

  total
}

fn least_listed(outcomes: [List<Points>], spans: [Span], scale: Scale, weights: [Weight]) -> i128 {
  proved require 0 < spans.size <= max_seats and weights.size == spans.size
  proved require every outcome in outcomes { outcome.size == spans.size }
  claim is_load_of(result, spans.size)
  claim every outcome in outcomes {
    if covers(spans, outcome) { result <= weighed(outcome, scale, weights) }
  }

  var least = load_ceiling
  for outcome in outcomes {
    if all_fit(spans, outcome) { least = min(least, load(outcome, scale, weights)) }
  }

  least
}

// Stands for the least of no loads. It's more than any real load, and many can still be added up.
const load_ceiling: i128 = 1 << 100

// Every point is charged one price, and then each seat makes up the difference from its own weight
// as cheaply as it can. Any price gives a true limit.
fn least_shared(total: Points, spans: [Span], weights: [Weight]) -> i128 {
  proved require 0 < spans.size <= max_seats and weights.size == spans.size
  claim is_load_of(result, spans.size)
  claim every awards: List<Int> {
    if awards.sum() == total and covers(spans, awards) {
      result <= weighed(awards, unscaled, weights)
    }
  }

  unclaimed = total - spans.sum(span => span.low)
  price = marginal_weight(lightest_first(spans, weights), unclaimed, span => span.high - span.low)
  var least = i128(price) * total
  for seat, span in spans {
    invariant is_within(least, (seat + 1) * max_step)
    invariant every awards: List<Int> {
      if covers(spans, awards) {
        least <= weighed(awards[..seat], unscaled, weights) + price * (total - awards[..seat].sum())
      }
    }

    extra = i128(weights[seat]) - price

    least += extra * if extra >= 0 { span.low } else { span.high }
  }

  least
}

// The same, with a price for each prize.
fn least_ranked(prizes: [Points], spans: [Span], scale: Scale, weights: [Weight]) -> i128 {
  proved require prizes.size == spans.size <= max_seats and weights.size == spans.size
  claim is_load_of(result, spans.size)
  claim every awards: List<Int> {
    if is_permutation(awards, prizes) and covers(spans, awards) {
      result <= weighed(awards, scale, weights)
    }
  }

  prices = prize_prices(prizes, spans, scale, weights)
  var least: i128 = 0
  for at, prize in prizes {
    invariant least == priced(prizes[..at], prices) and is_within(least, at * max_price)

    least += prices[prize]
  }

  prove every awards: List<Int> {
    if is_permutation(awards, prizes) {
      priced(awards, prices) == priced(prizes, prices)
        and every award in awards { prices.has(award) }
    }
  }

  for seat, span in spans {
    invariant is_within(least, spans.size * max_price + seat * (max_price + max_step))
    invariant every awards: List<Int> {
      if is_permutation(awards, prizes) and covers(spans, awards) {
        least
          <= weighed(awards[..seat], scale, weights)
            + priced(prizes, prices)
            - priced(awards[..seat], prices)
      }
    }

    cheapest = cheapest_prize(prices, span, scale, weights[seat])

    least += cheapest
  }

  least
}

fn cheapest_prize(prices: Map<Points, i128>, span: Span, scale: Scale, weight: Weight) -> i128 {
  proved require every _, price in prices { is_within(price, max_price) }
  claim is_within(result, max_price + max_step)
  claim every prize, price in prices {
    if span.has(prize) { result <= weight * scaled(scale, prize) - price }
  }

  var cheapest = load_ceiling
  for prize, price in prices {
    if span.has(prize) {
      cheapest = min(cheapest, i128(weight) * scale.apply(prize) - price)
    }
  }

  cheapest
}

// Each step up from one prize to the next is priced by the last seat that has to take it.
fn prize_prices(
  prizes: [Points],
  spans: [Span],
  scale: Scale,
  weights: [Weight],
) -> Map<Points, i128> {
  proved require prizes.size == spans.size <= max_seats and weights.size == spans.size
  claim every prize in prizes { result.has(prize) }
  claim every _, price in result { is_within(price, max_price) }

  seats = lightest_first(spans, weights)
  var prices = Map<Points, i128>(), price: i128 = 0
  for at, prize in prizes {
    invariant is_within(price, at * max_step)

    if at > 0 and prize > prizes[at - 1] {
      unclaimed = prizes.size - at - spans.count(span => span.low >= prize)
      weight = marginal_weight(seats, unclaimed, span => Int(span.low < prize <= span.high))
      price += i128(weight) * (scale.apply(prize) - scale.apply(prizes[at - 1]))
    }

    prices[prize] = price
  }

  prices
}

fn lightest_first(spans: [Span], weights: [Weight]) -> List<(Weight, Span)> {
  proved require spans.size == weights.size
  claim result.size == spans.size

  List.filled_by(spans.size, seat => (weights[seat], spans[seat])).sorted_by(seat => seat.0)
}

// If the seats take what they can of an amount in turn, this is the weight of the one that ends it.
fn marginal_weight(seats: [(Weight, Span)], amount: Int, takes: fn(Span) -> Width) -> Weight {
  proved require seats.size <= max_seats and amount <= max_total

  var left = amount, marginal: Weight = 0
  for (weight, span) in seats {
    if left <= 0 { break }
    left -= takes(span)
    marginal = weight
  }

  marginal
}
