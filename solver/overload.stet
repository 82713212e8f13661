// The counting argument that rules out a whole region at once: the contests have to hand out more
// points than the contestants can hold.
//
// Each contestant's points are counted with a weight. With weights of 0 and 1, this is the familiar
// "these teams still have to play each other, so one of them will pass you". The argument is sound
// for any weights and any scale, so it doesn't matter where they come from.

part proofs/overload

import ./limits { Points, Width, max_contestants, max_points, max_seats, max_total }
import ./race { Race }
import ./region { Region, gain_grows }
import ./schedule { Rule, gained, seats_before }
import ./spans { Span, all_fit, covers }

// Counts an award as `up / down` of itself, rounded down after adding `offset / down`. That shows,
// for one, that room for 5 points only holds two wins of 2.
pub data Scale { up: Size, down: Width, offset: Size = 0 }
  where up <= min(down, 2) and offset < down

pub const unscaled = Scale { up: 1, down: 1 }

// The scale that puts the ends of a span so many steps apart, and rounds neither of them.
pub fn Scale.across(span: Span, steps: Size) -> Scale {
  proved require 1 <= steps <= min(span.width(), 2)

  Scale { up: steps, down: span.width(), offset: (-steps * span.low).floor_mod(span.width()) }
}

pub fn Scale.apply(self, award: Points) -> Points {
  claim result == scaled(self, award)
  claim min(award, 0) <= result <= max(award, 0)

  // Most flows are unscaled, and a division is much of what a seat costs them.
  parts = @up * award + @offset
  if @down == 1 { parts } else { parts.floor_div(@down) }
}

// What rounding takes from an award, counted in parts of which `down` make a scaled point.
fn Scale.waste(self, award: Points) -> Width {
  claim result == wasted(self, award) and result.abs() < @down

  (@up * award + @offset).floor_mod(@down) - @offset
}

// A total, less a start, and with up to a point from the rounding of each seat.
const max_held = max_total + max_points + 1 + max_seats
type Held = Int where -max_held <= it <= max_held

// It's large so that a flow can divide it among a rival's points precisely.
pub const max_weight = 1 << 48
pub type Weight = Int where 0 <= it <= max_weight

// The most scaled points that a contestant can gain, on each side of `who`.
pub data Hold { if_behind: Held, if_ahead: Held }

pub fn holds(race: Race, region: Region, scale: Scale) -> List<Hold> {
  proved require region.is_for(race)
  claim result.size == race.start.size
  claim every awards: List<Int> {
    if race.schedule.allows(awards) and region.has(race, awards) {
      every rival in 0..result.size { is_held(result[rival], race, scale, awards, rival) }
    }
  }

  ceiling = region.ceiling(race)
  highs: List<Points> = region.spans.map(span => scale.apply(span.high))
  most = race.schedule.totals(List.filled(race.start.size, 0), highs)
  wastes = sure_waste(race, scale)
  prove every awards: List<Int> {
    every rival in 0..most.size {
      if region.has(race, awards) { scaled_gain(race, scale, awards, rival) <= most[rival] }
    }
  } by {
    gain_grows(race.schedule.owners, awards.map(award => scaled(scale, award)), highs, rival)
  }

  List.filled_by(most.size, rival => {
    Hold {
      if_behind: scale.fitting(ceiling - race.start[rival], wastes[rival]),
      if_ahead: most[rival],
    }
  })
}

// The most scaled points that fit in a gain, if its awards lose at least so much to rounding.
fn Scale.fitting(self, gain: Int, waste: Int) -> Held {
  proved require gain.abs() <= max_held - max_seats and waste.abs() <= max_seats * @down
  claim every points: Int {
    every gained: Int {
      if @down * points + waste <= @up * gained and gained <= gain { points <= result }
    }
  }

  (@up * gain - waste).floor_div(@down)
}

// What rounding takes from each contestant, whatever the results. Halving a win of 1 and a loss of
// -1 takes as much from either, and so leaves no room to spare.
fn sure_waste(race: Race, scale: Scale) -> List<Int> {
  claim result.size == race.start.size
  claim every waste in result { waste.abs() <= max_seats * scale.down }
  claim every awards: List<Int> {
    if race.schedule.allows(awards) { are_wasted(result, race, scale, awards) }
  }

  var wastes = List.filled(race.start.size, 0)
  for at, contest in race.schedule.contests {
    invariant are_wasted_before(wastes, race, scale, seats_before(race.schedule.contests, at))

    waste = least_waste(contest.rule, contest.end - contest.first, scale)
    for seat in contest.first..contest.end {
      invariant are_wasted_before(wastes, race, scale, seat)

      wastes[race.schedule.owners[seat]] += waste
    }
  }

  wastes
}

fn least_waste(rule: Rule, seats: Size, scale: Scale) -> Width {
  claim result.abs() <= scale.down
  claim every awards: List<Int> {
    if rule.allows(awards) and awards.size == seats {
      every award in awards { result <= wasted(scale, award) }
    }
  }

  if scale == unscaled { return 0 }

  var least = scale.down
  match rule {
    :listed(outcomes) => for outcome in outcomes {
      for award in outcome { least = min(least, scale.waste(award)) }
      if least == -scale.offset { break }
    }
    :shared(total) => least = if seats == 1 { scale.waste(total) } else { -scale.offset }
    :ranked(prizes) => for prize in prizes { least = min(least, scale.waste(prize)) }
  }

  least
}

// If this is true, no ending in the region leaves at most `quota` rivals ahead.
pub fn is_overloaded(
  race: Race,
  quota: Int,
  region: Region,
  scale: Scale,
  weights: [Weight],
) -> Bool {
  proved require region.is_for(race) and weights.size == race.start.size
  proved require region.ahead_count() <= quota <= race.start.size
  claim every awards: List<Int> {
    if race.is_solved_by(awards, quota) and region.has(race, awards) { not result }
  }

  least_load(race, region, scale, weights) > capacity(race, quota, region, scale, weights)
}

// The most weighted points that the contestants can hold between them. Each one who's ahead pays a
// toll, and the tolls for a full quota are paid back, so any toll gives a true limit.
fn capacity(race: Race, quota: Int, region: Region, scale: Scale, weights: [Weight]) -> i128 {
  proved require region.is_for(race) and weights.size == race.start.size
  proved require region.ahead_count() <= quota <= race.start.size
  claim every awards: List<Int> {
    if race.is_solved_by(awards, quota) and region.has(race, awards) {
      held_by(race, scale, weights, awards, weights.size) <= result
    }
  }

  limits = holds(race, region, scale)
  toll = max(best_toll(quota, region, limits, weights), 0)
  var total = toll * quota
  prove 0 <= total <= 2 * max_holding * max_contestants
  for rival, limit in limits {
    invariant -3 * max_holding * rival <= total - toll * quota <= max_holding * rival
    invariant every awards: List<Int> {
      if race.schedule.allows(awards) and region.has(race, awards) {
        held_by(race, scale, weights, awards, rival)
            + toll * (quota - range_list(0, rival).count(other => race.is_ahead(awards, other)))
          <= total
      }
    }

    if_behind = i128(weights[rival]) * limit.if_behind
    if_ahead = i128(weights[rival]) * limit.if_ahead - toll
    prove is_within(if_behind, max_holding) and is_within(if_ahead + toll, max_holding)
    prove every awards: List<Int> {
      if race.schedule.allows(awards) and region.has(race, awards) {
        weights[rival] * scaled_gain(race, scale, awards, rival)
          <= if race.is_ahead(awards, rival) { if_ahead + toll } else { if_behind }
      }
    }

    total += match region.sides[rival] {
      :behind => if_behind
      :ahead => if_ahead
      :either => max(if_behind, if_ahead)
    }
  }

  total
}

// The limit is tightest when going ahead is worth the toll to just as many as the quota allows.
fn best_toll(quota: Int, region: Region, limits: [Hold], weights: [Weight]) -> i128 {
  proved require region.sides.size == limits.size == weights.size and region.ahead_count() <= quota
  claim result <= 2 * max_holding

  var gains = List<i128>()
  for rival, limit in limits {
    if region.sides[rival] is :either {
      gains.push(i128(weights[rival]) * (limit.if_ahead - limit.if_behind))
    }
  }

  gains.sort()
  spare = quota - region.ahead_count()
  if spare < gains.size { gains[gains.size - 1 - spare] } else { 0 }
}

// The fewest weighted points that the contests can hand out.
fn least_load(race: Race, region: Region, scale: Scale, weights: [Weight]) -> i128 {
  proved require region.is_for(race) and weights.size == race.start.size
  claim every awards: List<Int> {
    if race.schedule.allows(awards) and covers(region.spans, awards) {
      result <= held_by(race, scale, weights, awards, weights.size)
    }
  }

  seat_weights: List<Weight> = race.schedule.owners.map(owner => weights[owner])
  var total: i128 = 0
  for at, contest in race.schedule.contests {
    invariant is_load_of(total, seats_before(race.schedule.contests, at))
    invariant every awards: List<Int> {
      if race.schedule.allows(awards) and covers(region.spans, awards) {
        total <= weighed(awards[..seats_before(race.schedule.contests, at)], scale, seat_weights)
      }
    }

    (first, end) = (contest.first, contest.end)
    prove every awards: List<Int> {
      if race.schedule.allows(awards) and covers(region.spans, awards) {
        covers(region.spans[first..end], awards[first..end])
          and weighed(awards[..end], scale, seat_weights)
            == weighed(awards[..first], scale, seat_weights)
              + weighed(awards[first..end], scale, seat_weights[first..end])
      }
    } by {
      weighed_in_parts(awards, scale, seat_weights, first, end)
    }

    total += least_of(contest.rule, region.spans[first..end], scale, seat_weights[first..end])
  }

  prove every awards: List<Int> {
    if race.schedule.allows(awards) {
      weighed(awards, scale, seat_weights) == held_by(race, scale, weights, awards, weights.size)
    }
  } by {
    weighed_by_contestant(race, scale, weights, seat_weights, awards)
  }

  total
}

fn least_of(rule: Rule, spans: [Span], scale: Scale, weights: [Weight]) -> i128 {
  proved require rule.suits(spans.size) and weights.size == spans.size
  claim is_load_of(result, spans.size)
  claim every awards: List<Int> {
    if rule.allows(awards) and covers(spans, awards) { result <= weighed(awards, scale, weights) }
  }

  prove every awards: List<Int> {
    if covers(spans, awards) {
      weighed(spans.map(span => span.low), scale, weights) <= weighed(awards, scale, weights)
    }
  } by {
    weighed_grows(spans.map(span => span.low), awards, scale, weights)
  }

  prove every awards: List<Int> {
    if awards.all(award => award <= 0) {
      weighed(awards, unscaled, weights) <= weighed(awards, scale, weights)
    }
  } by {
    penalties_shrink(awards, scale, weights)
  }

  match rule {
    :listed(outcomes) => least_listed(outcomes, spans, scale, weights)
    :shared(total) if scale == unscaled => least_shared(total, spans, weights)
    // Shares that are rounded down have no fixed total, so only their low ends can be counted. But
    // rounding makes no share of a penalty worse.
    :shared(total) => {
      lows = load(spans.map(span => span.low), scale, weights)
      if total < 0 { max(lows, least_shared(total, spans, weights)) } else { lows }
    }
    :ranked(prizes) => least_ranked(prizes, spans, scale, weights)
  }
}

fn load(awards: [Points], scale: Scale, weights: [Weight]) -> i128 {
  proved require awards.size == weights.size <= max_seats
  claim result == weighed(awards, scale, weights) and is_load_of(result, awards.size)

  var total: i128 = 0
  for seat, award in awards {
    invariant is_load_of(total, seat)

    total += i128(weights[seat]) * scale.apply(award)
  }

  total
}

fn least_listed(outcomes: [List<Points>], spans: [Span], scale: Scale, weights: [Weight]) -> i128 {
  proved require 0 < spans.size <= max_seats and weights.size == spans.size
  proved require every outcome in outcomes { outcome.size == spans.size }
  claim is_load_of(result, spans.size)
  claim every outcome in outcomes {
    if covers(spans, outcome) { result <= weighed(outcome, scale, weights) }
  }

  var least = load_ceiling
  for outcome in outcomes {
    if all_fit(spans, outcome) { least = min(least, load(outcome, scale, weights)) }
  }

  least
}

// Stands for the least of no loads. It's more than any real load, and many can still be added up.
const load_ceiling: i128 = 1 << 100

// Every point is charged one price, and then each seat makes up the difference from its own weight
// as cheaply as it can. Any price gives a true limit.
fn least_shared(total: Points, spans: [Span], weights: [Weight]) -> i128 {
  proved require 0 < spans.size <= max_seats and weights.size == spans.size
  claim is_load_of(result, spans.size)
  claim every awards: List<Int> {
    if awards.sum() == total and covers(spans, awards) {
      result <= weighed(awards, unscaled, weights)
    }
  }

  unclaimed = total - spans.sum(span => span.low)
  price = marginal_weight(lightest_first(spans, weights), unclaimed, span => span.high - span.low)
  var least = i128(price) * total
  for seat, span in spans {
    invariant is_within(least, (seat + 1) * max_step)
    invariant every awards: List<Int> {
      if covers(spans, awards) {
        least <= weighed(awards[..seat], unscaled, weights) + price * (total - awards[..seat].sum())
      }
    }

    extra = i128(weights[seat]) - price

    least += extra * if extra >= 0 { span.low } else { span.high }
  }

  least
}

// The same, with a price for each prize.
fn least_ranked(prizes: [Points], spans: [Span], scale: Scale, weights: [Weight]) -> i128 {
  proved require prizes.size == spans.size <= max_seats and weights.size == spans.size
  claim is_load_of(result, spans.size)
  claim every awards: List<Int> {
    if is_permutation(awards, prizes) and covers(spans, awards) {
      result <= weighed(awards, scale, weights)
    }
  }

  prices = prize_prices(prizes, spans, scale, weights)
  var least: i128 = 0
  for at, prize in prizes {
    invariant least == priced(prizes[..at], prices) and is_within(least, at * max_price)

    least += prices[prize]
  }

  prove every awards: List<Int> {
    if is_permutation(awards, prizes) {
      priced(awards, prices) == priced(prizes, prices)
        and every award in awards { prices.has(award) }
    }
  }

  for seat, span in spans {
    invariant is_within(least, spans.size * max_price + seat * (max_price + max_step))
    invariant every awards: List<Int> {
      if is_permutation(awards, prizes) and covers(spans, awards) {
        least
          <= weighed(awards[..seat], scale, weights)
            + priced(prizes, prices)
            - priced(awards[..seat], prices)
      }
    }

    cheapest = cheapest_prize(prices, span, scale, weights[seat])

    least += cheapest
  }

  least
}

fn cheapest_prize(prices: Map<Points, i128>, span: Span, scale: Scale, weight: Weight) -> i128 {
  proved require every _, price in prices { is_within(price, max_price) }
  claim is_within(result, max_price + max_step)
  claim every prize, price in prices {
    if span.has(prize) { result <= weight * scaled(scale, prize) - price }
  }

  var cheapest = load_ceiling
  for prize, price in prices {
    if span.has(prize) {
      cheapest = min(cheapest, i128(weight) * scale.apply(prize) - price)
    }
  }

  cheapest
}

// Each step up from one prize to the next is priced by the last seat that has to take it.
fn prize_prices(
  prizes: [Points],
  spans: [Span],
  scale: Scale,
  weights: [Weight],
) -> Map<Points, i128> {
  proved require prizes.size == spans.size <= max_seats and weights.size == spans.size
  claim every prize in prizes { result.has(prize) }
  claim every _, price in result { is_within(price, max_price) }

  seats = lightest_first(spans, weights)
  var prices = Map<Points, i128>(), price: i128 = 0
  for at, prize in prizes {
    invariant is_within(price, at * max_step)

    if at > 0 and prize > prizes[at - 1] {
      unclaimed = prizes.size - at - spans.count(span => span.low >= prize)
      weight = marginal_weight(seats, unclaimed, span => Int(span.low < prize <= span.high))
      price += i128(weight) * (scale.apply(prize) - scale.apply(prizes[at - 1]))
    }

    prices[prize] = price
  }

  prices
}

fn lightest_first(spans: [Span], weights: [Weight]) -> List<(Weight, Span)> {
  proved require spans.size == weights.size
  claim result.size == spans.size

  List.filled_by(spans.size, seat => (weights[seat], spans[seat])).sorted_by(seat => seat.0)
}

// If the seats take what they can of an amount in turn, this is the weight of the one that ends it.
fn marginal_weight(seats: [(Weight, Span)], amount: Int, takes: fn(Span) -> Width) -> Weight {
  proved require seats.size <= max_seats and amount <= max_total

  var left = amount, marginal: Weight = 0
  for (weight, span) in seats {
    if left <= 0 { break }
    left -= takes(span)
    marginal = weight
  }

  marginal
}
