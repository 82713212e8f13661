// The flow calculation. It treats each contest as a pool of points that its entrants may split in
// any way, and pours those into the contestants so that as few as possible overflow.
//
// That's exact for a contest that shares out a fixed total freely. For any other it's too generous,
// so a flow that fails still rules a region out, and one that works is only a hint.

import ./holds { holds }
import ./limits { Points, Width, max_points, max_seats }
import ./loads { Weight, max_weight }
import ./pools { Pools }
import ./region { Region }
import ./rivalry { Rivalry }
import ./scales { Scale, unscaled }
import ./schedule { Contest, seats_before }
import ./spans { Span, all_fit }

pub data Flow {
  scale: Scale,
  // The scaled points that each seat was given.
  amounts: List<Points>,
  // The rivals who could be on either side, and were given too much to stay behind.
  overflowing: List<Size>,
  // The weights that make the strongest case that the region is overloaded, unless it all fitted.
  weights: List<Weight>?,
}

pub spec fn Flow.is_for(self, rivalry: Rivalry) -> Bool {
  @amounts.size == rivalry.schedule.owners.size
    and (every rival in @overflowing { rival < rivalry.start.size })
    and if @weights is some(weights) { weights.size == rivalry.start.size }
}

// How much `who` takes: all that they can, or no more than brings them to the region's ceiling.
pub type Intake = unlimited | up_to_ceiling

// How much more a rival could take by going ahead.
type Extra = Size where it > 0

// What it costs to let one rival ahead.
const place_price = max_weight

// The region has to be narrowed first. Then no pool or room is negative, and no seat is given more
// than its span. That isn't proved, so amounts are kept in range here: at worst, it's bad advice.
pub fn pour(rivalry: Rivalry, region: Region, scale: Scale, intake: Intake) -> Flow {
  proved require region.is_for(rivalry)
  claim result.is_for(rivalry)

  var pools = Pools(rivalry.start.size, seats: region.spans.size)
  for at, contest in rivalry.schedule.contests {
    invariant pools.left <= 2 * max_points * seats_before(rivalry.schedule.contests, at)

    add_contest(edit pools, contest, rivalry.schedule.owners, region.spans, scale)
  }

  // The pools only have what the seats can gain above their low ends.
  var amounts: List<Points> = region.spans.map(span => scale.apply(span.low))
  floors = rivalry.schedule.totals(List.filled(rivalry.start.size, 0), amounts)
  limits = holds(rivalry, region, scale)

  // Everyone's room is measured against the most that `who` can get, so `who` has to go first.
  own_room = max(limits[rivalry.who].if_behind - floors[rivalry.who], 0)
  _ = pools.fill(rivalry.who, if intake is :unlimited { pools.left } else { own_room }, price: 0)
  var extras = List<(Size, Extra)>()
  for rival, limit in limits {
    invariant every entry in extras { entry.0 < rivalry.start.size }

    if rival == rivalry.who { continue }

    most = if region.sides[rival] is :ahead { limit.if_ahead } else { limit.if_behind }
    _ = pools.fill(rival, max(most - floors[rival], 0), price: 0)
    if region.sides[rival] is :either and limit.if_ahead > most {
      extras.push((rival, limit.if_ahead - most))
    }
  }

  // Whatever is left goes first to the rivals who could take the most by going ahead.
  has_fitted = pools.left == 0
  var overflowing = List<Size>(), price: Weight = 0
  for (rival, extra) in extras.sorted_by(entry => -entry.1) {
    if pools.left == 0 { break }
    price = place_price / extra
    if pools.fill(rival, pools.left, price) > 0 { overflowing.push(rival) }
  }

  for pipe in pools.pipes {
    amounts[pipe.seat] = min(amounts[pipe.seat] + pipe.flow, max_points)
  }

  Flow {
    scale,
    amounts,
    overflowing,
    weights: if has_fitted { none } else { cut_weights(pools, price) },
  }
}

// If some points had nowhere to go, these mark the minimum cut. Otherwise they're what one more
// point would have cost at each contestant.
fn cut_weights(pools: Pools, last_price: Weight) -> List<Weight> {
  claim result.size == pools.contestants()

  if pools.left > 0 { return pools.cut_off_at.map(price => Int(price is none)) }

  pools.cut_off_at.map(price => price else last_price)
}

fn add_contest(
  edit pools: Pools,
  contest: Contest,
  owners: [Size],
  all_spans: [Span],
  scale: Scale,
) {
  proved require contest.end <= owners.size and owners.size == pools.seats
  proved require every owner in owners { owner < pools.contestants() }
  proved require all_spans.size == owners.size and contest.rule.suits(contest.end - contest.first)
  proved require pools.left <= 2 * max_points * max_seats
  claim pools.seats == old pools.seats and pools.contestants() == (old pools).contestants()
  claim pools.left <= old pools.left + 2 * max_points * (contest.end - contest.first)

  spans = all_spans[contest.first..contest.end]
  match contest.rule {
    :listed(outcomes) => {
      var least = spans.sum(span => scale.apply(span.high))
      for outcome in outcomes {
        if all_fit(spans, outcome) { least = min(least, outcome.sum(award => scale.apply(award))) }
      }

      pools.add_pool(max(least - spans.sum(span => scale.apply(span.low)), 0))
      connect(edit pools, contest, owners, spans, span => scaled_width(span, scale))
    }
    :shared(total) => {
      // Rounding may take all of a share, but makes no share of a penalty worse.
      least = if scale == unscaled { total } else { min(total, 0) }
      pools.add_pool(max(least - spans.sum(span => scale.apply(span.low)), 0))
      connect(edit pools, contest, owners, spans, span => scaled_width(span, scale))
    }
    // Each step up from one prize to the next is a pool, since a known number of seats take it.
    :ranked(prizes) => for at in 1..prizes.size {
      invariant pools.left
        <= old pools.left + (scale.apply(prizes[at - 1]) + max_points) * prizes.size

      prize = prizes[at]
      step = scale.apply(prize) - scale.apply(prizes[at - 1])
      if step == 0 { continue }

      pools.add_pool(step * max(prizes.size - at - spans.count(span => span.low >= prize), 0))
      connect(edit pools, contest, owners, spans, span => step * Int(span.low < prize <= span.high))
    }
  }
}

fn scaled_width(span: Span, scale: Scale) -> Width {
  scale.apply(span.high) - scale.apply(span.low)
}

fn connect(
  edit pools: Pools,
  contest: Contest,
  owners: [Size],
  spans: [Span],
  width_of: fn(Span) -> Width,
) {
  proved require contest.end <= owners.size and owners.size == pools.seats
  proved require every owner in owners { owner < pools.contestants() }
  proved require pools.has_pool() and spans.size == contest.end - contest.first
  claim pools.seats == old pools.seats and pools.contestants() == (old pools).contestants()
  claim pools.left == old pools.left

  for at, span in spans {
    (seat, width) = (contest.first + at, width_of(span))
    if width > 0 { pools.add_pipe(owners[seat], seat, width) }
  }
}

// A flow for each of the `Scales`.
pub data Flows { exact: Flow, coarse: List<Flow> }

pub spec fn Flows.is_for(self, rivalry: Rivalry) -> Bool {
  @exact.is_for(rivalry) and every flow in @coarse { flow.is_for(rivalry) }
}

// The rival whom the flows would most like to let ahead, if there is one. The coarsest flow is
// asked first, since it counts whole wins or setbacks. A finer one may keep a rival behind only by
// giving them part of one.
pub fn Flows.first_overflowing(self) -> Size? {
  claim every rivalry: Rivalry {
    if @is_for(rivalry) and result is some(rival) { rival < rivalry.start.size }
  }

  for flow in reverse @coarse {
    if flow.overflowing.first() is some(rival) { return rival }
  }

  @exact.overflowing.first()
}

// The real results that are nearest to the exact flow. With an unlimited intake, they're chosen
// among those that give `who` all that they can get.
pub fn Flows.rounded(self, rivalry: Rivalry, region: Region, intake: Intake) -> List<Points> {
  proved require @is_for(rivalry) and region.is_for(rivalry)
  claim result.size == rivalry.schedule.owners.size

  var awards = List<Points>()
  for at, contest in rivalry.schedule.contests {
    invariant awards.size == seats_before(rivalry.schedule.contests, at)

    amounts = @exact.amounts[contest.first..contest.end]
    spans = region.spans[contest.first..contest.end]
    entrants = rivalry.schedule.owners[contest.first..contest.end]
    own_seat = if intake is :unlimited { entrants.find(rivalry.who) } else { none }
    match contest.rule {
      // The exact flow is in real points if any total has more than one seat to go to.
      :shared(total) => if amounts.size == 1 { awards.push(total) } else { awards.extend(amounts) }
      :ranked(prizes) => awards.append(in_order_of(amounts, prizes, own_seat))
      :listed(outcomes) => {
        nearest = outcomes.min_by(outcome => {
          own = if own_seat is some(seat) { outcome[seat] } else { 0 }
          (not all_fit(spans, outcome), -own, @exact.scale.excess(outcome, amounts))
        })

        awards.extend(nearest else panic("a contest has an outcome"))
      }
    }
  }

  awards
}

fn in_order_of(amounts: [Int], prizes: [Points], own_seat: Size?) -> List<Points> {
  proved require amounts.size == prizes.size
  claim result.size == prizes.size

  seats =
    List.filled_by(amounts.size, seat => seat).sorted_by(seat => (amounts[seat], own_seat == seat))
  var awards = copy prizes
  for place, seat in seats { awards[seat] = prizes[place] }
  awards
}
