// A finer relaxation than the flow, in which a contest that lists its outcomes may end in a blend
// of them, such as half a win and half a draw.
//
// A flow lets one side take both of a draw's points, when that really takes a win and costs them 3.
// The difference decides the smallest haul in a close league, where every rival is short of room.
// Like the flow, this is only advice, so it can use floats.

import ./limits { Points }
import ./loads { Weight, max_weight }
import ./region { Region }
import ./rivalry { Rivalry }
import ./spans { all_fit }

// The awards have the outcome with the largest share of each blend. The weights say how far each
// contestant is still over, which makes the strongest case that the region is overloaded.
pub data Blend { awards: List<Points>, weights: List<Weight> }

data Part { points: [Points], share: F64 }

// The outcomes that are still open to the contest whose seats start at `first`.
data Mix { first: Size, owners: [Size], parts: List<Part> }

spec fn Mix.is_among(self, seats: Int, contestants: Int) -> Bool {
  @first + @owners.size <= seats
    and (every owner in @owners { owner < contestants })
    and @parts.size > 0
    and every part in @parts { part.points.size == @owners.size }
}

// Each sweep costs one pass over the outcomes.
const max_sweeps = 60

// Starts from an ending, and shifts shares to bring down the squares of everyone's excess.
pub fn blend(rivalry: Rivalry, region: Region, awards: [Points]) -> Blend {
  proved require region.is_for(rivalry) and awards.size == region.spans.size
  claim result.awards.size == region.spans.size and result.weights.size == rivalry.start.size

  // How far over the ceiling each contestant is. Only those who have to stay behind can be over.
  (totals, ceiling) = (rivalry.totals(awards), region.ceiling(rivalry))
  var excess = List.filled_by(totals.size, who => {
    if region.sides[who] is :behind { F64(totals[who] - ceiling) } else { -F64.infinity() }
  })

  var mixes = mixes_of(rivalry, region, awards)
  for _ in 0..max_sweeps {
    if excess.all(points => points < 0.001) { break }
    for edit mix in mixes { mix.shift(edit excess) }
  }

  var rounded = copy awards
  for mix in mixes {
    largest = mix.parts.max_by(part => part.share) else continue
    for at, award in largest.points { rounded[mix.first + at] = award }
  }

  var most = 0.001
  for points in excess { most = max(most, points) }
  Blend {
    awards: rounded,
    weights: excess.map(points => (points / most * F64(max_weight)).to_int_clamped(0, max_weight)),
  }
}

fn mixes_of(rivalry: Rivalry, region: Region, awards: [Points]) -> List<Mix> {
  proved require region.is_for(rivalry) and awards.size == region.spans.size
  claim every mix in result { mix.is_among(awards.size, rivalry.start.size) }

  var mixes = List<Mix>()
  for contest in rivalry.schedule.contests {
    :listed(outcomes) = contest.rule else continue
    (first, end) = (contest.first, contest.end)
    var parts: List<Part> = [Part { points: awards[first..end], share: 1.0 }]
    for outcome in outcomes {
      if outcome != awards[first..end] and all_fit(region.spans[first..end], outcome) {
        parts.push(Part { points: outcome, share: 0.0 })
      }
    }

    if parts.size > 1 {
      mixes.push(Mix { first, owners: rivalry.schedule.owners[first..end], parts })
    }
  }

  mixes
}

// Moves some of the share of the costliest outcome to the cheapest one.
fn Mix.shift(edit self, edit excess: [F64]) {
  proved require @is_among(@first + @owners.size, excess.size)
  claim every seats: Int {
    if (old self).is_among(seats, excess.size) { @is_among(seats, excess.size) }
  }

  var cheapest = 0, costliest = 0, low = F64.infinity(), high = -F64.infinity()
  for number, part in @parts {
    var cost = 0.0
    for at, owner in @owners { cost += max(excess[owner], 0.0) * F64(part.points[at]) }
    if cost < low { (cheapest, low) = (number, cost) }
    if cost > high and part.share > 0.0 { (costliest, high) = (number, cost) }
  }

  if high <= low { return }

  // Going half as far again as the bottom of the curve takes fewer sweeps.
  var curve = 0.0
  for at, owner in @owners {
    if excess[owner].is_finite() {
      curve += F64(@parts[cheapest].points[at] - @parts[costliest].points[at]).powi(2)
    }
  }

  moved = min(@parts[costliest].share, 1.5 * (high - low) / curve)
  @parts[costliest].share -= moved
  @parts[cheapest].share += moved
  for at, owner in @owners {
    excess[owner] += moved * F64(@parts[cheapest].points[at] - @parts[costliest].points[at])
  }
}
