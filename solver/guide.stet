// Suggests what the search should do with a region that its flows haven't ruled out.

import random { Rng }
import ./flow { Flows }
import ./limits { Points }
import ./race { Race }
import ./region { Choice, Region }
import ./repair { repaired }
import ./schedule { seats_before }
import ./steer { steered }

// A repair is kept short, since every step starts a new one from a different ending.
const repair_tries = 100

// An ending to try, and how to split the region if that isn't good enough.
pub data Advice { awards: List<Points>, split: Choice }

// The awards are an ending that's near to what the flows found.
pub fn advise(
  race: Race,
  quota: Int,
  region: Region,
  flows: Flows,
  take awards: List<Points>,
  edit rng: Rng,
) -> Advice {
  proved require region.is_for(race) and not region.spans.all(span => span.is_fixed())
  proved require flows.is_for(race)
  proved require awards.size == region.spans.size and quota >= 0
  claim result.split.is_among(region.spans.size, region.sides.size)

  // The flow measured everyone's room against the top of the window.
  if region.window is some(window) { awards = steered(race, region.spans, awards, window.high) }
  split = choose_split(race, region, flows, awards)
  Advice { awards: repaired(race, quota, awards, repair_tries, edit rng), split }
}

// Who's ahead is decided before any result is. When the flow is exact, that's all that it takes.
fn choose_split(race: Race, region: Region, flows: Flows, awards: [Points]) -> Choice {
  proved require region.is_for(race) and not region.spans.all(span => span.is_fixed())
  proved require flows.is_for(race)
  proved require awards.size == region.spans.size
  claim result.is_among(region.spans.size, region.sides.size)

  if flows.first_overflowing() is some(rival) { return :ahead(rival) }

  totals = race.totals(awards)
  for rival, total in totals {
    if total > totals[race.who] and region.sides[rival] is :either { return :ahead(rival) }
  }

  // Shares are split last. One may have a billion values to try, and the flow is exact about them
  // once every other contest has its result.
  var is_share = List<Bool>()
  for at, contest in race.schedule.contests {
    invariant is_share.size == seats_before(race.schedule.contests, at)

    is_share.grow_to(contest.end, contest.rule is :shared(_))
  }

  seats = List.filled_by(region.spans.size, seat => seat)
  open_seats = seats.filter(seat => not region.spans[seat].is_fixed())
  if region.window is not none {
    return tightest_split(race, region, awards, open_seats, is_share)
  }

  worst = open_seats.max_by(seat => {
    owner = race.schedule.owners[seat]
    (not is_share[seat], region.sides[owner] is :behind, totals[owner])
  })

  seat = worst else panic("a seat is open")
  span = region.spans[seat]
  :at_most(seat, (span.low + span.high).floor_div(2))
}

// Near the smallest haul that will do, everyone is short of room. So this splits the seat whose
// award takes the largest part of its owner's room, and starts with the half that has that award.
fn tightest_split(
  race: Race,
  region: Region,
  awards: [Points],
  open_seats: [Int],
  is_share: [Bool],
) -> Choice {
  proved require region.is_for(race) and awards.size == is_share.size == region.spans.size
  proved require open_seats.size > 0 and every seat in open_seats {
    0 <= seat < awards.size and region.spans[seat].low != region.spans[seat].high
  }

  claim result.is_among(region.spans.size, region.sides.size)

  rooms = region.rooms(race)
  tightest = open_seats.max_by(seat => {
    owner = race.schedule.owners[seat]
    part = (F64(awards[seat] - region.spans[seat].low) + 0.5) / F64(rooms[owner] + 1)
    (not is_share[seat], region.sides[owner] is :behind, part)
  })

  seat = tightest else panic("a seat is open")
  middle = (region.spans[seat].low + region.spans[seat].high).floor_div(2)
  if awards[seat] <= middle { :at_most(seat, middle) } else { :more_than(seat, middle) }
}
