// Chooses how to split a region that its flows haven't ruled out, given an ending that's near to
// them.
//
// Who's ahead is decided before any result is. When every contest shares out a fixed total freely,
// that's all that it takes. Shares are split last. One may have a billion values to try, and a flow
// settles them once every other contest has its result.

import ./flow { Flows }
import ./limits { Points, Total }
import ./region { Choice, Divide, Region }
import ./rivalry { Rivalry }
import ./schedule { Schedule }
import ./spans { Span }

// This splits a seat of whoever has the most points, and starts with the lower half.
pub fn split_for_position(
  rivalry: Rivalry,
  region: Region,
  flows: Flows,
  awards: [Points],
) -> Choice {
  proved require region.is_for(rivalry) and not region.is_fixed()
  proved require flows.is_for(rivalry) and awards.size == region.spans.size
  claim result.is_among(region.spans.size, region.sides.size)

  if flows.first_overflowing() is some(rival) { return :ahead(rival) }

  totals = rivalry.totals(awards)
  if first_ahead(rivalry, region, totals) is some(rival) { return :ahead(rival) }

  is_share = share_seats(rivalry.schedule)
  leading = open_seats(region).max_by(seat => {
    owner = rivalry.schedule.owners[seat]
    (not is_share[seat], region.sides[owner] is :behind, totals[owner])
  })

  seat = leading else panic("a seat is open")
  :at_most(seat, middle_of(region.spans[seat]))
}

// Near the smallest haul that will do, everyone is short of room. So this splits the seat whose
// award takes the largest part of its owner's room, and starts with the half that has that award.
pub fn split_for_haul(rivalry: Rivalry, region: Region, flows: Flows, awards: [Points]) -> Choice {
  proved require region.is_for(rivalry) and not region.is_fixed()
  proved require flows.is_for(rivalry) and awards.size == region.spans.size
  claim result.is_among(region.spans.size, region.sides.size)

  if flows.first_overflowing() is some(rival) { return :ahead(rival) }

  totals = rivalry.totals(awards)
  if first_ahead(rivalry, region, totals) is some(rival) { return :ahead(rival) }

  rooms = region.rooms(rivalry)
  is_share = share_seats(rivalry.schedule)
  tightest = open_seats(region).max_by(seat => {
    owner = rivalry.schedule.owners[seat]
    part = (F64(awards[seat] - region.spans[seat].low) + 0.5) / F64(rooms[owner] + 1)
    (not is_share[seat], region.sides[owner] is :behind, part)
  })

  seat = tightest else panic("a seat is open")
  middle = middle_of(region.spans[seat])
  if awards[seat] <= middle { :at_most(seat, middle) } else { :more_than(seat, middle) }
}

// A rival who could be on either side, and is ahead on these totals.
fn first_ahead(rivalry: Rivalry, region: Region, totals: [Total]) -> Size? {
  proved require region.is_for(rivalry) and totals.size == rivalry.start.size
  claim if result is some(rival) { rival < rivalry.start.size }

  for rival, total in totals {
    if total > totals[rivalry.who] and region.sides[rival] is :either { return rival }
  }

  none
}

fn open_seats(region: Region) -> List<Int> {
  proved require not region.is_fixed()
  claim result.size > 0 and every seat in result {
    0 <= seat < region.spans.size and not region.spans[seat].is_fixed()
  }

  List.filled_by(region.spans.size, seat => seat).filter(seat => not region.spans[seat].is_fixed())
}

// Marks the seats that get a share of a total.
fn share_seats(schedule: Schedule) -> List<Bool> {
  claim result.size == schedule.owners.size

  var is_share = List<Bool>()
  for contest in schedule.contests { is_share.grow_to(contest.end, contest.rule is :shared(_)) }

  is_share
}

fn middle_of(span: Span) -> Divide {
  proved require not span.is_fixed()

  (span.low + span.high).floor_div(2)
}
