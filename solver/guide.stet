// Suggests what the search should do with a region.

import ./region { Choice, Region }

// The region has to have a seat whose award isn't fixed.
pub fn advise(region: Region) -> Choice {
  if region.sides.find(:either) is some(rival) { return :behind(rival) }

  seat = region.spans.find_where(span => not span.is_fixed()) else panic("a seat is open")
  span = region.spans[seat]
  :at_most(seat, (span.low + span.high).floor_div(2))
}
