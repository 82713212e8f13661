// Suggests what the search should do with a region that its flows haven't ruled out.

import random { Rng }
import ./flow { Flow }
import ./limits { Points }
import ./race { Race }
import ./region { Choice, Region }
import ./repair { repaired }

// A repair is kept short, since every step starts a new one from a different ending.
const repair_tries = 100

// An ending to try, and how to split the region if that isn't good enough.
pub data Advice { awards: List<Points>, split: Choice }

// The region has to have a seat whose award isn't fixed.
pub fn advise(race: Race, quota: Int, region: Region, flows: [Flow], edit rng: Rng) -> Advice {
  awards = flows[0].rounded(race, region)
  split = choose_split(race, region, flows, awards)
  Advice { awards: repaired(race, quota, awards, repair_tries, edit rng), split }
}

// Who's ahead is decided before any result is. When the flow is exact, that's all that it takes.
fn choose_split(race: Race, region: Region, flows: [Flow], awards: [Points]) -> Choice {
  for flow in reverse flows {
    if flow.overflowing.first() is some(rival) { return :ahead(rival) }
  }

  totals = race.totals(awards)
  for rival, total in totals {
    if total > totals[race.who] and region.sides[rival] is :either { return :ahead(rival) }
  }

  // Shares are split last. One may have a billion values to try, and the flow is exact about them
  // once every other contest has its result.
  var is_share = List<Bool>()
  for contest in race.schedule.contests {
    is_share.grow_to(contest.end, contest.rule is :shared(_))
  }

  open_seats =
    List.filled_by(awards.size, seat => seat).filter(seat => not region.spans[seat].is_fixed())
  worst = open_seats.max_by(seat => {
    owner = race.schedule.owners[seat]
    (not is_share[seat], region.sides[owner] is :behind, totals[owner])
  })

  seat = worst else panic("a seat is open")
  span = region.spans[seat]
  :at_most(seat, (span.low + span.high).floor_div(2))
}
