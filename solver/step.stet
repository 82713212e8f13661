// One step of a search, which settles a region or says how to split it. It has three stages:
// 1. Narrow the region, and count the rivals who are forced ahead. Either may rule it out.
// 2. Pour the flows, which may rule it out too, and otherwise lead to advice.
// 3. Check the ending that was advised.
//
// A search with no window is about a position, and one with a window is about a haul. They share
// the first stage, where a region keeps to its own window, and the last. Each has its own second
// stage.
//
// The advice does the clever work, and isn't taken on trust. Bad advice can waste steps, but can't
// make the answer wrong.

import random { Rng }
import ./blend { blend }
import ./flow { Flow, Flows, Intake, pour }
import ./forced { forces_too_many_ahead }
import ./hauls { Run, fits }
import ./limits { Points }
import ./overload { is_overloaded }
import ./race { Race }
import ./region { Choice, Region }
import ./repair { repaired }
import ./scales { Scales }
import ./splits { split_for_haul, split_for_position }
import ./steer { steered }

pub type Visit = found(List<Points>) | dead_end | undecided(Advice)

// An ending to try, and how to split the region if that isn't good enough.
pub data Advice { awards: List<Points>, split: Choice }

pub spec fn is_sought(race: Race, quota: Int, window: Run?, awards: [Int]) -> Bool {
  race.is_solved_by(awards, quota) and fits(window, race.haul(awards))
}

// Leaves the region narrowed.
pub fn visit(race: Race, quota: Int, edit region: Region, scales: Scales, edit rng: Rng) -> Visit {
  proved require 0 <= quota <= race.start.size and region.is_for(race)
  claim region.is_for(race) and if result is :undecided(advice) { advice.is_for(race) }
  claim if result is :found(awards) { is_sought(race, quota, (old region).window, awards) }
  claim every awards: List<Int> {
    if race.is_solved_by(awards, quota) and (old region).has(race, awards) {
      result is not :dead_end
    }
  }

  // Narrowing may shrink the window, but any haul in this one will do.
  asked = region.window
  if not region.narrow(race, quota) { return :dead_end }
  if forces_too_many_ahead(race, quota, region) { return :dead_end }

  if region.is_fixed() {
    only = region.spans.map(span => span.low)

    return if solves(race, quota, asked, only) { :found(only) } else { :dead_end }
  }

  offered = match region.window {
    none => advise_on_position(race, quota, region, scales, edit rng)
    some(window) => advise_on_haul(race, quota, region, window, scales, edit rng)
  }

  advice = offered else return :dead_end
  if solves(race, quota, asked, advice.awards) { :found(advice.awards) } else { :undecided(advice) }
}

pub spec fn Advice.is_for(self, race: Race) -> Bool {
  @awards.size == race.schedule.owners.size
    and @split.is_among(race.schedule.owners.size, race.start.size)
}

// A repair is kept short, since every step starts a new one from a different ending.
const repair_tries = 100

// For a position, `who` takes all that they can. Returns none if the region is overloaded.
fn advise_on_position(
  race: Race,
  quota: Int,
  region: Region,
  scales: Scales,
  edit rng: Rng,
) -> Advice? {
  proved require region.is_for(race) and not region.is_fixed()
  proved require region.ahead_count() <= quota <= race.start.size
  claim if result is some(advice) { advice.is_for(race) }
  claim if result is none { has_no_solution(race, quota, region) }

  flows = try flows_for(race, quota, region, scales, :unlimited)
  awards = flows.rounded(race, region, :unlimited)
  split = split_for_position(race, region, flows, awards)
  Advice { awards: repaired(race, quota, awards, repair_tries, edit rng), split }
}

// For a haul, `who` takes no more than the window allows. That leaves every rival short of room, so
// a blend refines the flow. Returns none if the region is overloaded.
fn advise_on_haul(
  race: Race,
  quota: Int,
  region: Region,
  window: Run,
  scales: Scales,
  edit rng: Rng,
) -> Advice? {
  proved require region.is_for(race) and not region.is_fixed()
  proved require region.ahead_count() <= quota <= race.start.size
  claim if result is some(advice) { advice.is_for(race) }
  claim if result is none { has_no_solution(race, quota, region) }

  flows = try flows_for(race, quota, region, scales, :up_to_ceiling)
  blended = blend(race, region, flows.rounded(race, region, :up_to_ceiling))
  if is_overloaded(race, quota, region, scales.exact, blended.weights) { return none }

  // The flows measured everyone's room against the top of the window.
  awards = steered(race, region.spans, take blended.awards, window.high)
  split = split_for_haul(race, region, flows, awards)
  Advice { awards: repaired(race, quota, awards, repair_tries, edit rng), split }
}

// Pours on each scale in turn. Returns none as soon as a flow shows that the region is overloaded.
fn flows_for(race: Race, quota: Int, region: Region, scales: Scales, intake: Intake) -> Flows? {
  proved require region.is_for(race) and region.ahead_count() <= quota <= race.start.size
  claim if result is some(flows) { flows.is_for(race) }
  claim if result is none { has_no_solution(race, quota, region) }

  exact = pour(race, region, scales.exact, intake)
  if shows_overload(exact, race, quota, region) { return none }

  var coarse = List<Flow>()
  for scale in scales.coarse {
    flow = pour(race, region, scale, intake)
    if shows_overload(flow, race, quota, region) { return none }
    coarse.push(flow)
  }

  Flows { exact, coarse }
}

fn shows_overload(flow: Flow, race: Race, quota: Int, region: Region) -> Bool {
  proved require flow.is_for(race)
  proved require region.is_for(race) and region.ahead_count() <= quota <= race.start.size
  claim if result { has_no_solution(race, quota, region) }

  flow.weights is some(weights) and is_overloaded(race, quota, region, flow.scale, weights)
}

spec fn has_no_solution(race: Race, quota: Int, region: Region) -> Bool {
  every awards: List<Int> {
    not (race.is_solved_by(awards, quota) and region.has(race, awards))
  }
}

pub fn solves(race: Race, quota: Int, window: Run?, awards: [Points]) -> Bool {
  claim result == is_sought(race, quota, window, awards)

  race.schedule.accepts(awards)
    and race.count_ahead(awards) <= quota
    and if window is some(run) { run.has(race.haul_in(awards)) } else { true }
}
