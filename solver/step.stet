// One step of a search, which settles a region or says how to split it. It has three stages:
// 1. Narrow the region, and count the rivals who are forced ahead. Either may rule it out.
// 2. Pour the flows, which may rule it out too, and otherwise lead to advice.
// 3. Check the ending that was advised.
//
// A search with no window is about a position, and one with a window is about a haul. In the first
// stage, a window caps the points of `who` and may push rivals ahead, which `Region.narrow` sees
// to. The second is where they really differ, so each has its own function for that.
//
// The advice does the clever work, and isn't taken on trust. Bad advice can waste steps, but can't
// make the answer wrong.

import random { Rng }
import ./blend { blend }
import ./flow { Flow, Flows, Intake, pour }
import ./forced { forces_too_many_ahead }
import ./hauls { Run, fits }
import ./limits { Points }
import ./overload { is_overloaded }
import ./region { Choice, Region }
import ./repair { repaired }
import ./rivalry { Rivalry }
import ./scales { Scales }
import ./splits { split_for_haul, split_for_position }
import ./steer { steered }

pub type Visit = found(List<Points>) | dead_end | undecided(Advice)

// An ending to try, and how to split the region if that isn't good enough.
pub data Advice { awards: List<Points>, split: Choice }

pub spec fn is_sought(rivalry: Rivalry, quota: Int, window: Run?, awards: [Int]) -> Bool {
  rivalry.is_solved_by(awards, quota) and fits(window, rivalry.haul(awards))
}

// Leaves the region narrowed.
pub fn visit(
  rivalry: Rivalry,
  quota: Int,
  edit region: Region,
  scales: Scales,
  edit rng: Rng,
) -> Visit {
  proved require 0 <= quota <= rivalry.start.size and region.is_for(rivalry)
  claim region.is_for(rivalry) and if result is :undecided(advice) { advice.is_for(rivalry) }
  claim if result is :found(awards) { is_sought(rivalry, quota, (old region).window, awards) }
  claim every awards: List<Int> {
    if rivalry.is_solved_by(awards, quota) and (old region).has(rivalry, awards) {
      result is not :dead_end
    }
  }

  // Narrowing may shrink the window, but any haul in this one will do.
  asked = region.window

  if not region.narrow(rivalry, quota) { return :dead_end }
  if forces_too_many_ahead(rivalry, quota, region) { return :dead_end }

  if region.is_fixed() {
    only = region.spans.map(span => span.low)

    return if solves(rivalry, quota, asked, only) { :found(only) } else { :dead_end }
  }

  offered = match region.window {
    none => advise_on_position(rivalry, quota, region, scales, edit rng)
    some(window) => advise_on_haul(rivalry, quota, region, window, scales, edit rng)
  }

  advice = offered else return :dead_end
  if solves(rivalry, quota, asked, advice.awards) {
    :found(advice.awards)
  } else {
    :undecided(advice)
  }
}

pub spec fn Advice.is_for(self, rivalry: Rivalry) -> Bool {
  @awards.size == rivalry.schedule.owners.size
    and @split.is_among(rivalry.schedule.owners.size, rivalry.start.size)
}

// A repair is kept short, since every step starts a new one from a different ending.
const repair_tries = 100

// For a position, `who` takes all that they can. Returns none if the region is overloaded.
fn advise_on_position(
  rivalry: Rivalry,
  quota: Int,
  region: Region,
  scales: Scales,
  edit rng: Rng,
) -> Advice? {
  proved require region.is_for(rivalry) and not region.is_fixed()
  proved require region.ahead_count() <= quota <= rivalry.start.size
  claim if result is some(advice) { advice.is_for(rivalry) }
  claim if result is none { has_no_solution(rivalry, quota, region) }

  flows = try flows_for(rivalry, quota, region, scales, :unlimited)
  awards = flows.rounded(rivalry, region, :unlimited)
  split = split_for_position(rivalry, region, flows, awards)
  Advice { awards: repaired(rivalry, quota, awards, repair_tries, edit rng), split }
}

// For a haul, `who` takes no more than the window allows. That leaves every rival short of room, so
// a blend refines the flow. Returns none if the region is overloaded.
fn advise_on_haul(
  rivalry: Rivalry,
  quota: Int,
  region: Region,
  window: Run,
  scales: Scales,
  edit rng: Rng,
) -> Advice? {
  proved require region.is_for(rivalry) and not region.is_fixed()
  proved require region.ahead_count() <= quota <= rivalry.start.size
  claim if result is some(advice) { advice.is_for(rivalry) }
  claim if result is none { has_no_solution(rivalry, quota, region) }

  flows = try flows_for(rivalry, quota, region, scales, :up_to_ceiling)
  blended = blend(rivalry, region, flows.rounded(rivalry, region, :up_to_ceiling))
  if is_overloaded(rivalry, quota, region, scales.exact, blended.weights) { return none }

  // The flows measured everyone's room against the top of the window.
  awards = steered(rivalry, region.spans, take blended.awards, window.high)
  split = split_for_haul(rivalry, region, flows, awards)
  Advice { awards: repaired(rivalry, quota, awards, repair_tries, edit rng), split }
}

// Pours on each scale in turn. Returns none as soon as a flow shows that the region is overloaded.
fn flows_for(
  rivalry: Rivalry,
  quota: Int,
  region: Region,
  scales: Scales,
  intake: Intake,
) -> Flows? {
  proved require region.is_for(rivalry) and region.ahead_count() <= quota <= rivalry.start.size
  claim if result is some(flows) { flows.is_for(rivalry) }
  claim if result is none { has_no_solution(rivalry, quota, region) }

  exact = pour(rivalry, region, scales.exact, intake)
  if shows_overload(exact, rivalry, quota, region) { return none }

  var coarse = List<Flow>()
  for scale in scales.coarse {
    flow = pour(rivalry, region, scale, intake)
    if shows_overload(flow, rivalry, quota, region) { return none }
    coarse.push(flow)
  }

  Flows { exact, coarse }
}

fn shows_overload(flow: Flow, rivalry: Rivalry, quota: Int, region: Region) -> Bool {
  proved require flow.is_for(rivalry)
  proved require region.is_for(rivalry) and region.ahead_count() <= quota <= rivalry.start.size
  claim if result { has_no_solution(rivalry, quota, region) }

  flow.weights is some(weights) and is_overloaded(rivalry, quota, region, flow.scale, weights)
}

spec fn has_no_solution(rivalry: Rivalry, quota: Int, region: Region) -> Bool {
  every awards: List<Int> {
    not (rivalry.is_solved_by(awards, quota) and region.has(rivalry, awards))
  }
}

pub fn solves(rivalry: Rivalry, quota: Int, window: Run?, awards: [Points]) -> Bool {
  claim result == is_sought(rivalry, quota, window, awards)

  rivalry.schedule.accepts(awards)
    and rivalry.count_ahead(awards) <= quota
    and if window is some(run) { run.has(rivalry.haul_in(awards)) } else { true }
}
