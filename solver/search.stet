// A depth-first search for an ending that leaves no more than a quota of rivals ahead. If it's
// given a window, the ending also has to give `who` a haul in that.
//
// The flows and the guide do the clever work, and nothing that they say is taken on trust. Bad
// advice can waste steps, but can't make the answer wrong.

import random { Rng }
import ./blend { blend }
import ./flow { Flow, Flows, pour }
import ./forced { forces_too_many_ahead }
import ./guide { advise }
import ./hauls { Run, fits }
import ./limits { Points }
import ./overload { is_overloaded }
import ./race { Race }
import ./redeal { is_worth_redealing, redealt }
import ./region { Choice, Region }
import ./scales { Scales, useful_scales }

pub type Answer = found(List<Points>) | impossible | out_of_steps

// A choice on the way to the current region. It's forced once its opposite has been ruled out.
data Turn { choice: Choice, is_forced: Bool }

spec fn is_on(path: [Turn], race: Race, awards: [Int]) -> Bool {
  every at in 0..path.size { path[at].choice.is_met(race, awards) }
}

spec fn is_within(path: [Turn], region: Region) -> Bool {
  every turn in path { turn.choice.is_among(region.spans.size, region.sides.size) }
}

// The search has left an ending behind if it first parts from the path at a forced turn.
spec fn is_passed(path: [Turn], race: Race, awards: [Int]) -> Bool {
  any at in 0..path.size {
    path[at].is_forced
      and is_on(path[..at], race, awards)
      and not path[at].choice.is_met(race, awards)
  }
}

type Visit = found(List<Points>) | dead_end | split(Choice)

// What a budget counts, in a claim: each region that the call has visited is one step.
pub spec fn steps_taken() -> Int { visit.calls.size }

pub spec fn is_sought(race: Race, quota: Int, window: Run?, awards: [Int]) -> Bool {
  race.is_solved_by(awards, quota) and fits(window, race.haul(awards))
}

pub fn search(race: Race, quota: Int, edit steps: Int, window: Run? = none) -> Answer {
  proved require 0 <= quota <= race.start.size
  claim if result is :found(awards) { is_sought(race, quota, window, awards) }
  claim every awards: List<Int> {
    if is_sought(race, quota, window, awards) { result is not :impossible }
  }

  claim steps == old steps - steps_taken()
  claim if old steps > 0 { 0 <= steps < old steps }
  claim if result is :out_of_steps { steps <= 0 }

  whole = Region.whole(race, window)
  scales = useful_scales(race.schedule)
  var path = List<Turn>(), rng = random.new(steps)
  while steps > 0 {
    invariant every awards: List<Int> {
      if is_sought(race, quota, window, awards) { not is_passed(path, race, awards) }
    }

    steps -= 1
    match visit(race, quota, follow(whole, path), scales, path.is_empty(), edit rng) {
      :found(awards) => return :found(awards)
      :split(choice) => path.push(Turn { choice, is_forced: false })
      :dead_end => if not back_up(edit path) { return :impossible }
    }
  }

  :out_of_steps
}

// Working each region out afresh keeps the memory of a deep search small.
fn follow(whole: Region, path: [Turn]) -> Region {
  proved require is_within(path, whole)
  claim result.spans.size == whole.spans.size and result.sides.size == whole.sides.size
  claim result.window == whole.window
  claim every race: Race {
    every awards: List<Int> {
      if whole.has(race, awards) and is_on(path, race, awards) { result.has(race, awards) }
    }
  }

  var region = copy whole
  for turn in path { region.choose(turn.choice) }

  region
}

fn visit(
  race: Race,
  quota: Int,
  take region: Region,
  scales: Scales,
  is_first: Bool,
  edit rng: Rng,
) -> Visit {
  proved require 0 <= quota <= race.start.size and region.is_for(race)
  claim if result is :split(choice) { choice.is_among(race.schedule.owners.size, race.start.size) }
  claim if result is :found(awards) { is_sought(race, quota, (old region).window, awards) }
  claim every awards: List<Int> {
    if race.is_solved_by(awards, quota) and (old region).has(race, awards) {
      result is not :dead_end
    }
  }

  window = region.window
  if not region.narrow(race, quota) { return :dead_end }
  if forces_too_many_ahead(race, quota, region) { return :dead_end }

  if region.spans.all(span => span.is_fixed()) {
    only = region.spans.map(span => span.low)

    return if solves(race, quota, window, only) { :found(only) } else { :dead_end }
  }

  flows = flows_for(race, quota, region, scales) else return :dead_end
  var hint = flows.rounded(race, region)
  if window is not none {
    blended = blend(race, region, hint)
    if is_overloaded(race, quota, region, scales.exact, blended.weights) { return :dead_end }
    hint = blended.awards
  }

  advice = advise(race, quota, region, flows, hint, edit rng)
  if solves(race, quota, window, advice.awards) { return :found(advice.awards) }

  // This takes little notice of the region, so it gets only one try.
  if is_first and is_worth_redealing(race) {
    fresh = redealt(race, region.spans, advice.awards)
    if solves(race, quota, window, fresh) { return :found(fresh) }
  }

  :split(advice.split)
}

// Pours on each scale in turn. Returns none as soon as a flow shows that the region is overloaded.
fn flows_for(race: Race, quota: Int, region: Region, scales: Scales) -> Flows? {
  proved require region.is_for(race) and region.ahead_count() <= quota <= race.start.size
  claim if result is some(flows) {
    flows.is_for(race)
  } else {
    has_no_solution(race, quota, region)
  }

  exact = pour(race, region, scales.exact)
  if shows_overload(exact, race, quota, region) { return none }

  var coarse = List<Flow>()
  for scale in scales.coarse {
    flow = pour(race, region, scale)
    if shows_overload(flow, race, quota, region) { return none }
    coarse.push(flow)
  }

  Flows { exact, coarse }
}

fn shows_overload(flow: Flow, race: Race, quota: Int, region: Region) -> Bool {
  proved require flow.is_for(race)
  proved require region.is_for(race) and region.ahead_count() <= quota <= race.start.size
  claim if result { has_no_solution(race, quota, region) }

  flow.weights is some(weights) and is_overloaded(race, quota, region, flow.scale, weights)
}

spec fn has_no_solution(race: Race, quota: Int, region: Region) -> Bool {
  every awards: List<Int> {
    not (race.is_solved_by(awards, quota) and region.has(race, awards))
  }
}

pub fn solves(race: Race, quota: Int, window: Run?, awards: [Points]) -> Bool {
  claim result == is_sought(race, quota, window, awards)

  race.schedule.accepts(awards)
    and race.count_ahead(awards) <= quota
    and if window is some(run) { run.has(race.haul_in(awards)) } else { true }
}

// Takes the other half of the latest split that has one left. Returns false if none has.
fn back_up(edit path: List<Turn>) -> Bool {
  claim every region: Region {
    if is_within(old path, region) { is_within(path, region) }
  }

  claim every race: Race {
    every awards: List<Int> {
      if not is_on(old path, race, awards) and not is_passed(old path, race, awards) {
        result and not is_passed(path, race, awards)
      }
    }
  }

  last = path.find_last_where(turn => not turn.is_forced) else return false
  choice = path[last].choice.opposite()
  path.truncate(last)
  path.push(Turn { choice, is_forced: true })
  true
}
