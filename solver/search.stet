// A depth-first search for an ending that leaves no more than a quota of rivals ahead. If it's
// given a window, the ending also has to give `who` a haul in that.

import random
import ./hauls { Run }
import ./limits { Points }
import ./redeal { is_worth_redealing, redealt }
import ./region { Choice, Region }
import ./rivalry { Rivalry }
import ./scales { useful_scales }
import ./step { is_sought, solves, visit }

pub type Answer = found(List<Points>) | impossible | out_of_steps

// A choice on the way to the current region. It's forced once its opposite has been ruled out.
data Turn { choice: Choice, is_forced: Bool }

spec fn is_on(path: [Turn], rivalry: Rivalry, awards: [Int]) -> Bool {
  every at in 0..path.size { path[at].choice.is_met(rivalry, awards) }
}

spec fn is_within(path: [Turn], region: Region) -> Bool {
  every turn in path { turn.choice.is_among(region.spans.size, region.sides.size) }
}

// The search has left an ending behind if it first parts from the path at a forced turn.
spec fn is_passed(path: [Turn], rivalry: Rivalry, awards: [Int]) -> Bool {
  any at in 0..path.size {
    path[at].is_forced
      and is_on(path[..at], rivalry, awards)
      and not path[at].choice.is_met(rivalry, awards)
  }
}

// What a budget counts, in a claim: each region that the call has visited is one step.
pub spec fn steps_taken() -> Int { visit.calls.size }

pub fn search(rivalry: Rivalry, quota: Int, edit steps: Int, window: Run? = none) -> Answer {
  proved require 0 <= quota <= rivalry.start.size
  claim if result is :found(awards) { is_sought(rivalry, quota, window, awards) }
  claim every awards: List<Int> {
    if is_sought(rivalry, quota, window, awards) { result is not :impossible }
  }

  claim steps == old steps - steps_taken()
  claim if old steps > 0 { 0 <= steps < old steps }
  claim if result is :out_of_steps { steps <= 0 }

  whole = Region.whole(rivalry, window)
  scales = useful_scales(rivalry.schedule)
  var path = List<Turn>(), rng = random.new(steps)
  while steps > 0 {
    invariant every awards: List<Int> {
      if is_sought(rivalry, quota, window, awards) { not is_passed(path, rivalry, awards) }
    }

    steps -= 1
    var region = follow(whole, path)
    match visit(rivalry, quota, edit region, scales, edit rng) {
      :found(awards) => return :found(awards)
      :undecided(advice) => {
        // A fresh deal takes little notice of the region, so only the first step tries one.
        if path.is_empty() and is_worth_redealing(rivalry) {
          fresh = redealt(rivalry, region.spans, advice.awards)
          if solves(rivalry, quota, window, fresh) { return :found(fresh) }
        }

        path.push(Turn { choice: advice.split, is_forced: false })
      }
      :dead_end => if not back_up(edit path) { return :impossible }
    }
  }

  :out_of_steps
}

// Working each region out afresh keeps the memory of a deep search small.
fn follow(whole: Region, path: [Turn]) -> Region {
  proved require is_within(path, whole)
  claim result.spans.size == whole.spans.size and result.sides.size == whole.sides.size
  claim result.window == whole.window
  claim every rivalry: Rivalry {
    every awards: List<Int> {
      if whole.has(rivalry, awards) and is_on(path, rivalry, awards) { result.has(rivalry, awards) }
    }
  }

  var region = copy whole
  for turn in path { region.choose(turn.choice) }

  region
}

// Takes the other half of the latest split that has one left. Returns false if none has.
fn back_up(edit path: List<Turn>) -> Bool {
  claim every region: Region {
    if is_within(old path, region) { is_within(path, region) }
  }

  claim every rivalry: Rivalry {
    every awards: List<Int> {
      if not is_on(old path, rivalry, awards) and not is_passed(old path, rivalry, awards) {
        result and not is_passed(path, rivalry, awards)
      }
    }
  }

  last = path.find_last_where(turn => not turn.is_forced) else return false
  choice = path[last].choice.opposite()
  path.truncate(last)
  path.push(Turn { choice, is_forced: true })
  true
}
