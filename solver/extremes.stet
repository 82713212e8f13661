// Finds the fewest, or the most, rivals who can finish ahead, as closely as a budget allows.

import ./first_ending { first_ending }
import ./limits { Points, Total, max_contestants }
import ./rivalry { Rivalry }
import ./schedule { flipped, negated }
import ./search { search, steps_taken }

// The awards are the most extreme ending that was found, and leave `reached` rivals ahead. No
// ending goes past `bound`. The question is settled when the two are equal.
pub data Finding { awards: List<Points>, reached: Int, bound: Int }

pub spec fn Finding.is_real(self, rivalry: Rivalry) -> Bool {
  rivalry.schedule.allows(@awards) and @reached == rivalry.ahead_count(@awards)
}

pub fn most_ahead(rivalry: Rivalry, budget: Size) -> Finding {
  claim result.is_real(rivalry) and 0 <= result.reached <= result.bound < rivalry.start.size
  claim every awards: List<Int> {
    if rivalry.schedule.allows(awards) { rivalry.ahead_count(awards) <= result.bound }
  }

  claim steps_taken() <= budget
  claim if result.reached != result.bound { steps_taken() == budget }

  upside_down = rivalry.mirrored()
  mirror = fewest_ahead(upside_down, budget)
  prove every awards: List<Int> {
    if rivalry.schedule.allows(awards) { upside_down.ahead_count(flipped(awards)) >= mirror.bound }
  }

  rivals = rivalry.start.size - 1
  Finding {
    awards: negated(mirror.awards),
    reached: rivals - mirror.reached,
    bound: rivals - mirror.bound,
  }
}

// One hard quota mustn't take the whole budget while easier ones could narrow the answer. So each
// search gets an allowance of steps, which grows only when neither end of the gap can move.
pub fn fewest_ahead(rivalry: Rivalry, budget: Size) -> Finding {
  claim result.is_real(rivalry) and 0 <= result.bound <= result.reached < rivalry.start.size
  claim every awards: List<Int> {
    if rivalry.schedule.allows(awards) { rivalry.ahead_count(awards) >= result.bound }
  }

  claim steps_taken() <= budget
  claim if result.reached != result.bound { steps_taken() == budget }

  first = first_ending(rivalry)
  var finding = Finding { awards: first, reached: rivalry.count_ahead(first), bound: 0 }
  var steps_left: Int = budget, allowance = 1, too_hard = List<Int>()
  while finding.bound < finding.reached and steps_left > 0 {
    decreases (steps_left, too_hard.size)

    // The finding is true after every search, so the budget can end at any point.
    invariant finding.is_real(rivalry) and finding.reached < rivalry.start.size
    invariant every awards: List<Int> {
      if rivalry.schedule.allows(awards) { rivalry.ahead_count(awards) >= finding.bound }
    }

    invariant steps_left == budget - steps_taken() and steps_left >= 0 and allowance >= 1
    invariant finding.bound >= 0 and (too_hard.is_empty() or steps_left == 0 or allowance <= budget)

    quota = finding.next_quota(too_hard) else {
      allowance *= 4
      too_hard.clear()
      continue
    }

    var steps = min(allowance, steps_left)
    steps_left -= steps
    match search(rivalry, quota, edit steps) {
      :found(better) => finding = Finding {
        awards: better,
        reached: rivalry.count_ahead(better),
        bound: finding.bound,
      }
      :impossible => finding.bound = quota + 1
      :out_of_steps => too_hard.push(quota)
    }

    steps_left += steps
  }

  finding
}

// First place is always asked about first.
fn Finding.next_quota(self, too_hard: [Int]) -> Int? {
  proved require 0 <= @bound < @reached <= max_contestants
  claim if result is some(quota) { 0 <= quota < @reached } else { not too_hard.is_empty() }

  if @bound == 0 and not too_hard.has(0) { return 0 }

  bisect(@bound, @reached, too_hard)
}

// Bisects the numbers in `first..end` that are below all those that were too hard, and then the
// ones above them.
pub fn bisect(first: Total, end: Total, too_hard: [Int]) -> Int? {
  proved require first < end
  claim if result is some(number) { first <= number < end } else { not too_hard.is_empty() }

  in_gap = too_hard.filter(number => first <= number < end)
  lowest = in_gap.min() else end
  if first < lowest { return (first + lowest).floor_div(2) }

  highest = try in_gap.max()
  if highest + 1 < end { (highest + 1 + end).floor_div(2) } else { none }
}
