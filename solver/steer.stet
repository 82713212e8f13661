// Changes the results of the contestant's own contests, so that an ending gives a chosen haul.

import ./hauls { Run, are_from, common_unit, entries_of, sums }
import ./limits { Haul, Points, max_haul, max_points }
import ./rivalry { Rivalry }
import ./scales { unscaled }
import ./schedule { Rule }
import ./spans { Span, all_fit }

// This is only advice. It may miss the haul if there are too many to list, or if none is like it.
pub fn steered(
  rivalry: Rivalry,
  spans: [Span],
  take awards: List<Points>,
  haul: Haul,
) -> List<Points> {
  proved require spans.size == rivalry.schedule.owners.size and awards.size == spans.size
  claim result.size == spans.size

  entries = entries_of(rivalry, spans)
  unit = common_unit(entries)

  // What the entries before each one can add up to.
  var earlier: List<List<Run>> = [[Run { low: 0, high: 0 }]]
  for at, entry in entries {
    invariant earlier.size == at + 1 and are_from(earlier[at], at)

    earlier.push(sums(earlier[at], entry.options, unit))
  }

  var left: Int = haul
  for at, entry in reverse entries {
    invariant left.abs() <= max_haul + (entries.size - at) * max_points

    contest = rivalry.schedule.contests[entry.contest]
    (first, end) = (contest.first, contest.end)
    award = nearest(awards[entry.seat], entry.options, earlier[at], left) else awards[entry.seat]
    if award != awards[entry.seat] {
      give(contest.rule, spans[first..end], edit awards[first..end], entry.seat - first, award)
    }

    left -= award
  }

  awards
}

// The option nearest to an award, among those that leave the earlier entries a haul they can make.
fn nearest(award: Points, options: [Run], earlier: [Run], left: Int) -> Points? {
  proved require are_from(options, 1) and left.abs() <= 2 * max_haul

  var best: Points? = none
  for option in options {
    for run in earlier {
      (low, high) = (max(option.low, left - run.high), min(option.high, left - run.low))
      if low > high { continue }

      choice = Int(award).clamp(low, high)
      if best is some(other) and (other - award).abs() <= (choice - award).abs() { continue }
      best = choice
    }
  }

  best
}

// Gives one seat of a contest this award, and changes the others as little as it can.
fn give(rule: Rule, spans: [Span], edit awards: [Points], seat: Size, award: Points) {
  proved require rule.suits(spans.size) and seat < awards.size == spans.size

  match rule {
    :listed(outcomes) => {
      chosen = outcomes.min_by(outcome => {
        (outcome[seat] != award, not all_fit(spans, outcome), unscaled.excess(outcome, awards))
      })

      for at, points in chosen else panic("a contest has an outcome") { awards[at] = points }
    }
    :shared(_) => for other, span in spans {
      if other == seat or span.low > span.high { continue }

      share = (awards[other] + awards[seat] - award).clamp(span.low, span.high)
      if Points.of(awards[seat] + awards[other] - share) is some(own) {
        awards[seat] = own
        awards[other] = share
      }
    }
    :ranked(_) => if awards.find(award) is some(other) { awards.swap(seat, other) }
  }
}
