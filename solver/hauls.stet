// Which hauls the contestant's own contests can add up to.
//
// That's a subset sum, so there may be too many to list. They're kept as runs, and the narrowest
// gaps are filled in when there are too many of those. So a haul that's ruled out here is
// impossible, but one that isn't may be too.

part proofs/hauls

import ./limits { Haul, Total, Width, max_points, max_seats }
import ./rivalry { Rivalry }
import ./schedule { Rule, seats_before }
import ./spans { Span, all_fit, covers }

// The hauls from `low` to `high`, inclusive.
pub data Run { low: Haul, high: Haul }

pub fn Run.has(self, haul: Int) -> Bool { @low <= haul <= @high }

// With no window, any haul will do.
pub spec fn fits(window: Run?, haul: Int) -> Bool {
  if window is some(run) { run.low <= haul <= run.high }
}

pub spec fn is_in(runs: [Run], haul: Int) -> Bool {
  any run in runs { run.low <= haul <= run.high }
}

// The runs are no further from zero than so many awards can go.
pub spec fn are_from(runs: [Run], seats: Int) -> Bool {
  every run in runs {
    run.low.abs() <= seats * max_points and run.high.abs() <= seats * max_points
  }
}

// A seat of `who`, the number of its contest, and what it may be awarded.
pub data Entry { seat: Size, contest: Size, options: List<Run> }

pub spec fn Entry.is_for(self, rivalry: Rivalry) -> Bool {
  @contest < rivalry.schedule.contests.size
    and rivalry.schedule.contests[@contest].first <= @seat < rivalry.schedule.contests[@contest].end
    and are_from(@options, 1)
}

pub fn entries_of(rivalry: Rivalry, spans: [Span]) -> List<Entry> {
  proved require spans.size == rivalry.schedule.owners.size
  claim result.size <= max_seats and every entry in result { entry.is_for(rivalry) }
  claim every awards: List<Int> {
    if rivalry.schedule.allows(awards) and covers(spans, awards) {
      are_met(result, awards) and won_in(result, awards) == rivalry.haul(awards)
    }
  }

  var entries = List<Entry>()
  for at, contest in rivalry.schedule.contests {
    invariant are_entries(entries, rivalry, spans, seats_before(rivalry.schedule.contests, at))

    for seat in contest.first..contest.end {
      invariant are_entries(entries, rivalry, spans, seat)

      if rivalry.schedule.owners[seat] != rivalry.who { continue }

      options = options_of(contest.rule, spans[contest.first..contest.end], seat - contest.first)
      entries.push(Entry { seat, contest: at, options })
    }
  }

  entries
}

fn options_of(rule: Rule, spans: [Span], seat: Size) -> List<Run> {
  proved require rule.suits(spans.size) and seat < spans.size
  claim are_from(result, 1)
  claim every awards: List<Int> {
    if rule.allows(awards) and covers(spans, awards) { is_in(result, awards[seat]) }
  }

  span = spans[seat]
  var options = List<Run>()
  match rule {
    :listed(outcomes) => for outcome in outcomes {
      if all_fit(spans, outcome) {
        options.push(Run { low: outcome[seat], high: outcome[seat] })
      }
    }
    :shared(_) => options.push(Run { low: span.low, high: span.high })
    :ranked(prizes) => for at, prize in prizes {
      invariant every seen in prizes[..at] {
        if span.has(seen) { is_in(options, seen) }
      }

      if span.has(prize) { options.push(Run { low: prize, high: prize }) }
    }
  }

  joined(options, gap: 1)
}

// Every possible haul is in one of the runs, and a whole number of units away from `base`.
pub data Hauls { runs: List<Run>, base: Haul, unit: Width } where unit >= 1

pub spec fn Hauls.has(self, haul: Int) -> Bool {
  is_in(@runs, haul) and (haul - @base) % @unit == 0
}

pub fn Hauls.of(rivalry: Rivalry, spans: [Span]) -> Hauls {
  proved require spans.size == rivalry.schedule.owners.size
  claim every awards: List<Int> {
    if rivalry.schedule.allows(awards) and covers(spans, awards) {
      result.has(rivalry.haul(awards))
    }
  }

  entries = entries_of(rivalry, spans)
  unit = common_unit(entries)
  var runs: List<Run> = [Run { low: 0, high: 0 }], base = 0
  for at, entry in entries {
    invariant are_from(runs, at) and base.abs() <= at * max_points
    invariant every awards: List<Int> {
      if are_met(entries, awards) {
        is_in(runs, won_in(entries[..at], awards))
          and (won_in(entries[..at], awards) - base) % unit == 0
      }
    }

    // With no option, there's no haul.
    first = entry.options.first() else return Hauls { runs: [], base: 0, unit }
    prove every awards: List<Int> {
      if are_met(entries, awards) {
        (won_in(entries[..at], awards) - base + (awards[entry.seat] - first.low)) % unit == 0
      }
    } by {
      multiples_add_up(won_in(entries[..at], awards) - base, awards[entry.seat] - first.low, unit)
    }

    runs = sums(runs, entry.options, unit)
    base += first.low
  }

  Hauls { runs, base, unit }
}

// The shortest run with all of the hauls from `least` to `most`, or none if there aren't any.
pub fn Hauls.between(self, least: Total, most: Total) -> Run? {
  claim if result is some(run) { least <= run.low <= run.high <= most }
  claim every haul: Int {
    if @has(haul) and least <= haul <= most { result is some(run) and run.low <= haul <= run.high }
  }

  from = least + (@base - least).floor_mod(@unit)
  to = most - (most - @base).floor_mod(@unit)
  prove every haul: Int {
    if @has(haul) and least <= haul <= most { from <= haul <= to }
  } by {
    rounding_keeps(haul, @base, @unit, most)
  }

  var low = Int.max_value(), high = Int.min_value()
  for run in @runs {
    if max(run.low, from) <= min(run.high, to) {
      low = min(low, max(run.low, from))
      high = max(high, min(run.high, to))
    }
  }

  if low <= high { Run { low, high } } else { none }
}

// Any two options of an entry are a whole number of these apart, like the 2 points for a win.
pub fn common_unit(entries: [Entry]) -> Width {
  proved require every entry in entries { are_from(entry.options, 1) }
  claim result >= 1 and every entry in entries { entry.keeps_to(result) }

  var unit: Width = 0
  for at, entry in entries {
    invariant every earlier in entries[..at] { earlier.is_divided_by(unit, earlier.options.size) }

    for option in entry.options {
      step = if option.low < option.high { 1 } else { option.low - entry.options[0].low }
      smaller = unit.gcd(step)
      prove every number: Int {
        if divides(unit, number) { divides(smaller, number) }
      }

      unit = smaller
    }
  }

  max(unit, 1)
}

// What one more entry can make of these hauls. There's no haul in a gap of one unit.
pub fn sums(runs: [Run], options: [Run], unit: Int) -> List<Run> {
  proved require are_from(runs, max_seats - 1) and are_from(options, 1)
  claim every seats: Int {
    if are_from(runs, seats) { are_from(result, seats + 1) }
  }

  claim every haul: Int {
    every award: Int {
      if is_in(runs, haul) and is_in(options, award) { is_in(result, haul + award) }
    }
  }

  few = thinned(options, unit)
  var all = List<Run>()
  for at, option in few {
    invariant every seats: Int {
      if are_from(runs, seats) { are_from(all, seats + 1) }
    }

    invariant every haul: Int {
      every award: Int {
        if is_in(runs, haul) and is_in(few[..at], award) { is_in(all, haul + award) }
      }
    }

    all.append(runs.map(run => Run { low: run.low + option.low, high: run.high + option.high }))
  }

  thinned(all, unit)
}

// This limits the work for each entry. A gap that's filled in is left for the search to find.
const max_runs = 128

fn thinned(runs: [Run], unit: Int) -> List<Run> {
  claim stands_for(result, runs)

  apart = joined(runs, gap: unit)
  if apart.size <= max_runs { return apart }

  gaps = List.filled_by(apart.size - 1, at => apart[at + 1].low - apart[at].high).sorted()
  joined(apart, gap: gaps[apart.size - 1 - max_runs])
}

// Sorts the runs, and joins each to the one before it unless they're more than `gap` apart.
fn joined(runs: [Run], gap: Int) -> List<Run> {
  claim stands_for(result, runs)

  in_order = runs.sorted_by(run => run.low)
  var kept = List<Run>()
  for at, run in in_order {
    invariant stands_for(kept, in_order[..at])

    if kept.last() is some(last) and run.low - last.high <= gap {
      kept[kept.size - 1] = Run { low: min(last.low, run.low), high: max(last.high, run.high) }
    } else {
      kept.push(run)
    }
  }

  kept
}
