// A counting argument about the contests in which `who` meets a rival. Whatever one of them passes
// up there, the other may have to take.
//
// It matters when a window holds `who` below all that they could get. A flow would have to try each
// rival by themselves, and this sees at once who can't stay behind.

part proofs/meetings

import ./limits { Gap, Points, Total }
import ./rivalry { Rivalry }
import ./schedule { Rule, are_distinct, gained, seats_before }
import ./spans { Span, all_fit, covers }

// Marks the rivals who are ahead whenever `who` finishes on no more than the ceiling, since the two
// of them have to get more than twice that.
pub fn pushed_ahead(rivalry: Rivalry, spans: [Span], ceiling: Total) -> List<Bool> {
  proved require spans.size == rivalry.schedule.owners.size
  claim result.size == rivalry.start.size
  claim every awards: List<Int> {
    if rivalry.schedule.allows(awards)
        and covers(spans, awards)
        and rivalry.total(awards, rivalry.who) <= ceiling {
      every rival, is_pushed in result {
        if is_pushed { rivalry.is_ahead(awards, rival) }
      }
    }
  }

  var lows = List<Points>()
  for at, contest in rivalry.schedule.contests {
    invariant lows.size == seats_before(rivalry.schedule.contests, at)
    invariant every awards: List<Int> {
      every rival: Int {
        if rivalry.schedule.allows(awards) and covers(spans, awards) {
          joint_gain(rivalry, lows, rival) <= joint_gain(rivalry, awards[..lows.size], rival)
        }
      }
    }

    own_seat = rivalry.schedule.owners[contest.first..contest.end].find(rivalry.who)
    lows.append(joint_lows(contest.rule, spans[contest.first..contest.end], own_seat))
    prove every awards: List<Int> {
      every rival: Int {
        if rivalry.schedule.allows(awards) and covers(spans, awards) {
          joint_gain(rivalry, lows, rival) <= joint_gain(rivalry, awards[..lows.size], rival)
        }
      }
    } by {
      joint_gain_grows(rivalry, lows, awards, contest.first, rival)
    }
  }

  floors = rivalry.totals(lows)
  floors.map(floor => floor + floors[rivalry.who] > 2 * ceiling)
}

// Each seat gets at least this, or else the own seat makes up the difference, on top of its own.
fn joint_lows(rule: Rule, spans: [Span], own_seat: Size?) -> List<Points> {
  proved require rule.suits(spans.size)
  proved require if own_seat is some(seat) { seat < spans.size }
  claim result.size == spans.size
  claim every awards: List<Int> {
    if rule.allows(awards) and covers(spans, awards) { are_joint(result, awards, own_seat) }
  }

  own = own_seat else return spans.map(span => span.low)
  pairs = least_pairs(rule, spans, own)
  List.filled_by(spans.size, seat => {
    span = spans[seat]
    if seat == own { span.low } else { max(span.low, min(pairs[seat] - spans[own].low, span.high)) }
  })
}

// The least that each other seat and the own seat can get between them.
fn least_pairs(rule: Rule, spans: [Span], own: Size) -> List<Gap> {
  proved require rule.suits(spans.size) and own < spans.size
  claim result.size == spans.size
  claim every awards: List<Int> {
    if rule.allows(awards) and covers(spans, awards) {
      every seat, least in result { seat == own or least <= awards[seat] + awards[own] }
    }
  }

  match rule {
    :listed(outcomes) => {
      var pairs: List<Gap> = spans.map(span => span.high + spans[own].high)
      for outcome in outcomes {
        if not all_fit(spans, outcome) { continue }
        for seat, award in outcome { pairs[seat] = min(pairs[seat], award + outcome[own]) }
      }

      pairs
    }
    :shared(total) => {
      unused = spans.sum(span => span.high) - total
      spans.map(span => span.high + spans[own].high - unused)
    }
    :ranked(prizes) => List.filled(spans.size, prizes.first_items(2).sum())
  }
}
