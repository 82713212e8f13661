// Chooses a result for one contest, given the most that each of its seats should get.

import ./forced { count_over }
import ./limits { Points }
import ./schedule { Rule }

// Gives `who` the most that their limit allows, and then takes as few rivals as it can over theirs.
pub fn deal(rule: Rule, limits: [Int], own_seat: Size?) -> List<Points> {
  proved require rule.suits(limits.size)
  proved require if own_seat is some(seat) { seat < limits.size }
  claim result.size == limits.size and rule.allows(result)

  match rule {
    :listed(outcomes) => {
      best = outcomes.min_by(outcome => {
        (own, limit) = if own_seat is some(seat) { (outcome[seat], limits[seat]) } else { (0, 0) }
        (own > limit, -own, count_over(outcome, limits))
      })

      best else panic("a contest has an outcome")
    }
    :shared(total) => shares_dealt(total, limits, own_seat)
    :ranked(prizes) => {
      own = own_seat else return prizes_dealt(prizes, limits, none)
      prizes_dealt(with_own_last(prizes, limits[own]), limits, own)
    }
  }
}

// `who` goes first, and then the rivals from the highest limit down. Each takes as near to their
// limit as they can, and the last takes whatever is left.
fn shares_dealt(total: Points, limits: [Int], own_seat: Size?) -> List<Points> {
  proved require limits.size > 0
  claim result.size == limits.size and Rule.shared(total).allows(result)

  seats = lowest_first(limits, own_seat)
  var shares = List<Points>.filled(limits.size, 0), left = total
  for seat in reverse seats {
    share = limits[seat].clamp(min(left, 0), max(left, 0))
    shares[seat] += share
    left -= share
  }

  shares[seats[0]] += left
  shares
}

// From the lowest limit up, each rival takes the smallest prize that's left if it's within theirs.
// The others take the bigger prizes, and `who` takes the last in the list.
fn prizes_dealt(prizes: [Points], limits: [Int], own_seat: Size?) -> List<Points> {
  proved require limits.size == prizes.size
  claim is_permutation(result, prizes)

  seats = lowest_first(limits, own_seat)
  var behind = List<Size>(), others = List<Size>()
  for seat in seats {
    if own_seat != seat and prizes[behind.size] <= limits[seat] {
      behind.push(seat)
    } else {
      others.push(seat)
    }
  }

  takers = behind + others
  List
    .filled_by(prizes.size, place => (takers[place], prizes[place]))
    .sorted_by(taken => taken.0)
    .map(taken => taken.1)
}

// Moves the biggest prize that's within a limit to the end.
fn with_own_last(prizes: [Points], limit: Int) -> List<Points> {
  claim result.size == prizes.size and is_permutation(result, prizes)

  var in_turn = copy prizes
  if prizes.find_last_where(prize => prize <= limit) is some(own) {
    for at in own + 1..prizes.size { in_turn.swap(at - 1, at) }
  }

  in_turn
}

// The rivals' seats from the lowest limit up, and then the own seat.
fn lowest_first(limits: [Int], own_seat: Size?) -> List<Int> {
  claim result.size == limits.size

  List.filled_by(limits.size, seat => seat).sorted_by(seat => (own_seat == seat, limits[seat]))
}
