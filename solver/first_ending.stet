// The endings that a search starts from. Each contest sends as few rivals ahead as it can by
// itself, which is the best that a last round or a last race can do.

import ./flow { worst_rare_setback }
import ./forced { count_over, safe_awards }
import ./limits { Points, max_points, max_total }
import ./race { Race }
import ./region { Region }
import ./schedule { Rule, seats_before }
import ./spans { Span }

pub fn first_ending(race: Race) -> List<Points> {
  claim race.schedule.allows(result)

  // With no quota to keep to, this only finds each seat's span and who's out of reach.
  var region = Region.whole(race)
  _ = region.narrow(race, quota: race.start.size)
  limits = safe_awards(race, region)
  var awards = List<Points>()
  for at, contest in race.schedule.contests {
    invariant awards.size == seats_before(race.schedule.contests, at)

    own_seat = race.schedule.owners[contest.first..contest.end].find(race.who)
    awards.append(first_result(contest.rule, limits[contest.first..contest.end], own_seat))
  }

  awards
}

// Whether `redealt` is likely to do better than a flow and a repair. It is if nobody has more than
// one contest left, or if a flow would spread a few setbacks over many rivals.
pub fn is_worth_dealing(race: Race) -> Bool {
  race.schedule.owners.size <= race.start.size or worst_rare_setback(race.schedule) is not none
}

// Keeps what an ending gives `who`, and deals out the rest afresh. A rival's limit in each contest
// keeps them behind even if they get all that they can from the later ones.
pub fn redealt(race: Race, spans: [Span], ending: [Points]) -> List<Points> {
  proved require spans.size == ending.size == race.schedule.owners.size

  owners = race.schedule.owners
  var awards: List<Points> = List.filled_by(spans.size, seat => {
    if owners[seat] == race.who { ending[seat] } else { spans[seat].high }
  })

  totals = race.totals(awards)
  var rooms: List<Int> = totals.map(total => totals[race.who] - total)
  for at, contest in race.schedule.contests {
    invariant are_rooms_after(rooms, seats_before(race.schedule.contests, at))

    (first, end) = (contest.first, contest.end)
    limits = List.filled_by(end - first, seat => awards[first + seat] + rooms[owners[first + seat]])
    own_seat = owners[first..end].find(race.who)
    dealt_here = if contest.rule is :shared(total) {
      shared_out(total, limits, own_seat)
    } else {
      first_result(contest.rule, limits, own_seat)
    }

    for seat, award in dealt_here {
      invariant are_rooms_after(rooms, first + seat)

      rooms[owners[first + seat]] += awards[first + seat] - award
      awards[first + seat] = award
    }
  }

  awards
}

spec fn are_rooms_after(rooms: [Int], seats: Int) -> Bool {
  every room in rooms { room.abs() <= 2 * max_total + 2 * max_points * seats }
}

// Gives `who` the most that their limit allows, and then takes as few rivals as it can over theirs.
fn first_result(rule: Rule, limits: [Int], own_seat: Size?) -> List<Points> {
  proved require rule.suits(limits.size)
  proved require if own_seat is some(seat) { seat < limits.size }
  claim result.size == limits.size and rule.allows(result)

  match rule {
    :listed(outcomes) => {
      best = outcomes.min_by(outcome => {
        (own, limit) = if own_seat is some(seat) { (outcome[seat], limits[seat]) } else { (0, 0) }
        (own > limit, -own, count_over(outcome, limits))
      })

      best else panic("a contest has an outcome")
    }
    // The first step's flow does better, without the sort that `shared_out` takes.
    :shared(total) => List.filled_by(limits.size, seat => if seat == 0 { total } else { 0 })
    :ranked(prizes) => {
      own = own_seat else return dealt(prizes, limits, none)
      dealt(with_own_last(prizes, limits[own]), limits, own)
    }
  }
}

// `who` goes first, and then the rivals from the highest limit down. Each takes as near to their
// limit as they can, and the last takes whatever is left.
fn shared_out(total: Points, limits: [Int], own_seat: Size?) -> List<Points> {
  proved require limits.size > 0
  claim result.size == limits.size

  seats = lowest_first(limits, own_seat)
  var shares = List<Points>.filled(limits.size, 0), left = total
  for seat in reverse seats {
    share = limits[seat].clamp(min(left, 0), max(left, 0))
    shares[seat] += share
    left -= share
  }

  shares[seats[0]] += left
  shares
}

// From the lowest limit up, each rival takes the smallest prize that's left if it's within theirs.
// The others take the bigger prizes, and `who` takes the last in the list.
fn dealt(prizes: [Points], limits: [Int], own_seat: Size?) -> List<Points> {
  proved require limits.size == prizes.size
  claim is_permutation(result, prizes)

  seats = lowest_first(limits, own_seat)
  var behind = List<Size>(), others = List<Size>()
  for seat in seats {
    if own_seat != seat and prizes[behind.size] <= limits[seat] {
      behind.push(seat)
    } else {
      others.push(seat)
    }
  }

  takers = behind + others
  List
    .filled_by(prizes.size, place => (takers[place], prizes[place]))
    .sorted_by(taken => taken.0)
    .map(taken => taken.1)
}

// Moves the biggest prize that's within a limit to the end.
fn with_own_last(prizes: [Points], limit: Int) -> List<Points> {
  claim result.size == prizes.size and is_permutation(result, prizes)

  var in_turn = copy prizes
  if prizes.find_last_where(prize => prize <= limit) is some(own) {
    for at in own + 1..prizes.size { in_turn.swap(at - 1, at) }
  }

  in_turn
}

// The rivals' seats from the lowest limit up, and then the own seat.
fn lowest_first(limits: [Int], own_seat: Size?) -> List<Int> {
  claim result.size == limits.size

  List.filled_by(limits.size, seat => seat).sorted_by(seat => (own_seat == seat, limits[seat]))
}
