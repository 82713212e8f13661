// The ending that a search starts from. Each listed or ranked contest sends as few rivals ahead as
// it can by itself, which is the best that a last round or a last race can do.

import ./forced { count_over, safe_awards }
import ./limits { Points }
import ./race { Race }
import ./region { Region }
import ./schedule { Rule, seats_before }

pub fn first_ending(race: Race) -> List<Points> {
  claim race.schedule.allows(result)

  // With no quota to keep to, this only finds each seat's span and who's out of reach.
  var region = Region.whole(race)
  _ = region.narrow(race, quota: race.start.size)
  limits = safe_awards(race, region)
  var awards = List<Points>()
  for at, contest in race.schedule.contests {
    invariant awards.size == seats_before(race.schedule.contests, at)

    own_seat = race.schedule.owners[contest.first..contest.end].find(race.who)
    awards.append(first_result(contest.rule, limits[contest.first..contest.end], own_seat))
  }

  awards
}

fn first_result(rule: Rule, limits: [Int], own_seat: Size?) -> List<Points> {
  proved require rule.suits(limits.size)
  proved require if own_seat is some(seat) { seat < limits.size }
  claim result.size == limits.size and rule.allows(result)

  match rule {
    :listed(outcomes) => {
      best = outcomes.min_by(outcome => {
        own = if own_seat is some(seat) { outcome[seat] } else { 0 }
        (-own, count_over(outcome, limits))
      })

      best else panic("a contest has an outcome")
    }
    // The first step's flow does better.
    :shared(total) => List.filled_by(limits.size, seat => if seat == 0 { total } else { 0 })
    :ranked(prizes) => dealt(prizes, limits, own_seat)
  }
}

// From the lowest limit up, each rival takes the smallest prize that's left if it's within theirs.
// The others take the bigger prizes, and `who` takes the biggest.
fn dealt(prizes: [Points], limits: [Int], own_seat: Size?) -> List<Points> {
  proved require limits.size == prizes.size
  claim is_permutation(result, prizes)

  seats =
    List.filled_by(limits.size, seat => seat).sorted_by(seat => (own_seat == seat, limits[seat]))
  var behind = List<Size>(), others = List<Size>()
  for seat in seats {
    if own_seat != seat and prizes[behind.size] <= limits[seat] {
      behind.push(seat)
    } else {
      others.push(seat)
    }
  }

  takers = behind + others
  List
    .filled_by(prizes.size, place => (takers[place], prizes[place]))
    .sorted_by(taken => taken.0)
    .map(taken => taken.1)
}
