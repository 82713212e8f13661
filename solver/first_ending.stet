// The ending that a search starts from. If all that's left is one ranked contest, none is better.

import ./limits { Gap, Points }
import ./race { Race }
import ./region { Region }
import ./schedule { Contest, seats_before }

pub fn first_ending(race: Race) -> List<Points> {
  claim race.schedule.allows(result)

  rooms = Region.whole(race).rooms(race)
  var awards = List<Points>()
  for at, contest in race.schedule.contests {
    invariant awards.size == seats_before(race.schedule.contests, at)

    awards.append(first_result(race, contest, rooms))
  }

  awards
}

fn first_result(race: Race, contest: Contest, rooms: [Gap]) -> List<Points> {
  proved require contest.end <= race.schedule.owners.size and rooms.size == race.start.size
  proved require contest.rule.suits(contest.end - contest.first)
  claim result.size == contest.end - contest.first and contest.rule.allows(result)

  entrants = race.schedule.owners[contest.first..contest.end]
  match contest.rule {
    :listed(outcomes) => outcomes[0]
    :shared(total) => List.filled_by(entrants.size, seat => if seat == 0 { total } else { 0 })
    :ranked(prizes) => dealt(prizes, entrants.map(owner => rooms[owner]), entrants.find(race.who))
  }
}

// From the least room up, each rival takes the smallest prize that's left if they've room for it.
// Those who haven't take the bigger prizes, and `who` takes the biggest.
fn dealt(prizes: [Points], rooms: [Gap], own_seat: Size?) -> List<Points> {
  proved require rooms.size == prizes.size
  claim is_permutation(result, prizes)

  seats =
    List.filled_by(rooms.size, seat => seat).sorted_by(seat => (own_seat == seat, rooms[seat]))
  var behind = List<Size>(), others = List<Size>()
  for seat in seats {
    if own_seat != seat and prizes[behind.size] - prizes[0] <= rooms[seat] {
      behind.push(seat)
    } else {
      others.push(seat)
    }
  }

  takers = behind + others
  List
    .filled_by(prizes.size, place => (takers[place], prizes[place]))
    .sorted_by(taken => taken.0)
    .map(taken => taken.1)
}
