// A local search that mends an ending in which a few too many rivals are ahead.
//
// It moves points away from one of those rivals at a time. When no move helps, that rival's excess
// starts to count for more, until it's worth pushing someone else over in their place.

import random { Rng }
import ./limits { Points }
import ./race { Race }
import ./schedule { Contest }

// New awards for one contest, as a listed outcome or as points passed from one seat to another.
type Move = outcome(Size) | pass(Size, Int)

type Repair {
  awards: List<Points>,
  // How far ahead of `who` each contestant is.
  leads: List<Int>,
  // What a point of each one's lead costs. That's nothing for those who may stay ahead.
  penalties: List<Int>,
}

// Leaves the points of `who` as they are. The result may still have too many rivals ahead.
pub fn repaired(
  race: Race,
  quota: Int,
  take awards: List<Points>,
  tries: Int,
  edit rng: Rng,
) -> List<Points> {
  totals = race.totals(awards)
  leads = totals.map(total => total - totals[race.who])
  everyone = List.filled_by(leads.size, contestant => contestant)
  var penalties = List.filled(leads.size, 1)
  for rival in everyone.sorted_by(contestant => -leads[contestant]).first_items(quota) {
    penalties[rival] = 0
  }

  seats = seats_by_contestant(race)
  var repair = Repair { awards, leads, penalties }
  for _ in 0..tries {
    if repair.leads.count(lead => lead > 0) <= quota { break }
    unwanted = everyone.filter(rival => repair.cost(rival, 0) > 0)
    rival = rng.choice(unwanted) else panic("only a quota of rivals have no penalty")
    repair.relieve(race, rival, seats[rival], edit rng)
  }

  repair.awards
}

// Each contestant's seats, with the number of the contest that each is in.
fn seats_by_contestant(race: Race) -> List<List<(Size, Size)>> {
  var seats = List.filled(race.start.size, List<(Size, Size)>())
  for number, contest in race.schedule.contests {
    for seat in contest.first..contest.end {
      seats[race.schedule.owners[seat]].push((seat, number))
    }
  }

  seats
}

// What a contestant's lead would cost if they gained some points.
fn Repair.cost(self, contestant: Size, gain: Int) -> Int {
  @penalties[contestant] * max(@leads[contestant] + gain, 0)
}

fn Repair.saving(self, contestant: Size, gain: Int) -> Int {
  @cost(contestant, 0) - @cost(contestant, gain)
}

// Makes the move that saves the most, among those that take points from this rival.
fn Repair.relieve(edit self, race: Race, rival: Size, seats: [(Size, Size)], edit rng: Rng) {
  var best: (Size, Size, Move)? = none, most = 0, equals = 0
  for (seat, number) in seats {
    @each_move(race, race.schedule.contests[number], seat, (move, saving) => {
      if saving < most { return }
      equals = if saving > most { 1 } else { equals + 1 }
      most = saving
      if rng.below(equals) == 0 { best = (seat, number, move) }
    })
  }

  if most == 0 { @penalties[rival] += 1 }
  if best is some((seat, number, move)) { @make(race, race.schedule.contests[number], seat, move) }
}

// Visits each move that lowers a seat's award, with what it would save.
fn Repair.each_move(self, race: Race, contest: Contest, seat: Size, visit: fn(Move, Int)) {
  owners = race.schedule.owners
  if contest.rule is :listed(outcomes) {
    for number, outcome in outcomes {
      if outcome[seat - contest.first] >= @awards[seat] { continue }
      if @saving_of(race, contest, outcome) is some(saving) { visit(:outcome(number), saving) }
    }

    return
  }

  for other in contest.first..contest.end {
    amount = match contest.rule {
      :shared(total) => Int(@awards[seat] > min(total, 0) and @awards[other] < max(total, 0))
      else => @awards[seat] - @awards[other]
    }

    if amount > 0 and other != seat and owners[other] != race.who {
      visit(:pass(other, amount), @saving(owners[seat], -amount) + @saving(owners[other], amount))
    }
  }
}

// Returns none if the outcome would change the points of `who`.
fn Repair.saving_of(self, race: Race, contest: Contest, outcome: [Points]) -> Int? {
  var saving = 0
  for seat in contest.first..contest.end {
    (owner, gain) = (race.schedule.owners[seat], outcome[seat - contest.first] - @awards[seat])
    if owner == race.who and gain != 0 { return none }
    saving += @saving(owner, gain)
  }

  saving
}

fn Repair.make(edit self, race: Race, contest: Contest, seat: Size, move: Move) {
  match move {
    :pass(other, amount) => {
      @add(race, seat, -amount)
      @add(race, other, amount)
    }
    :outcome(number) => {
      :listed(outcomes) = contest.rule else panic("only a listed contest has outcomes")
      for at, award in outcomes[number] {
        @add(race, contest.first + at, award - @awards[contest.first + at])
      }
    }
  }
}

fn Repair.add(edit self, race: Race, seat: Size, gain: Int) {
  @awards[seat] += gain
  @leads[race.schedule.owners[seat]] += gain
}
