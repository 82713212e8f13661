// A local search that mends an ending in which a few too many rivals are ahead.
//
// It moves points away from one of those rivals at a time. When no move helps, that rival's excess
// starts to count for more, until it's worth pushing someone else over in their place.

part proofs/repair

import random { Rng }
import ./limits { Points, Width, max_points, max_total }
import ./rivalry { Rivalry }
import ./schedule { Contest }

// New awards for one contest, as a listed outcome or as points passed from one seat to another.
type Move = outcome(Size) | pass(Size, Width)

// There are at most 255 tries. Each adds at most 1 to a penalty, and a move's points to a lead.
const max_penalty = 256
type Penalty = Int where 0 <= it <= max_penalty
type Lead = Int where -3 * max_total <= it <= 3 * max_total

type Repair {
  awards: List<Points>,
  // How far ahead of `who` each contestant is.
  leads: List<Lead>,
  // What a point of each one's lead costs. That's nothing for those who may stay ahead.
  penalties: List<Penalty>,
}

// Leaves the points of `who` as they are. The result may still have too many rivals ahead.
pub fn repaired(
  rivalry: Rivalry,
  quota: Int,
  take awards: List<Points>,
  tries: u8,
  edit rng: Rng,
) -> List<Points> {
  proved require awards.size == rivalry.schedule.owners.size and quota >= 0

  totals = rivalry.totals(awards)
  leads: List<Lead> = totals.map(total => total - totals[rivalry.who])
  everyone: List<Size> = List.filled_by(leads.size, contestant => contestant)
  var penalties = List<Penalty>.filled(leads.size, 1)
  for done, rival in everyone.sorted_by(contestant => -leads[contestant]).first_items(quota) {
    invariant penalties.count(penalty => penalty == 0) <= done
      and every penalty in penalties { penalty <= 1 }

    penalties[rival] = 0
  }

  seats = seats_by_contestant(rivalry)
  var repair = Repair { awards, leads, penalties }
  for done in 0..Int(tries) {
    invariant repair.is_for(rivalry) and repair.is_after(done) and repair.free_count() <= quota

    if repair.leads.count(lead => lead > 0) <= quota { break }

    // More rivals are ahead than may stay there for free, so there's one to choose.
    proof someone_pays(repair)
    unwanted = everyone.filter(rival => repair.leads[rival] > 0 and repair.penalties[rival] > 0)
    rival = rng.choice(unwanted) else panic("only a quota of rivals have no penalty")
    repair.relieve(rivalry, rival, seats[rival], edit rng)
  }

  repair.awards
}

// Each contestant's seats, with the number of the contest that each is in.
fn seats_by_contestant(rivalry: Rivalry) -> List<List<(Size, Size)>> {
  claim result.size == rivalry.start.size and every own in result { are_seats(own, rivalry) }

  var seats = List.filled(rivalry.start.size, List<(Size, Size)>())
  for number, contest in rivalry.schedule.contests {
    for seat in contest.first..contest.end {
      seats[rivalry.schedule.owners[seat]].push((seat, number))
    }
  }

  seats
}

// What a contestant's lead would cost if they gained some points.
fn Repair.cost(self, contestant: Size, gain: Width) -> Int {
  proved require contestant < @leads.size and @penalties.size == @leads.size

  @penalties[contestant] * max(@leads[contestant] + gain, 0)
}

fn Repair.saving(self, contestant: Size, gain: Width) -> Int {
  proved require contestant < @leads.size and @penalties.size == @leads.size
  claim result.abs() <= max_penalty * 2 * max_points

  @cost(contestant, 0) - @cost(contestant, gain)
}

// Makes the move that saves the most, among those that take points from this rival.
fn Repair.relieve(edit self, rivalry: Rivalry, rival: Size, seats: [(Size, Size)], edit rng: Rng) {
  proved require @is_for(rivalry)
    and @is_after(254)
    and rival < rivalry.start.size
    and are_seats(seats, rivalry)
  claim @is_for(rivalry) and @free_count() <= (old self).free_count()
  claim every done in 0..255 {
    if (old self).is_after(done) { @is_after(done + 1) }
  }

  var best: (Size, Size, Move)? = none, most = 0, equals = 0
  for (seat, number) in seats {
    @each_move(rivalry, rivalry.schedule.contests[number], seat, (move, saving) => {
      invariant equals >= 0
        and if best is some((from, at, chosen)) { @allows(rivalry, at, from, chosen) }

      if saving < most { return }
      equals = if saving > most { 1 } else { equals.saturating_add(1) }
      most = saving
      if rng.below(equals) == 0 { best = (seat, number, move) }
    })
  }

  if most == 0 { @penalties[rival] += 1 }
  if best is some((seat, number, move)) { @make(rivalry, number, seat, move) }
}

// Visits each move that lowers a seat's award, with what it would save.
inline fn Repair.each_move(
  self,
  rivalry: Rivalry,
  contest: Contest,
  seat: Size,
  visit: fn(Move, Int),
) {
  proved require @is_for(rivalry) and contest.first <= seat < contest.end <= @awards.size
  proved require contest.rule.suits(contest.end - contest.first)

  owners = rivalry.schedule.owners
  if contest.rule is :listed(outcomes) {
    for number, outcome in outcomes {
      if outcome[seat - contest.first] >= @awards[seat] { continue }
      if @saving_of(rivalry, contest, outcome) is some(saving) { visit(:outcome(number), saving) }
    }

    return
  }

  for other in contest.first..contest.end {
    amount = match contest.rule {
      :shared(total) => Int(@awards[seat] > min(total, 0) and @awards[other] < max(total, 0))
      else => @awards[seat] - @awards[other]
    }

    if amount > 0 and other != seat and owners[other] != rivalry.who {
      visit(:pass(other, amount), @saving(owners[seat], -amount) + @saving(owners[other], amount))
    }
  }
}

// Returns none if the outcome would change the points of `who`.
fn Repair.saving_of(self, rivalry: Rivalry, contest: Contest, outcome: [Points]) -> Int? {
  proved require @is_for(rivalry)
    and contest.end <= @awards.size
    and outcome.size == contest.end - contest.first

  var saving = 0
  for seat in contest.first..contest.end {
    (owner, gain) = (rivalry.schedule.owners[seat], outcome[seat - contest.first] - @awards[seat])
    if owner == rivalry.who and gain != 0 { return none }
    saving += @saving(owner, gain)
  }

  saving
}

fn Repair.make(edit self, rivalry: Rivalry, number: Size, seat: Size, move: Move) {
  proved require @is_for(rivalry) and @allows(rivalry, number, seat, move)
  proved require every lead in @leads { lead.abs() <= 3 * max_total - max_shift }
  claim @is_for(rivalry) and @penalties == old @penalties
  claim every at, lead in @leads { (lead - (old @leads)[at]).abs() <= max_shift }

  contest = rivalry.schedule.contests[number]
  match move {
    :pass(other, amount) => {
      @add(rivalry, seat, -amount)
      @add(rivalry, other, amount)
    }
    :outcome(chosen) => {
      :listed(outcomes) = contest.rule else panic("only a listed contest has outcomes")
      for at, award in outcomes[chosen] {
        invariant every later in contest.first + at..contest.end {
          @leads[rivalry.schedule.owners[later]] == (old @leads)[rivalry.schedule.owners[later]]
        }

        @add(rivalry, contest.first + at, award - @awards[contest.first + at])
      }
    }
  }
}

inline fn Repair.add(edit self, rivalry: Rivalry, seat: Size, gain: Int) {
  @awards[seat] += gain
  @leads[rivalry.schedule.owners[seat]] += gain
}
