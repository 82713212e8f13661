// The remaining contests, in numbers alone.
//
// A *seat* is one contestant's entry in one contest. Seats are numbered contest by contest, so a
// result for every contest is one list of `awards`, with the points that each seat gets.

part proofs/schedule

import ./limits { Points, Start, Total, max_points, max_seats }

// Which points a contest may award to its seats.
pub type Rule =
  // Any one of these lists.
  | listed(List<List<Points>>)
  // Any whole numbers that add up to this total, with none on the other side of zero.
  | shared(Points)
  // These prizes, one for each seat, in any order. They are listed from the smallest up.
  | ranked(List<Points>)

// Whether this can be the rule of a contest with so many seats.
pub spec fn Rule.suits(self, seats: Int) -> Bool {
  0 < seats <= max_seats and match self {
    :listed(outcomes) => outcomes.size > 0 and every outcome in outcomes { outcome.size == seats }
    :shared(_) => true
    :ranked(prizes) => prizes.size == seats and prizes.is_sorted()
  }
}

pub spec fn Rule.has_award(self) -> Bool {
  match self {
    :listed(outcomes) => outcomes.size > 0 and outcomes[0].size > 0
    :shared(_) => true
    :ranked(prizes) => prizes.size > 0
  }
}

// A contest has the seats `first..end`.
pub data Contest { first: Size, end: Size, rule: Rule } where first <= end

pub type Schedule {
  // The contestant in each seat.
  pub readonly owners: List<Size>,
  pub readonly contests: List<Contest>,
}
  // Each seat is in exactly one contest.
  claim @owners.size == seats_before(@contests, @contests.size)
  claim every at, contest in @contests {
    contest.first == seats_before(@contests, at) and contest.end <= @owners.size
  }
  claim @owners.size <= max_seats
  claim every contest in @contests { contest.rule.suits(contest.end - contest.first) }
  // Nobody has two seats in one contest.
  claim every contest in @contests {
    contest.end <= @owners.size and are_distinct(@owners[contest.first..contest.end])
  }

pub spec fn are_distinct(entrants: [Size]) -> Bool {
  every j in 0..entrants.size {
    every i in 0..j { entrants[i] != entrants[j] }
  }
}

pub spec fn seats_before(contests: [Contest], at: Int) -> Int {
  if 0 < at <= contests.size { contests[at - 1].end } else { 0 }
}

pub fn Schedule.new() -> Schedule { Schedule { owners: [], contests: [] } }

pub fn Schedule.add(edit self, entrants: [Size], take rule: Rule) {
  proved require are_distinct(entrants) and rule.suits(entrants.size)
  proved require @owners.size + entrants.size <= max_seats

  first = @owners.size
  @owners.extend(entrants)
  @contests.push(Contest { first, end: @owners.size, rule })
}

pub spec fn Rule.allows(self, awards: [Int]) -> Bool {
  match self {
    :listed(outcomes) => any outcome in outcomes { outcome == awards }
    :shared(total) => awards.sum() == total
      and every award in awards { min(total, 0) <= award <= max(total, 0) }
    :ranked(prizes) => is_permutation(awards, prizes)
  }
}

// Whether the contests can really end with these awards.
pub spec fn Schedule.allows(self, awards: [Int]) -> Bool {
  awards.size == @owners.size and every contest in @contests {
    contest.end <= awards.size and contest.rule.allows(awards[contest.first..contest.end])
  }
}

fn Rule.accepts(self, awards: [Points]) -> Bool {
  proved require awards.size <= max_seats
  claim result == @allows(awards)

  match self {
    :listed(outcomes) => outcomes.any(outcome => outcome == awards)
    :shared(total) =>
      awards.all(award => min(total, 0) <= award <= max(total, 0)) and awards.sum() == total
    :ranked(prizes) => are_rearranged(awards, prizes)
  }
}

fn are_rearranged(awards: [Int], prizes: [Int]) -> Bool {
  claim result == is_permutation(awards, prizes)

  awards.sorted() == prizes.sorted()
}

// Tests `allows` at run time.
pub fn Schedule.accepts(self, awards: [Points]) -> Bool {
  claim result == @allows(awards)

  awards.size == @owners.size
    and @contests.all(contest => contest.rule.accepts(awards[contest.first..contest.end]))
}

// The points that one contestant's seats are awarded.
pub spec fn gained(owners: [Size], awards: [Int], contestant: Int) -> Int {
  seat = min(owners.size, awards.size) - 1
  if seat < 0 { return 0 }
  gained(owners, awards[..seat], contestant)
    + if owners[seat] == contestant { awards[seat] } else { 0 }
}

// Each contestant's points, after adding the awards to those that they start with.
pub fn Schedule.totals(self, start: [Start], awards: [Points]) -> List<Total> {
  proved require awards.size == @owners.size and every owner in @owners { owner < start.size }
  claim result.size == start.size
  claim every who in 0..start.size { result[who] == start[who] + gained(@owners, awards, who) }

  var totals = start.map(points => Total(points))
  for seat, award in awards {
    invariant every total in totals { total.abs() <= (seat + 1) * max_points + 1 }

    totals[@owners[seat]] += award
  }

  totals
}

pub spec fn flipped(awards: [Int]) -> [Int] { awards.map(award => -award) }

// The least Int has no negation in 64 bits.
pub spec fn can_flip(awards: [Int]) -> Bool {
  every award in awards { award > Int.min_value() }
}

pub fn negated(awards: [Points]) -> List<Points> {
  claim result == flipped(awards) and can_flip(awards)

  awards.map(award => -award)
}

// The same contests with every award negated, which turns the table upside down.
pub fn Schedule.mirrored(self) -> Schedule {
  claim every awards: List<Int> {
    if @allows(awards) { can_flip(awards) and result.allows(flipped(awards)) }
  }

  claim every awards: List<Int> {
    if result.allows(awards) { @allows(flipped(awards)) }
  }

  claim result.owners == @owners

  contests = @contests.map(contest => Contest { ..contest, rule: contest.rule.mirrored() })
  mirror = Schedule { owners: @owners, contests }
  prove every awards: List<Int> {
    if @allows(awards) { can_flip(awards) and mirror.allows(flipped(awards)) }
  } by {
    mirror_allows(self, mirror, awards)
  }

  mirror
}

fn Rule.mirrored(self) -> Rule {
  claim is_mirror(self, result) and is_mirror(result, self)
  claim every seats: Int {
    if @suits(seats) { result.suits(seats) }
  }

  match self {
    :listed(outcomes) => :listed(outcomes.map(outcome => negated(outcome)))
    :shared(total) => :shared(-total)
    :ranked(prizes) => :ranked(negated(prizes).sorted())
  }
}
