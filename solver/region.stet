// A part of the search space, and the deductions that shrink it.

import ./race { Race }
import ./spans { Span, tighten, widest }

pub type Side = ahead | behind | either

// The endings in which each seat's award is in its span, and each contestant is on their side.
pub data Region { spans: List<Span>, sides: List<Side> }

// One half of a split of the search space.
pub type Choice =
  // These two hold a seat and an award.
  | at_most(Size, Int)
  | more_than(Size, Int)
  // These two hold a rival.
  | ahead(Size)
  | behind(Size)

pub fn Choice.opposite(self) -> Choice {
  match self {
    :at_most(seat, award) => :more_than(seat, award)
    :more_than(seat, award) => :at_most(seat, award)
    :ahead(rival) => :behind(rival)
    :behind(rival) => :ahead(rival)
  }
}

// The region that has every ending.
pub fn Region.whole(race: Race) -> Region {
  var spans = List<Span>(), sides = List.filled(race.start.size, Side.either)
  for contest in race.schedule.contests { spans.grow_to(contest.end, widest(contest.rule)) }
  sides[race.who] = :behind
  Region { spans, sides }
}

pub fn Region.choose(edit self, choice: Choice) {
  match choice {
    :at_most(seat, award) => @spans[seat].high = min(@spans[seat].high, award)
    :more_than(seat, award) => @spans[seat].low = max(@spans[seat].low, award + 1)
    :ahead(rival) => @sides[rival] = :ahead
    :behind(rival) => @sides[rival] = :behind
  }
}

// The most points that `who` can finish with.
pub fn Region.ceiling(self, race: Race) -> Int {
  race.totals(@spans.map(span => span.high))[race.who]
}

pub fn Region.ahead_count(self) -> Int { @sides.count(side => side is :ahead) }

// How many points each contestant can gain, above the least that they must, and still be behind if
// `who` gains all that they can.
fn Region.rooms(self, race: Race) -> List<Int> {
  ceiling = @ceiling(race)
  race.totals(@spans.map(span => span.low)).map(floor => ceiling - floor)
}

// Two large shared totals can go on shaving a point off each other's spans for millions of rounds,
// so narrowing stops early. That only leaves more to the search.
const max_rounds = 8

// Drops endings that can't leave at most `quota` rivals ahead. Returns false if none can.
pub fn Region.narrow(edit self, race: Race, quota: Int) -> Bool {
  for round in 1..=max_rounds {
    if not @follow_rules(race) { return false }
    rooms = @rooms(race)
    if not @place_rivals(rooms, quota) { return false }
    if round == max_rounds or not @hold_back(race, rooms) { break }
  }

  true
}

fn Region.follow_rules(edit self, race: Race) -> Bool {
  for contest in race.schedule.contests {
    if not tighten(contest.rule, edit @spans[contest.first..contest.end]) { return false }
  }

  true
}

// A rival with no room is ahead. Once the quota is used up, everyone else has to be behind.
fn Region.place_rivals(edit self, rooms: [Int], quota: Int) -> Bool {
  for rival, room in rooms {
    if room >= 0 { continue }
    if @sides[rival] is :behind { return false }
    @sides[rival] = :ahead
  }

  ahead = @ahead_count()
  if ahead == quota {
    @sides = @sides.map(side => if side is :ahead { Side.ahead } else { :behind })
  }

  ahead <= quota
}

// No seat of a rival who's behind can gain more than their room. Returns whether a span shrank.
fn Region.hold_back(edit self, race: Race, rooms: [Int]) -> Bool {
  var has_shrunk = false
  for seat, rival in race.schedule.owners {
    Span { low, high } = @spans[seat]
    if @sides[rival] is :behind and low + rooms[rival] < high {
      @spans[seat].high = low + rooms[rival]
      has_shrunk = true
    }
  }

  has_shrunk
}
