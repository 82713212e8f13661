// A part of the search space, and the deductions that shrink it.

part proofs/region

import ./hauls { Hauls, Run, fits }
import ./limits { Gap, Points, Total, max_points }
import ./meetings { pushed_ahead }
import ./race { Race }
import ./schedule { gained, seats_before }
import ./spans { Span, covers, tighten, widest }

pub type Side = ahead | behind | either

// The endings in which each seat's award is in its span, each contestant is on their side, and the
// haul of `who` is in the window, if there is one.
pub data Region { spans: List<Span>, sides: List<Side>, window: Run? }

pub spec fn Region.is_for(self, race: Race) -> Bool {
  @spans.size == race.schedule.owners.size and @sides.size == race.start.size
}

pub spec fn Region.has(self, race: Race, awards: [Int]) -> Bool {
  covers(@spans, awards) and are_right(@sides, race, awards) and fits(@window, race.haul(awards))
}

spec fn are_right(sides: [Side], race: Race, awards: [Int]) -> Bool {
  sides.size == race.start.size and every rival in 0..sides.size {
    sides[rival] is :either or (sides[rival] is :ahead) == race.is_ahead(awards, rival)
  }
}

// An award that has another above it.
pub type Divide = Int where -max_points <= it < max_points

// One half of a split of the search space.
pub type Choice =
  // These two hold a seat and an award.
  | at_most(Size, Divide)
  | more_than(Size, Divide)
  // These two hold a rival.
  | ahead(Size)
  | behind(Size)

pub spec fn Choice.is_among(self, seats: Int, contestants: Int) -> Bool {
  match self {
    :at_most(seat, _) | :more_than(seat, _) => seat < seats
    :ahead(rival) | :behind(rival) => rival < contestants
  }
}

pub spec fn Choice.is_met(self, race: Race, awards: [Int]) -> Bool {
  match self {
    :at_most(seat, limit) => seat < awards.size and awards[seat] <= limit
    :more_than(seat, limit) => seat >= awards.size or awards[seat] > limit
    :ahead(rival) => race.is_ahead(awards, rival)
    :behind(rival) => not race.is_ahead(awards, rival)
  }
}

pub fn Choice.opposite(self) -> Choice {
  claim every race: Race {
    every awards: List<Int> { result.is_met(race, awards) != @is_met(race, awards) }
  }

  match self {
    :at_most(seat, award) => :more_than(seat, award)
    :more_than(seat, award) => :at_most(seat, award)
    :ahead(rival) => :behind(rival)
    :behind(rival) => :ahead(rival)
  }
}

// The region that has every ending whose haul fits the window.
pub fn Region.whole(race: Race, window: Run? = none) -> Region {
  claim result.is_for(race) and result.window == window
  claim every awards: List<Int> {
    if race.schedule.allows(awards) and fits(window, race.haul(awards)) { result.has(race, awards) }
  }

  var spans = List<Span>(), sides = List.filled(race.start.size, Side.either)
  for at, contest in race.schedule.contests {
    invariant spans.size == seats_before(race.schedule.contests, at)
    invariant every awards: List<Int> {
      if race.schedule.allows(awards) {
        spans.size <= awards.size and covers(spans, awards[..spans.size])
      }
    }

    spans.grow_to(contest.end, widest(contest.rule))
  }

  sides[race.who] = :behind
  Region { spans, sides, window }
}

// The region that has every ending, with what's plain before any search: each seat's own span, and
// which rivals are out of reach.
pub fn Region.at_outset(race: Race) -> Region {
  claim result.is_for(race)
  claim every awards: List<Int> {
    if race.schedule.allows(awards) { result.has(race, awards) }
  }

  // Every contest has a result, so this can't find that the region is empty.
  var region = Region.whole(race)
  _ = region.follow_rules(race)
  for rival, room in region.rooms(race) {
    if room < 0 { region.sides[rival] = :ahead }
  }

  region
}

pub fn Region.choose(edit self, choice: Choice) {
  proved require choice.is_among(@spans.size, @sides.size)
  claim @spans.size == old @spans.size and @sides.size == old @sides.size
  claim @window == old @window
  claim every race: Race {
    every awards: List<Int> {
      if (old self).has(race, awards) and choice.is_met(race, awards) { @has(race, awards) }
    }
  }

  match choice {
    :at_most(seat, award) => @spans[seat].high = min(@spans[seat].high, award)
    :more_than(seat, award) => @spans[seat].low = max(@spans[seat].low, award + 1)
    :ahead(rival) => @sides[rival] = :ahead
    :behind(rival) => @sides[rival] = :behind
  }
}

// The most points that `who` can finish with.
pub fn Region.ceiling(self, race: Race) -> Total {
  proved require @is_for(race)
  claim every awards: List<Int> {
    if @has(race, awards) { race.total(awards, race.who) <= result }
  }

  highs: List<Points> = @spans.map(span => span.high)
  haul = race.haul_in(highs)
  prove every awards: List<Int> {
    if covers(@spans, awards) { race.total(awards, race.who) <= race.total(highs, race.who) }
  } by {
    gain_grows(race.schedule.owners, awards, highs, race.who)
  }

  race.start[race.who] + if @window is some(window) { min(haul, window.high) } else { haul }
}

// Whether every seat has only one award left.
pub fn Region.is_fixed(self) -> Bool { @spans.all(span => span.is_fixed()) }

pub fn Region.ahead_count(self) -> Int { @sides.count(side => side is :ahead) }

// How many points each contestant can gain, above the least that they must, and still be behind if
// `who` gains all that they can.
pub fn Region.rooms(self, race: Race) -> List<Gap> {
  proved require @is_for(race)
  claim result.size == race.start.size
  claim every awards: List<Int> {
    if @has(race, awards) { keeps_to(result, @spans, race, awards) }
  }

  ceiling = @ceiling(race)
  lows: List<Points> = @spans.map(span => span.low)
  rooms: List<Gap> = race.totals(lows).map(floor => ceiling - floor)
  prove every awards: List<Int> {
    if @has(race, awards) { keeps_to(rooms, @spans, race, awards) }
  } by {
    rooms_are_kept_to(rooms, @spans, lows, ceiling, race, awards)
  }

  rooms
}

// Two large shared totals can go on shaving a point off each other's spans for millions of rounds,
// so narrowing stops early. That only leaves more to the search.
const max_rounds = 8

// Drops endings that can't leave at most `quota` rivals ahead. Returns false if none can.
pub fn Region.narrow(edit self, race: Race, quota: Int) -> Bool {
  proved require @is_for(race)
  claim @is_for(race) and if result { @ahead_count() <= quota }
  claim every awards: List<Int> {
    if race.is_solved_by(awards, quota) and (old self).has(race, awards) {
      result and @has(race, awards)
    }
  }

  for round in 1..=max_rounds {
    if not @follow_rules(race) or not @fit_window(race) { return false }
    if @window is not none and not @place_pushed(race) { return false }
    rooms = @rooms(race)
    if not @place_rivals(rooms, quota) { return false }
    if round == max_rounds or not @hold_back(race, rooms) { break }
  }

  true
}

fn Region.follow_rules(edit self, race: Race) -> Bool {
  proved require @is_for(race)
  claim @sides == old @sides and @window == old @window and @is_for(race)
  claim every awards: List<Int> {
    if race.schedule.allows(awards) and covers(old @spans, awards) {
      result and covers(@spans, awards)
    }
  }

  for contest in race.schedule.contests {
    invariant every awards: List<Int> {
      if race.schedule.allows(awards) and covers(old @spans, awards) { covers(@spans, awards) }
    }

    if not tighten(contest.rule, edit @spans[contest.first..contest.end]) { return false }
  }

  true
}

// Moves each end of the window in to a haul that the spans can still give.
fn Region.fit_window(edit self, race: Race) -> Bool {
  proved require @is_for(race)
  claim @spans == old @spans and @sides == old @sides
  claim every awards: List<Int> {
    if race.schedule.allows(awards) and (old self).has(race, awards) {
      result and @has(race, awards)
    }
  }

  window = @window else return true
  @window = Hauls.of(race, @spans).between(window.low, window.high) else return false
  true
}

// Without a window, `who` can take all that they're offered, so nothing is pushed onto a rival.
fn Region.place_pushed(edit self, race: Race) -> Bool {
  proved require @is_for(race)
  claim @is_for(race)
  claim every awards: List<Int> {
    if race.schedule.allows(awards) and (old self).has(race, awards) {
      result and @has(race, awards)
    }
  }

  for rival, is_pushed in pushed_ahead(race, @spans, @ceiling(race)) {
    if not is_pushed { continue }
    if @sides[rival] is :behind { return false }
    @sides[rival] = :ahead
  }

  true
}

spec fn Region.has_room_behind(self, rooms: [Int]) -> Bool {
  rooms.size == @sides.size and every rival, room in rooms { room >= 0 or @sides[rival] is :ahead }
}

// A rival with no room is ahead. Once the quota is used up, everyone else has to be behind.
fn Region.place_rivals(edit self, rooms: [Int], quota: Int) -> Bool {
  proved require rooms.size == @sides.size
  claim @spans == old @spans and @window == old @window and @sides.size == rooms.size
  claim if result { @ahead_count() <= quota and @has_room_behind(rooms) }
  claim every race: Race {
    every awards: List<Int> {
      if keeps_to(rooms, @spans, race, awards)
          and are_right(old @sides, race, awards)
          and race.ahead_count(awards) <= quota {
        result and are_right(@sides, race, awards)
      }
    }
  }

  for rival, room in rooms {
    invariant every race: Race {
      every awards: List<Int> {
        if keeps_to(rooms, @spans, race, awards) and are_right(old @sides, race, awards) {
          are_right(@sides, race, awards)
        }
      }
    }

    if room >= 0 { continue }
    if @sides[rival] is :behind { return false }
    @sides[rival] = :ahead
  }

  ahead = @ahead_count()
  prove every race: Race {
    every awards: List<Int> {
      if are_right(@sides, race, awards) { counts_all_ahead(@sides, race, awards, @sides.size) }
    }
  } by {
    ahead_are_counted(@sides, race, awards, @sides.size)
  }

  if ahead == quota {
    @sides = @sides.map(side => if side is :ahead { Side.ahead } else { :behind })
  }

  ahead <= quota
}

// No seat of a rival who's behind can gain more than their room. Returns whether a span shrank.
fn Region.hold_back(edit self, race: Race, rooms: [Gap]) -> Bool {
  proved require @is_for(race) and @has_room_behind(rooms)
  claim @sides == old @sides and @is_for(race)
  claim every awards: List<Int> {
    if (old self).has(race, awards) and keeps_to(rooms, old @spans, race, awards) {
      @has(race, awards)
    }
  }

  var has_shrunk = false
  for seat, rival in race.schedule.owners {
    Span { low, high } = @spans[seat]
    if @sides[rival] is :behind and low + rooms[rival] < high {
      @spans[seat].high = low + rooms[rival]
      has_shrunk = true
    }
  }

  has_shrunk
}
