// A part of the search space, and the deductions that shrink it.

part proofs/region

import ./hauls { Hauls, Run, fits }
import ./limits { Gap, Points, Total, max_points }
import ./meetings { pushed_ahead }
import ./rivalry { Rivalry }
import ./schedule { gained, seats_before }
import ./spans { Span, covers, tighten, widest }

pub type Side = ahead | behind | either

// The endings in which each seat's award is in its span, each contestant is on their side, and the
// haul of `who` is in the window, if there is one.
pub data Region { spans: List<Span>, sides: List<Side>, window: Run? }

pub spec fn Region.is_for(self, rivalry: Rivalry) -> Bool {
  @spans.size == rivalry.schedule.owners.size and @sides.size == rivalry.start.size
}

pub spec fn Region.has(self, rivalry: Rivalry, awards: [Int]) -> Bool {
  covers(@spans, awards)
    and are_right(@sides, rivalry, awards)
    and fits(@window, rivalry.haul(awards))
}

spec fn are_right(sides: [Side], rivalry: Rivalry, awards: [Int]) -> Bool {
  sides.size == rivalry.start.size and every rival in 0..sides.size {
    sides[rival] is :either or (sides[rival] is :ahead) == rivalry.is_ahead(awards, rival)
  }
}

// An award that has another above it.
pub type Divide = Int where -max_points <= it < max_points

// One half of a split of the search space.
pub type Choice =
  // These two hold a seat and an award.
  | at_most(Size, Divide)
  | more_than(Size, Divide)
  // These two hold a rival.
  | ahead(Size)
  | behind(Size)

pub spec fn Choice.is_among(self, seats: Int, contestants: Int) -> Bool {
  match self {
    :at_most(seat, _) | :more_than(seat, _) => seat < seats
    :ahead(rival) | :behind(rival) => rival < contestants
  }
}

pub spec fn Choice.is_met(self, rivalry: Rivalry, awards: [Int]) -> Bool {
  match self {
    :at_most(seat, limit) => seat < awards.size and awards[seat] <= limit
    :more_than(seat, limit) => seat >= awards.size or awards[seat] > limit
    :ahead(rival) => rivalry.is_ahead(awards, rival)
    :behind(rival) => not rivalry.is_ahead(awards, rival)
  }
}

pub fn Choice.opposite(self) -> Choice {
  claim every rivalry: Rivalry {
    every awards: List<Int> { result.is_met(rivalry, awards) != @is_met(rivalry, awards) }
  }

  match self {
    :at_most(seat, award) => :more_than(seat, award)
    :more_than(seat, award) => :at_most(seat, award)
    :ahead(rival) => :behind(rival)
    :behind(rival) => :ahead(rival)
  }
}

// The region that has every ending whose haul fits the window.
pub fn Region.whole(rivalry: Rivalry, window: Run? = none) -> Region {
  claim result.is_for(rivalry) and result.window == window
  claim every awards: List<Int> {
    if rivalry.schedule.allows(awards) and fits(window, rivalry.haul(awards)) {
      result.has(rivalry, awards)
    }
  }

  var spans = List<Span>(), sides = List.filled(rivalry.start.size, Side.either)
  for at, contest in rivalry.schedule.contests {
    invariant spans.size == seats_before(rivalry.schedule.contests, at)
    invariant every awards: List<Int> {
      if rivalry.schedule.allows(awards) {
        spans.size <= awards.size and covers(spans, awards[..spans.size])
      }
    }

    spans.grow_to(contest.end, widest(contest.rule))
  }

  sides[rivalry.who] = :behind
  Region { spans, sides, window }
}

// The region that has every ending, with what's plain before any search: each seat's own span, and
// which rivals are out of reach.
pub fn Region.at_outset(rivalry: Rivalry) -> Region {
  claim result.is_for(rivalry)
  claim every awards: List<Int> {
    if rivalry.schedule.allows(awards) { result.has(rivalry, awards) }
  }

  // Every contest has a result, so this can't find that the region is empty.
  var region = Region.whole(rivalry)
  _ = region.follow_rules(rivalry)
  for rival, room in region.rooms(rivalry) {
    if room < 0 { region.sides[rival] = :ahead }
  }

  region
}

pub fn Region.choose(edit self, choice: Choice) {
  proved require choice.is_among(@spans.size, @sides.size)
  claim @spans.size == old @spans.size and @sides.size == old @sides.size
  claim @window == old @window
  claim every rivalry: Rivalry {
    every awards: List<Int> {
      if (old self).has(rivalry, awards) and choice.is_met(rivalry, awards) {
        @has(rivalry, awards)
      }
    }
  }

  match choice {
    :at_most(seat, award) => @spans[seat].high = min(@spans[seat].high, award)
    :more_than(seat, award) => @spans[seat].low = max(@spans[seat].low, award + 1)
    :ahead(rival) => @sides[rival] = :ahead
    :behind(rival) => @sides[rival] = :behind
  }
}

// The most points that `who` can finish with.
pub fn Region.ceiling(self, rivalry: Rivalry) -> Total {
  proved require @is_for(rivalry)
  claim every awards: List<Int> {
    if @has(rivalry, awards) { rivalry.total(awards, rivalry.who) <= result }
  }

  highs: List<Points> = @spans.map(span => span.high)
  haul = rivalry.haul_in(highs)
  prove every awards: List<Int> {
    if covers(@spans, awards) {
      rivalry.total(awards, rivalry.who) <= rivalry.total(highs, rivalry.who)
    }
  } by {
    gain_grows(rivalry.schedule.owners, awards, highs, rivalry.who)
  }

  rivalry.start[rivalry.who] + if @window is some(window) { min(haul, window.high) } else { haul }
}

// Whether every seat has only one award left.
pub fn Region.is_fixed(self) -> Bool { @spans.all(span => span.is_fixed()) }

pub fn Region.ahead_count(self) -> Int { @sides.count(side => side is :ahead) }

// How many points each contestant can gain, above the least that they must, and still be behind if
// `who` gains all that they can.
pub fn Region.rooms(self, rivalry: Rivalry) -> List<Gap> {
  proved require @is_for(rivalry)
  claim result.size == rivalry.start.size
  claim every awards: List<Int> {
    if @has(rivalry, awards) { keeps_to(result, @spans, rivalry, awards) }
  }

  ceiling = @ceiling(rivalry)
  lows: List<Points> = @spans.map(span => span.low)
  rooms: List<Gap> = rivalry.totals(lows).map(floor => ceiling - floor)
  prove every awards: List<Int> {
    if @has(rivalry, awards) { keeps_to(rooms, @spans, rivalry, awards) }
  } by {
    rooms_are_kept_to(rooms, @spans, lows, ceiling, rivalry, awards)
  }

  rooms
}

// Two large shared totals can go on shaving a point off each other's spans for millions of rounds,
// so narrowing stops early. That only leaves more to the search.
const max_rounds = 8

// Drops endings that can't leave at most `quota` rivals ahead. Returns false if none can.
pub fn Region.narrow(edit self, rivalry: Rivalry, quota: Int) -> Bool {
  proved require @is_for(rivalry)
  claim @is_for(rivalry) and if result { @ahead_count() <= quota }
  claim every awards: List<Int> {
    if rivalry.is_solved_by(awards, quota) and (old self).has(rivalry, awards) {
      result and @has(rivalry, awards)
    }
  }

  for round in 1..=max_rounds {
    if not @follow_rules(rivalry) or not @fit_window(rivalry) { return false }
    if @window is not none and not @place_pushed(rivalry) { return false }
    rooms = @rooms(rivalry)
    if not @place_rivals(rooms, quota) { return false }
    if round == max_rounds or not @hold_back(rivalry, rooms) { break }
  }

  true
}

fn Region.follow_rules(edit self, rivalry: Rivalry) -> Bool {
  proved require @is_for(rivalry)
  claim @sides == old @sides and @window == old @window and @is_for(rivalry)
  claim every awards: List<Int> {
    if rivalry.schedule.allows(awards) and covers(old @spans, awards) {
      result and covers(@spans, awards)
    }
  }

  for contest in rivalry.schedule.contests {
    invariant every awards: List<Int> {
      if rivalry.schedule.allows(awards) and covers(old @spans, awards) { covers(@spans, awards) }
    }

    if not tighten(contest.rule, edit @spans[contest.first..contest.end]) { return false }
  }

  true
}

// Moves each end of the window in to a haul that the spans can still give.
fn Region.fit_window(edit self, rivalry: Rivalry) -> Bool {
  proved require @is_for(rivalry)
  claim @spans == old @spans and @sides == old @sides
  claim every awards: List<Int> {
    if rivalry.schedule.allows(awards) and (old self).has(rivalry, awards) {
      result and @has(rivalry, awards)
    }
  }

  window = @window else return true
  @window = Hauls.of(rivalry, @spans).between(window.low, window.high) else return false
  true
}

// Without a window, `who` can take all that they're offered, so nothing is pushed onto a rival.
fn Region.place_pushed(edit self, rivalry: Rivalry) -> Bool {
  proved require @is_for(rivalry)
  claim @is_for(rivalry)
  claim every awards: List<Int> {
    if rivalry.schedule.allows(awards) and (old self).has(rivalry, awards) {
      result and @has(rivalry, awards)
    }
  }

  for rival, is_pushed in pushed_ahead(rivalry, @spans, @ceiling(rivalry)) {
    if not is_pushed { continue }
    if @sides[rival] is :behind { return false }
    @sides[rival] = :ahead
  }

  true
}

spec fn Region.has_room_behind(self, rooms: [Int]) -> Bool {
  rooms.size == @sides.size and every rival, room in rooms { room >= 0 or @sides[rival] is :ahead }
}

// A rival with no room is ahead. Once the quota is used up, everyone else has to be behind.
fn Region.place_rivals(edit self, rooms: [Int], quota: Int) -> Bool {
  proved require rooms.size == @sides.size
  claim @spans == old @spans and @window == old @window and @sides.size == rooms.size
  claim if result { @ahead_count() <= quota and @has_room_behind(rooms) }
  claim every rivalry: Rivalry {
    every awards: List<Int> {
      if keeps_to(rooms, @spans, rivalry, awards)
          and are_right(old @sides, rivalry, awards)
          and rivalry.ahead_count(awards) <= quota {
        result and are_right(@sides, rivalry, awards)
      }
    }
  }

  for rival, room in rooms {
    invariant every rivalry: Rivalry {
      every awards: List<Int> {
        if keeps_to(rooms, @spans, rivalry, awards) and are_right(old @sides, rivalry, awards) {
          are_right(@sides, rivalry, awards)
        }
      }
    }

    if room >= 0 { continue }
    if @sides[rival] is :behind { return false }
    @sides[rival] = :ahead
  }

  ahead = @ahead_count()
  prove every rivalry: Rivalry {
    every awards: List<Int> {
      if are_right(@sides, rivalry, awards) {
        counts_all_ahead(@sides, rivalry, awards, @sides.size)
      }
    }
  } by {
    ahead_are_counted(@sides, rivalry, awards, @sides.size)
  }

  if ahead == quota {
    @sides = @sides.map(side => if side is :ahead { Side.ahead } else { :behind })
  }

  ahead <= quota
}

// No seat of a rival who's behind can gain more than their room. Returns whether a span shrank.
fn Region.hold_back(edit self, rivalry: Rivalry, rooms: [Gap]) -> Bool {
  proved require @is_for(rivalry) and @has_room_behind(rooms)
  claim @sides == old @sides and @is_for(rivalry)
  claim every awards: List<Int> {
    if (old self).has(rivalry, awards) and keeps_to(rooms, old @spans, rivalry, awards) {
      @has(rivalry, awards)
    }
  }

  var has_shrunk = false
  for seat, rival in rivalry.schedule.owners {
    Span { low, high } = @spans[seat]
    if @sides[rival] is :behind and low + rooms[rival] < high {
      @spans[seat].high = low + rooms[rival]
      has_shrunk = true
    }
  }

  has_shrunk
}
