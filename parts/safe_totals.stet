// One total for the whole table, as in "forty points keeps you up".

part of contention

pub type SafeTotal =
  // Everyone has either clinched, or can miss out even with their largest haul.
  | no_total
  | settled(Int)
  // The budget ran out. If this has a total, that's enough, though a smaller one may do.
  | still_open(Int?)

// The total that's known to be enough, if there is one.
spec fn SafeTotal.total(self) -> Int? {
  match self {
    :no_total => none
    :settled(total) => total
    :still_open(total) => total
  }
}

// No results leave them outside the top with this total or more.
spec fn League.is_safe_on(self, who: Int, top: Int, total: Int) -> Bool {
  require 0 <= who < @standings.size

  every ending: Ending {
    if @allows(ending) and @final_points(ending, who) >= total { @position(ending, who) <= top }
  }
}

spec fn League.has_clinched(self, who: Int, top: Int) -> Bool {
  every ending: Ending {
    if @allows(ending) { @position(ending, who) <= top }
  }
}

// They have yet to clinch, and have an Enough.
spec fn League.has_sum(self, who: Int, top: Int) -> Bool {
  not @has_clinched(who, top) and any haul: Int { @is_enough(who, top, haul) }
}

// If they have a sum of points and Enough, it's no more than this total.
spec fn League.has_sum_within(self, who: Int, top: Int, total: Int) -> Bool {
  require 0 <= who < @standings.size

  if @has_sum(who, top) {
    any haul: Int {
      @is_enough(who, top, haul) and @standings[who].points + haul <= total
    }
  }
}

// Shows "a total of 36 is enough" or "no safe total". If the budget didn't settle that, it shows
// "a total of 36 is enough (still open)" or "still open".
SafeTotal is Shown {
  fn text(self) -> Text {
    claim match self {
      :no_total => result == "no safe total"
      :settled(total) => result == "a total of {total} is enough"
      :still_open(some(total)) => result == "a total of {total} is enough (still open)"
      :still_open(none) => result == "still open"
    }

    match self {
      :no_total => "no safe total"
      :settled(total) => "a total of {total} is enough"
      :still_open(some(total)) => "a total of {total} is enough (still open)"
      :still_open(none) => "still open"
    }
  }
}

// What the contestants who have been seen so far say about the safe total.
type Tally {
  // The largest total that a settled Enough or Risk asks for, and the largest that an open one may.
  settled: Int? = none,
  open: Int? = none,
  // Someone has an Enough, and is known not to have clinched.
  has_total: Bool = false,
  // Someone's Enough is open and has no haul, so there's no telling how many points they need.
  has_unknown: Bool = false,
}

fn Tally.add(edit self, safety: Safety) {
  spec league = safety.league.value
  spec top = safety.top

  claim if (old self).is_true(league, top, safety.who) { @is_true(league, top, safety.who + 1) }
  claim if safety.enough is not :still_open(_) {
    @open == old @open and @has_unknown == old @has_unknown
  }

  proof safety_gives_total(safety)
  if safety.risk is :no_haul { return }

  points = safety.league.standings[safety.who].points
  match safety.enough {
    // Nothing makes them sure, so a total that they can reach can't be called enough.
    :no_haul => if safety.risk is :settled(risk) {
      @settled = larger(@settled, points + risk.haul + 1)
    }
    :settled(haul) => {
      @settled = larger(@settled, points + haul)
      @has_total = true
    }
    :still_open(some(haul)) => {
      @open = larger(@open, points + haul)
      if safety.risk is not :still_open(none, _) { @has_total = true }
    }
    :still_open(none) => @has_unknown = true
  }
}

fn larger(so_far: Int?, total: Int) -> Int {
  if so_far is some(other) { max(other, total) } else { total }
}

fn Tally.safe_total(self) -> SafeTotal {
  if @has_unknown { return :still_open(none) }
  if not @has_total {
    return if @open is none { :no_total } else { :still_open(none) }
  }

  // An open Enough makes no difference if a settled one asks for as much.
  if @settled is some(total) and larger(@open, total) == total { return :settled(total) }
  :still_open(@open)
}
