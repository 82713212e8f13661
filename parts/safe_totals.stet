// One total for the whole table, as in "forty points keeps you up".

part of contention

pub type SafeTotal =
  // Everyone has either clinched, or can miss out even with their largest haul.
  | no_total
  | settled(Int)
  // The budget ran out. If this has a total, that's enough, though a smaller one may do.
  | still_open(Int?)

// Shows "a total of 36 is enough" or "no safe total". If the budget didn't settle that, it shows
// "a total of 36 is enough (still open)" or "still open".
SafeTotal is Shown {
  fn text(self) -> Text {
    match self {
      :no_total => "no safe total"
      :settled(total) => "a total of {total} is enough"
      :still_open(some(total)) => "a total of {total} is enough (still open)"
      :still_open(none) => "still open"
    }
  }
}

// What the needs that have been seen so far say about the safe total.
type Tally {
  // The largest total that a settled need asks for, and the largest that an open one may.
  settled: Int? = none,
  open: Int? = none,
  // Someone has an Enough, and is known not to have clinched.
  has_total: Bool = false,
  // Someone's Enough is open and has no haul, so there's no telling how many points they need.
  has_unknown: Bool = false,
}

fn Tally.add(edit self, need: Need) {
  if need.risk is :no_haul { return }

  points = need.league.standings[need.who].points
  match need.enough {
    // Nothing makes them sure, so a total that they can reach can't be called enough.
    :no_haul => if need.risk is :settled(risk) {
      @settled = larger(@settled, points + risk.haul + 1)
    }
    :settled(haul) => {
      @settled = larger(@settled, points + haul)
      @has_total = true
    }
    :still_open(some(haul)) => {
      @open = larger(@open, points + haul)
      if need.risk is not :still_open(none, _) { @has_total = true }
    }
    :still_open(none) => @has_unknown = true
  }
}

fn larger(so_far: Int?, total: Int) -> Int {
  if so_far is some(other) { max(other, total) } else { total }
}

fn Tally.safe_total(self) -> SafeTotal {
  if @has_unknown { return :still_open(none) }
  if not @has_total {
    return if @open is none { :no_total } else { :still_open(none) }
  }

  // An open need makes no difference if a settled one asks for as much.
  if @settled is some(total) and larger(@open, total) == total { return :settled(total) }
  :still_open(@open)
}
