// One way that a league can end, and the positions that it gives.

part of contention

// The awards give a result to every contest. If ties are undecided, the lower lot wins one.
spec data Ending { awards: List<Points>, lots: List<Int> }

// One contestant wins every undecided tie, or else loses them all. Other ties go to whoever is
// listed first in the standings.
spec fn Ending.has_luck(self, who: Int, is_lucky: Bool) -> Bool {
  every later in 0..@lots.size {
    every earlier in 0..later {
      if later == who and is_lucky or earlier == who and not is_lucky {
        @lots[later] < @lots[earlier]
      } else {
        @lots[earlier] < @lots[later]
      }
    }
  }
}

spec fn League.allows(self, ending: Ending) -> Bool {
  @schedule.allows(ending.awards) and ending.lots.size == @standings.size
}

spec fn League.final_points(self, ending: Ending, who: Int) -> Int {
  require 0 <= who < @standings.size

  @standings[who].points + gained(@schedule.owners, ending.awards, who)
}

spec fn League.is_ahead(self, ending: Ending, rival: Int, who: Int) -> Bool {
  count = @standings.size
  if not (0 <= rival < count and 0 <= who < count and ending.lots.size == count) { return false }

  theirs = @final_points(ending, rival)
  ours = @final_points(ending, who)
  if rival == who or theirs != ours { return theirs > ours }

  match @ties {
    :share_better => false
    :share_worse => true
    :first_listed => rival < who
    :undecided => ending.lots[rival] < ending.lots[who]
  }
}

// What a final position means, in every claim of this package.
spec fn League.position(self, ending: Ending, who: Int) -> Int {
  1 + range_list(0, @standings.size).count(rival => @is_ahead(ending, rival, who))
}

// A full set of results for the remaining contests.
pub type Example {
  league: Frozen<League>,
  awards: List<Points>,
  // This contestant wins every undecided tie if they're lucky, and otherwise loses them all.
  who: Size,
  is_lucky: Bool,
}
  // Each result is one that its contest allows.
  claim @league.schedule.allows(@awards)

spec fn Example.ending(self) -> Ending {
  lots = range_list(0, @league.standings.size).map(contestant => @lot(contestant))
  Ending { awards: @awards, lots }
}

fn Example.lot(self, contestant: Int) -> Int {
  if contestant != @who { return contestant }
  if @is_lucky { -1 } else { @league.standings.size }
}

// A line of a final table.
pub data Row { position: Int, name: Text, points: Int }

// The outcome of each remaining contest, in the order that the contests were given.
pub fn Example.outcomes(self) -> List<Outcome> {
  claim result.size == @league.remaining.size
  claim every at, outcome in result {
    seats = @league.schedule.contests[at]
    outcome.points == @awards[seats.first..seats.end]
      and @league.remaining[at].allows(outcome.points)
      and @league.remaining[at].names(outcome)
  }

  List.filled_by(@league.remaining.size, index => {
    seats = @league.schedule.contests[index]
    @league.remaining[index].outcome(@awards[seats.first..seats.end])
  })
}

// If the contest lists its outcomes, this is the first of them that gives its points.
spec fn Contest.names(self, outcome: Outcome) -> Bool {
  :one_of(outcomes) = @scoring else return true
  any at, listed in outcomes {
    listed == outcome and every earlier in outcomes[..at] { earlier.points != outcome.points }
  }
}

fn Contest.outcome(self, points: [Int]) -> Outcome {
  proved require @allows(points) and points.size == @entrants.size
  claim result.points == points and @names(result)

  if @scoring is :one_of(outcomes) {
    return outcomes.first_where(outcome => outcome.points == points)
      else panic("an example only has awards that its contests allow")
  }

  shares = List.filled_by(points.size, at => "{@entrants[at]} {points[at]}")
  Outcome { label: "{@name}: {shares.join(", ")}", points }
}

// The final table, from the top down. If ties are undecided, it shows how this example breaks them.
pub fn Example.final_table(self) -> List<Row> {
  // Each contestant has a row with their final position and points.
  claim result.size == @league.standings.size
  claim every who, standing in @league.standings {
    any row in result {
      row.name == standing.name
        and row.position == @league.position(@ending(), who)
        and row.points == @league.final_points(@ending(), who)
    }
  }

  claim every at in 1..result.size { result[at - 1].position <= result[at].position }

  totals = @totals()
  ranks = List.filled_by(totals.size, who => (-totals[who], @tie_break(who)))
  in_order = ranks.sorted()
  rows = List.filled_by(totals.size, who => {
    position = @position(ranks, in_order, who)
    Row { position, name: @league.standings[who].name, points: totals[who] }
  })

  rows.sorted_by(row => row.position)
}

fn Example.totals(self) -> List<Total> {
  start: List<Start> = @league.standings.map(standing => standing.points)
  @league.schedule.totals(start, @awards)
}

// Of two who finish level, the one with the lower number is ahead.
fn Example.tie_break(self, who: Size) -> Int {
  match @league.ties {
    :share_better | :share_worse => 0
    :first_listed => who
    :undecided => @lot(who)
  }
}

// A contestant's negated points and their tie-break. So ranks sort from the top of the table down.
type Rank = (Int, Int)

fn Example.position(self, ranks: [Rank], in_order: [Rank], who: Size) -> Int {
  proved require who < ranks.size and ranks.size == @league.standings.size
  proved require every at in 0..ranks.size {
    ranks[at].0 == -@league.final_points(@ending(), at) and ranks[at].1 == @tie_break(at)
  }

  proved require is_permutation(in_order, ranks) and in_order.is_sorted()
  claim result == @league.position(@ending(), who)

  own = ranks[who]
  above = in_order.partition_point(rank => rank < own)
  level_or_above = in_order.partition_point(rank => rank <= own)
  prove every n in 0..=ranks.size {
    in_order[..n].count(rank => rank < own) == min(n, above)
      and in_order[..n].count(rank => rank <= own) == min(n, level_or_above)
  }

  prove every n in 0..=ranks.size {
    range_list(0, n).count(rival => @league.is_ahead(@ending(), rival, who))
      == if @league.ties is :share_worse {
        ranks[..n].count(rank => rank <= own) - Int(who < n)
      } else {
        ranks[..n].count(rank => rank < own)
      }
  }

  if @league.ties is :share_worse { level_or_above } else { 1 + above }
}
