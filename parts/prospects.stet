// What's still possible for one contestant.

part of contention

// A contestant's best or worst final position, where 1 is the top.
pub type Extreme {
  // The example puts them in exactly this position.
  pub readonly reached: Int,
  // No results take them past this position. It's the same as `reached` unless the budget ran out.
  pub readonly bound: Int,
  pub readonly example: Example,
}

// The extreme position, or none if the question is still open.
pub fn Extreme.position(self) -> Int? {
  if @reached == @bound { @reached } else { none }
}

// Shows "3", or "3 to 5 (still open)".
Extreme is Shown {
  fn text(self) -> Text {
    if @position() is some(position) { return "{position}" }
    "{min(@reached, @bound)} to {max(@reached, @bound)} (still open)"
  }
}

pub type Prospect {
  pub readonly name: Text,
  pub readonly best: Extreme,
  pub readonly worst: Extreme,
}

fn Prospect.find(league: Frozen<League>, who: Size, budget: Size) -> Prospect {
  best = fewest_ahead(league.race(who, is_lucky: true), budget)
  worst = most_ahead(league.race(who, is_lucky: false), budget)
  Prospect {
    name: league.standings[who].name,
    best: Extreme.of(league, who, best, is_lucky: true),
    worst: Extreme.of(league, who, worst, is_lucky: false),
  }
}

// A lucky contestant wins every undecided tie, and an unlucky one loses them all.
fn League.race(self, who: Size, is_lucky: Bool) -> Race {
  start = List.filled_by(@standings.size, rival => {
    @standings[rival].points + Int(@ties.favors(rival, who, is_lucky: not is_lucky))
  })

  Race { schedule: @schedule, start, who }
}

fn Extreme.of(league: Frozen<League>, who: Size, finding: Finding, is_lucky: Bool) -> Extreme {
  var lots = List.filled_by(league.standings.size, contestant => Int(contestant))
  lots[who] = if is_lucky { -1 } else { lots.size }
  example = Example { league, ending: Ending { awards: finding.awards, lots } }
  Extreme { reached: finding.reached + 1, bound: finding.bound + 1, example }
}

// Whether a contestant will finish in the top so many places.
pub type Verdict =
  // They will, whatever happens.
  | clinched
  // They won't, whatever happens.
  | eliminated
  // They do in their best example, and don't in their worst.
  | in_contention
  // The budget ran out before any of those was shown.
  | still_open

// With `top: 1` this is about winning. To ask who's safe when the last 3 of 20 go down, use 17.
pub fn Prospect.verdict(self, top: Int) -> Verdict {
  if @worst.bound <= top { return :clinched }
  if @best.bound > top { return :eliminated }
  if @best.reached <= top < @worst.reached { :in_contention } else { :still_open }
}

// The names of the contestants who have each verdict.
pub data Verdicts {
  clinched: List<Text>,
  eliminated: List<Text>,
  in_contention: List<Text>,
  still_open: List<Text>,
}

// Who has clinched a place in the top so many, and who is out.
pub fn verdicts(prospects: [Prospect], top: Int) -> Verdicts {
  Verdicts {
    clinched: names_with(prospects, top, :clinched),
    eliminated: names_with(prospects, top, :eliminated),
    in_contention: names_with(prospects, top, :in_contention),
    still_open: names_with(prospects, top, :still_open),
  }
}

fn names_with(prospects: [Prospect], top: Int, verdict: Verdict) -> List<Text> {
  prospects.filter_map(prospect => if prospect.verdict(top) == verdict {
    some(prospect.name)
  } else {
    none
  })
}
