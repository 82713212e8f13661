// What's still possible for one contestant.

part of contention

// A contestant's best or worst final position, where 1 is the top.
pub type Extreme {
  // The example puts them in exactly this position.
  pub readonly reached: Int,
  // No results take them past this position. It's the same as `reached` unless the budget ran out.
  pub readonly bound: Int,
  pub readonly example: Example,
}

// The extreme position, or none if the question is still open.
pub fn Extreme.position(self) -> Int? {
  claim if result is some(position) {
    position == @reached and position == @bound
  } else {
    @reached != @bound
  }

  if @reached == @bound { @reached } else { none }
}

// Shows "3", or "3 to 5 (still open)".
Extreme is Shown {
  fn text(self) -> Text {
    claim if @reached == @bound { result == "{@reached}" }
    claim if @reached < @bound { result == "{@reached} to {@bound} (still open)" }
    claim if @bound < @reached { result == "{@bound} to {@reached} (still open)" }

    if @position() is some(position) { return "{position}" }
    "{min(@reached, @bound)} to {max(@reached, @bound)} (still open)"
  }
}

pub type Prospect {
  pub readonly name: Text,
  pub readonly best: Extreme,
  pub readonly worst: Extreme,
  league: Frozen<League>,
  who: Size,
}
  claim @who < @league.standings.size and @name == @league.standings[@who].name
  // Each example puts the contestant in exactly the position that's said to be reached.
  claim @best.is_reached(@league.value, @who) and @worst.is_reached(@league.value, @who)
  // The best example gives them every undecided tie, and the worst gives them none.
  claim @best.example.ending().has_luck(@who, is_lucky: true)
  claim @worst.example.ending().has_luck(@who, is_lucky: false)
  claim 1 <= @best.bound and @worst.bound <= @league.standings.size
  // No ending takes them past either bound.
  claim every ending: Ending {
    if @league.allows(ending) {
      @best.bound <= @league.position(ending, @who) <= @worst.bound
    }
  }

spec fn Extreme.is_reached(self, league: League, who: Int) -> Bool {
  identical(@example.league.value, league)
    and league.allows(@example.ending())
    and league.position(@example.ending(), who) == @reached
}

// How many of the two extremes are still open.
spec fn Prospect.open_count(self) -> Int {
  Int(@best.reached != @best.bound) + Int(@worst.reached != @worst.bound)
}

fn Prospect.find(league: Frozen<League>, who: Size, budget: Size) -> Prospect {
  proved require who < league.standings.size
  claim identical(result.league.value, league.value) and result.who == who
  claim budget * result.open_count() <= steps_taken() <= 2 * budget

  (lucky, unlucky) = (league.rivalry(who, is_lucky: true), league.rivalry(who, is_lucky: false))
  (best, worst) = (fewest_ahead(lucky, budget), most_ahead(unlucky, budget))
  prove every ending: Ending {
    if league.allows(ending) {
      1 + lucky.ahead_count(ending.awards)
        <= league.position(ending, who)
        <= 1 + unlucky.ahead_count(ending.awards)
    }
  } by {
    luck_bounds_position(league.value, lucky, true, ending)
    luck_bounds_position(league.value, unlucky, false, ending)
  }

  Prospect {
    name: league.standings[who].name,
    best: Extreme.of(league, lucky, best, is_lucky: true),
    worst: Extreme.of(league, unlucky, worst, is_lucky: false),
    league,
    who,
  }
}

// A lucky contestant wins every undecided tie, and an unlucky one loses them all.
fn League.rivalry(self, who: Size, is_lucky: Bool) -> Rivalry {
  proved require who < @standings.size
  claim @has_rivalry(result, is_lucky) and result.who == who

  start: List<Start> = List.filled_by(@standings.size, rival => {
    @standings[rival].points + Int(@ties.goes_against(who, rival, is_lucky))
  })

  Rivalry(@schedule, start, who)
}

// Whether a contestant with this luck is behind a rival with whom they finish level.
fn Ties.goes_against(self, who: Size, rival: Size, is_lucky: Bool) -> Bool {
  rival != who and match self {
    :share_better => false
    :share_worse => true
    :first_listed => rival < who
    :undecided => not is_lucky
  }
}

fn Extreme.of(
  league: Frozen<League>,
  rivalry: Rivalry,
  finding: Finding,
  is_lucky: Bool,
) -> Extreme {
  proved require league.has_rivalry(rivalry, is_lucky) and finding.is_real(rivalry)
  proved require finding.bound < rivalry.start.size
  claim result.is_reached(league.value, rivalry.who) and result.bound == finding.bound + 1
  claim result.example.ending().has_luck(rivalry.who, is_lucky)

  example = Example { league, awards: finding.awards, who: rivalry.who, is_lucky }

  // With this luck, the rivalry's count is exactly the position.
  proof luck_bounds_position(league.value, rivalry, is_lucky, example.ending())
  Extreme { reached: finding.reached + 1, bound: finding.bound + 1, example }
}

// Whether a contestant will finish in the top so many places.
pub type Verdict =
  // They will, whatever happens.
  | clinched
  // They won't, whatever happens.
  | eliminated
  // They do in their best example, and don't in their worst.
  | in_contention
  // The budget ran out before any of those was shown.
  | still_open

// With `top: 1` this is about winning. To ask who's safe when the last 3 of 20 go down, use 17.
pub fn Prospect.verdict(self, top: Int) -> Verdict {
  // Nobody who's told that they're safe can miss out, and nobody who's told that they're out can
  // get in.
  claim every ending: Ending {
    if @league.allows(ending) {
      if @league.position(ending, @who) <= top {
        result is not :eliminated
      } else {
        result is not :clinched
      }
    }
  }

  claim (result is :in_contention) == (@best.reached <= top < @worst.reached)
  claim if @best.position() is not none and @worst.position() is not none {
    result is not :still_open
  }

  // Whatever the budget, nobody is in the top 0 and everyone is in a top that's the whole field.
  claim if top <= 0 { result is :eliminated }
  claim if top >= @league.standings.size { result is :clinched }

  if @worst.bound <= top { return :clinched }
  if @best.bound > top { return :eliminated }
  if @best.reached <= top < @worst.reached { :in_contention } else { :still_open }
}

// The names of the contestants who have each verdict.
pub data Verdicts {
  clinched: List<Text>,
  eliminated: List<Text>,
  in_contention: List<Text>,
  still_open: List<Text>,
}

// Who has clinched a place in the top so many, and who is out.
pub fn verdicts(prospects: [Prospect], top: Int) -> Verdicts {
  claim lists(result.clinched, prospects, top, :clinched)
  claim lists(result.eliminated, prospects, top, :eliminated)
  claim lists(result.in_contention, prospects, top, :in_contention)
  claim lists(result.still_open, prospects, top, :still_open)

  // Nobody is left out or counted twice.
  claim result.clinched.size
      + result.eliminated.size
      + result.in_contention.size
      + result.still_open.size
    == prospects.size

  Verdicts {
    clinched: names_with(prospects, top, :clinched),
    eliminated: names_with(prospects, top, :eliminated),
    in_contention: names_with(prospects, top, :in_contention),
    still_open: names_with(prospects, top, :still_open),
  }
}

// The list has one name for each prospect with this verdict, in the order of the prospects.
spec fn lists(names: [Text], prospects: [Prospect], top: Int, verdict: Verdict) -> Bool {
  names
    == prospects.filter(prospect => prospect.verdict(top) == verdict).map(prospect => prospect.name)
}

fn names_with(prospects: [Prospect], top: Int, verdict: Verdict) -> List<Text> {
  prospects.filter_map(prospect => if prospect.verdict(top) == verdict {
    some(prospect.name)
  } else {
    none
  })
}
