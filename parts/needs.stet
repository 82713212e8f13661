// How many points one contestant needs. A *haul* is the points that they gain from all of the
// remaining contests, and can be negative.

part of contention

// Results that give the contestant exactly this haul.
pub data Scenario { haul: Int, example: Example }

// The smallest or largest haul with which something can happen.
pub type Figure =
  // It can't happen.
  | no_haul
  | settled(Scenario)
  // The budget ran out. This has the best scenario that was found, and a haul that no results pass.
  | still_open(Scenario?, Int)

pub type Need {
  pub readonly name: Text,
  // The smallest haul with which some results put them in the top.
  pub readonly least: Figure,
  // The largest haul with which some results leave them outside it.
  pub readonly risk: Figure,
  league: Frozen<League>,
  who: Size,
  top: Int,
}
  claim @who < @league.standings.size and @name == @league.standings[@who].name
  // Each example gives exactly its haul, and a position on the right side of the cut.
  claim @least.is_shown(@league.value, @who, @top, is_in: true)
  claim @risk.is_shown(@league.value, @who, @top, is_in: false)
  // No results get them in with less than Least, or leave them out with more than Risk.
  claim every ending: Ending {
    if @league.allows(ending) {
      haul = @league.haul(ending, @who)
      if @league.position(ending, @who) <= @top {
        @least.bound() is some(least) and least <= haul
      } else {
        @risk.bound() is some(risk) and haul <= risk
      }
    }
  }
  // Whatever the budget, nobody is in the top 0 and everyone is in a top that's the whole field.
  claim if @top <= 0 { @least is :no_haul }
  claim if @top >= @league.standings.size { @risk is :no_haul }

spec fn League.haul(self, ending: Ending, who: Int) -> Int {
  gained(@schedule.owners, ending.awards, who)
}

spec fn Figure.bound(self) -> Int? {
  match self {
    :no_haul => none
    :settled(scenario) => scenario.haul
    :still_open(_, bound) => bound
  }
}

// An example of getting in wins every undecided tie, and one of missing out loses them all.
spec fn Figure.is_shown(self, league: League, who: Int, top: Int, is_in: Bool) -> Bool {
  (:settled(scenario) | :still_open(some(scenario), _)) = self else return true
  ending = scenario.example.ending()
  identical(scenario.example.league.value, league)
    and league.allows(ending)
    and ending.has_luck(who, is_lucky: is_in)
    and league.haul(ending, who) == scenario.haul
    and (league.position(ending, who) <= top) == is_in
}

// How many of the two budgets were spent without settling a figure.
spec fn Need.open_count(self) -> Int {
  Int(@least is :still_open(_, _)) + Int(@risk is :still_open(_, _))
}

fn Need.find(league: Frozen<League>, who: Size, top: Int, budget: Size) -> Need {
  proved require who < league.standings.size
  claim identical(result.league.value, league.value) and result.who == who and result.top == top
  claim budget * result.open_count() <= steps_taken() <= 2 * budget

  places: Size = top.clamp(0, league.standings.size)
  (lucky, unlucky) = (league.race(who, is_lucky: true), league.race(who, is_lucky: false))
  var least_steps = budget, risk_steps = budget
  least = lowest_haul(lucky, places - 1, -max_haul, edit least_steps)
  risk = highest_haul(unlucky, places, edit risk_steps)

  Need {
    name: league.standings[who].name,
    least: Figure.of(league, lucky, least, is_lucky: true),
    risk: Figure.of(league, unlucky, risk, is_lucky: false),
    league,
    who,
    top,
  }
}

// Least is the figure for a lucky contestant, and Risk is the one for an unlucky one.
fn Figure.of(league: Frozen<League>, race: Race, threshold: Threshold, is_lucky: Bool) -> Figure {
  best = threshold.best.map(found => {
    example = Example { league, awards: found.awards, who: race.who, is_lucky }
    Scenario { haul: found.haul, example }
  })

  if threshold.open is some(open) {
    return :still_open(best, if is_lucky { open.low } else { open.high })
  }

  if best is some(scenario) { :settled(scenario) } else { :no_haul }
}
