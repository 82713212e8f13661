// How many points one contestant needs. A *haul* is the points that they gain from all of the
// remaining contests, and can be negative.

part of contention

// Results that give the contestant exactly this haul.
pub data Scenario { haul: Int, example: Example }

// The smallest or largest haul with which something can happen.
pub type Figure =
  // It can't happen.
  | no_haul
  | settled(Scenario)
  // The budget ran out. This has the best scenario that was found, and a haul that no results pass.
  | still_open(Scenario?, Int)

// The magic number: the smallest haul that makes the place sure, along with every larger one.
pub type Enough =
  // Even their largest haul can miss out.
  | no_haul
  | settled(Int)
  // The budget ran out. If this has a haul, that's enough, though a smaller one may do.
  | still_open(Int?)

pub type Need {
  pub readonly name: Text,
  // The smallest haul with which some results put them in the top.
  pub readonly least: Figure,
  // The largest haul with which some results leave them outside it.
  pub readonly risk: Figure,
  pub readonly enough: Enough,
  league: Frozen<League>,
  who: Size,
  top: Int,
}
  claim @who < @league.standings.size and @name == @league.standings[@who].name
  // Each example gives exactly its haul, and a position on the right side of the cut.
  claim if @least.scenario() is some(least) {
    least.is_real(@league.value, @who, is_lucky: true)
      and @league.position(least.example.ending(), @who) <= @top
  }
  claim if @risk.scenario() is some(risk) {
    risk.is_real(@league.value, @who, is_lucky: false)
      and @league.position(risk.example.ending(), @who) > @top
  }
  // No results get them in with less than Least, or leave them out with more than Risk.
  claim every ending: Ending {
    if @league.allows(ending) {
      haul = @league.haul(ending, @who)
      if @league.position(ending, @who) <= @top {
        @least.bound() is some(least) and least <= haul
      } else {
        @risk.bound() is some(risk) and haul <= risk
      }
    }
  }
  // They can really get a haul that's enough, and can't miss out with that much or more.
  claim if @enough.haul() is some(enough) { @league.is_enough(@who, @top, enough) }
  // Unless that's still open, any smaller haul is one that Risk's example matches or beats.
  claim if @enough is not :still_open(_) {
    every ending: Ending {
      haul = @league.haul(ending, @who)
      if @league.allows(ending) {
        (@enough is :settled(enough) and enough <= haul)
          or (@risk is :settled(risk) and haul <= risk.haul)
      }
    }
  }
  claim if @risk is :still_open(_, _) { @enough is :still_open(_) }
  claim if @risk is :settled(risk) { risk.haul.abs() <= max_haul }
  claim if @enough.haul() is some(enough) { enough.abs() <= max_haul }
  // Nobody is both out and safe.
  claim @least is not :no_haul or @risk is not :no_haul
  // Whatever the budget, nobody is in the top 0 and everyone is in a top that's the whole field.
  claim if @top <= 0 { @least is :no_haul }
  claim if @top >= @league.standings.size { @risk is :no_haul }

spec fn League.haul(self, ending: Ending, who: Int) -> Int {
  gained(@schedule.owners, ending.awards, who)
}

spec fn League.is_enough(self, who: Int, top: Int, haul: Int) -> Bool {
  (any awards: List<Points> {
    @schedule.allows(awards) and gained(@schedule.owners, awards, who) == haul
  })
    and every ending: Ending {
      if @allows(ending) and @haul(ending, who) >= haul { @position(ending, who) <= top }
    }
}

spec fn Figure.bound(self) -> Int? {
  match self {
    :no_haul => none
    :settled(scenario) => scenario.haul
    :still_open(_, bound) => bound
  }
}

spec fn Figure.scenario(self) -> Scenario? {
  match self {
    :no_haul => none
    :settled(scenario) => scenario
    :still_open(best, _) => best
  }
}

spec fn Scenario.is_real(self, league: League, who: Int, is_lucky: Bool) -> Bool {
  identical(@example.league.value, league)
    and league.allows(@example.ending())
    and @example.ending().has_luck(who, is_lucky)
    and league.haul(@example.ending(), who) == @haul
}

// How many budgets were spent without settling a figure. Risk and Enough share one.
spec fn Need.open_count(self) -> Int {
  Int(@least is :still_open(_, _)) + Int(@risk is :still_open(_, _) or @enough is :still_open(_))
}

fn Need.find(league: Frozen<League>, who: Size, top: Int, budget: Size) -> Need {
  proved require who < league.standings.size
  claim identical(result.league.value, league.value) and result.who == who and result.top == top
  claim budget * result.open_count() <= steps_taken() <= 2 * budget

  lucky = league.rivalry(who, is_lucky: true)
  var steps = budget
  least = lowest_haul(lucky, league.places_in(top) - 1, above: none, edit steps)
  safety = Safety.find(league, who, top, budget)
  proof least_covers(league.value, lucky, least, top)
  proof has_an_ending(league.value)

  Need {
    name: league.standings[who].name,
    least: Figure.of(league, lucky, least, is_lucky: true),
    risk: take safety.risk,
    enough: safety.enough,
    league,
    who,
    top,
  }
}

fn League.places_in(self, top: Int) -> Size { top.clamp(0, @standings.size) }

// Least is the figure for a lucky contestant, and Risk is the one for an unlucky one.
fn Figure.of(
  league: Frozen<League>,
  rivalry: Rivalry,
  threshold: Threshold,
  is_lucky: Bool,
) -> Figure {
  proved require league.has_rivalry(rivalry, is_lucky)
  proved require if threshold.best is some(found) {
    rivalry.schedule.allows(found.awards) and rivalry.haul(found.awards) == found.haul
  }

  claim if result.scenario() is some(scenario) {
    threshold.best is some(found)
      and scenario.haul == found.haul
      and scenario.is_real(league.value, rivalry.who, is_lucky)
      and league.position(scenario.example.ending(), rivalry.who)
        == 1 + rivalry.ahead_count(found.awards)
  }

  claim match result {
    :no_haul => threshold.open is none and threshold.best is none
    :settled(_) => threshold.open is none
    :still_open(_, bound) => threshold.open is some(open)
      and bound == if is_lucky { open.low } else { open.high }
  }

  best = threshold.best.map(found => {
    example = Example { league, awards: found.awards, who: rivalry.who, is_lucky }

    // With this luck, the rivalry's count is exactly the position.
    proof luck_bounds_position(league.value, rivalry, is_lucky, example.ending())
    Scenario { haul: found.haul, example }
  })

  if threshold.open is some(open) {
    return :still_open(best, if is_lucky { open.low } else { open.high })
  }

  if best is some(scenario) { :settled(scenario) } else { :no_haul }
}

// The haul that's known to be enough, if there is one.
spec fn Enough.haul(self) -> Int? {
  match self {
    :no_haul => none
    :settled(haul) => haul
    :still_open(haul) => haul
  }
}

pub type InOwnHands = yes | no | still_open

// Whether some haul makes the place sure, whatever happens elsewhere.
pub fn Need.in_own_hands(self) -> InOwnHands {
  claim (result is :yes) == (@enough is :settled(_) or @enough is :still_open(some(_)))
  claim (result is :no) == (@enough is :no_haul)

  match @enough {
    :settled(_) | :still_open(some(_)) => :yes
    :no_haul => :no
    :still_open(none) => :still_open
  }
}

// Shows "clinched", "out", "sure with 6, possible with 1" or "needs help, possible with 3". If the
// budget didn't settle that, it shows what's known, and then "(still open)".
Need is Shown {
  fn text(self) -> Text {
    claim if @least is :no_haul { result == "out" }
    claim if @risk is :no_haul { result == "clinched" }
    claim if @least is :settled(least) and @risk is not :no_haul {
      match @enough {
        :settled(enough) => result == "sure with {enough}, possible with {least.haul}"
        :no_haul => result == "needs help, possible with {least.haul}"
        :still_open(_) => result.ends_with(" (still open)")
      }
    }

    claim if @least is :still_open(_, _) and @risk is not :no_haul {
      result.ends_with(" (still open)")
    }

    hope = match @least {
      :no_haul => return "out"
      :settled(least) => "possible with {least.haul}"
      :still_open(some(best), bound) => "possible with {best.haul}, needs at least {bound}"
      :still_open(none, bound) => "needs at least {bound}"
    }

    if @risk is :no_haul { return "clinched" }

    safety: Text = match @enough {
      :settled(haul) | :still_open(some(haul)) => "sure with {haul}, "
      :no_haul => "needs help, "
      :still_open(none) => ""
    }

    is_open = @least is :still_open(_, _) or @enough is :still_open(_)
    if is_open { "{safety}{hope} (still open)" } else { "{safety}{hope}" }
  }
}
