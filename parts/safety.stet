// What makes one contestant's place sure. That's the half of a need which a safe total uses.

part of contention

type Safety { risk: Figure, enough: Enough, league: Frozen<League>, who: Size, top: Int }
  claim @who < @league.standings.size
  claim if @risk.scenario() is some(risk) {
    risk.is_real(@league.value, @who, is_lucky: false)
      and @league.position(risk.example.ending(), @who) > @top
  }
  // No results leave them out with more than Risk.
  claim every ending: Ending {
    if @league.allows(ending) and @league.position(ending, @who) > @top {
      @risk.bound() is some(risk) and @league.haul(ending, @who) <= risk
    }
  }
  // They can really get a haul that's enough, and can't miss out with that much or more.
  claim if @enough.haul() is some(enough) { @league.is_enough(@who, @top, enough) }
  // Unless that's still open, any smaller haul is one that Risk's example matches or beats.
  claim if @enough is not :still_open(_) {
    every ending: Ending {
      haul = @league.haul(ending, @who)
      if @league.allows(ending) {
        (@enough is :settled(enough) and enough <= haul)
          or (@risk is :settled(risk) and haul <= risk.haul)
      }
    }
  }
  claim if @risk is :still_open(_, _) { @enough is :still_open(_) }
  claim if @risk is :settled(risk) { risk.haul.abs() <= max_haul }
  claim if @enough.haul() is some(enough) { enough.abs() <= max_haul }
  claim if @top >= @league.standings.size { @risk is :no_haul }

fn Safety.find(league: Frozen<League>, who: Size, top: Int, budget: Size) -> Safety {
  proved require who < league.standings.size
  claim identical(result.league.value, league.value) and result.who == who and result.top == top
  claim steps_taken() <= budget and if result.enough is :still_open(_) { steps_taken() == budget }

  unlucky = league.rivalry(who, is_lucky: false)
  var steps = budget
  risk = highest_haul(unlucky, league.places_in(top), edit steps)
  enough = Enough.above(unlucky, risk, edit steps)
  proof risk_covers(league.value, unlucky, risk, top)

  Safety { risk: Figure.of(league, unlucky, risk, is_lucky: false), enough, league, who, top }
}

// Enough can't be known without Risk, so it goes on with the steps that Risk left.
fn Enough.above(rivalry: Rivalry, risk: Threshold, edit steps: Size) -> Enough {
  proved require if risk.open is some(open) and risk.best is some(best) { best.haul < open.high }
  claim if result.haul() is some(enough) {
    (any awards: List<Points> {
      rivalry.schedule.allows(awards) and rivalry.haul(awards) == enough
    })
      and every haul: Int {
        if risk.is_ceiling_of(haul) { haul < enough }
      }
  }

  claim if result is not :still_open(_) {
    risk.open is none and every awards: List<Int> {
      if rivalry.schedule.allows(awards) {
        (result is :settled(enough) and enough <= rivalry.haul(awards))
          or (risk.best is some(best) and rivalry.haul(awards) <= best.haul)
      }
    }
  }

  claim steps == old steps - steps_taken()
  claim if result is :still_open(_) and risk.open is none { steps == 0 }

  // They can't miss out above Risk, so Enough is just the next haul that they can get.
  highest: Haul? = risk.open?.high else risk.best?.haul
  next = next_haul(rivalry, above: highest, edit steps)
  if risk.open is not none or next.open is not none { return :still_open(next.best?.haul) }

  if next.best is some(found) { :settled(found.haul) } else { :no_haul }
}
