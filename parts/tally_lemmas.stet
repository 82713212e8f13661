// Why a tally of everyone's Risk and Enough gives the safe total.

part of contention

// The total is high enough for this contestant.
spec fn League.is_covered_by(self, who: Int, top: Int, total: Int) -> Bool {
  0 <= who < @standings.size and @is_safe_on(who, top, total) and @has_sum_within(who, top, total)
}

// One point less wouldn't be high enough for them.
spec fn League.asks_for(self, who: Int, top: Int, total: Int) -> Bool {
  not @is_covered_by(who, top, total - 1)
}

// Whether the tally is true of the first so many contestants.
spec fn Tally.is_true(self, league: League, top: Int, count: Int) -> Bool {
  (every who in 0..count { @accounts_for(league, top, who) })
    and (if @has_total {
      any who in 0..count { league.has_sum(who, top) }
    })
    and if @settled is some(total) {
      any who in 0..count { league.asks_for(who, top, total) }
    }
}

spec fn Tally.accounts_for(self, league: League, top: Int, who: Int) -> Bool {
  @has_unknown
    or league.has_clinched(who, top)
    or (@open is some(total) and league.is_covered_by(who, top, total))
    or (@settled is some(total)
      and league.is_covered_by(who, top, total)
      and (@has_total or not league.has_sum(who, top)))
}

// A haul that's enough is above Risk, so it can't be below a settled Enough.
proof fn no_less_is_enough(safety: Safety) {
  spec (league, who, top) = (safety.league.value, safety.who, safety.top)

  claim every haul: Int {
    if safety.risk is :settled(_)
        and safety.enough is not :still_open(_)
        and league.is_enough(who, top, haul) {
      safety.enough is :settled(enough) and enough <= haul
    }
  }

  :settled(risk) = safety.risk else return
  if safety.enough is :still_open(_) { return }
  prove every awards: List<Points> {
    haul = gained(league.schedule.owners, awards, who)
    if league.schedule.allows(awards) {
      haul <= risk.haul or (safety.enough is :settled(enough) and enough <= haul)
    }
  } by {
    if league.schedule.allows(awards) {
      ending = Ending { awards, lots: range_list(0, league.standings.size) }
      prove league.allows(ending)
        and league.haul(ending, who) == gained(league.schedule.owners, awards, who)
    }
  }
}

// With a top of 0 or less nobody has an Enough, and with the whole field everyone has clinched.
proof fn no_sum_without_a_cut(league: League, top: Int) {
  require top <= 0 or top >= league.standings.size
  claim every who in 0..league.standings.size { not league.has_sum(who, top) }

  prove every who in 0..league.standings.size {
    every awards: List<Points> {
      if top <= 0 and league.schedule.allows(awards) {
        not league.is_enough(who, top, gained(league.schedule.owners, awards, who))
      }
    }
  } by {
    if league.schedule.allows(awards) {
      ending = Ending { awards, lots: range_list(0, league.standings.size) }
      prove league.allows(ending) and league.position(ending, who) >= 1
    }
  }
}

// What Risk and Enough say, in terms of totals.
proof fn safety_gives_total(safety: Safety) {
  spec (league, who, top) = (safety.league.value, safety.who, safety.top)
  spec points = league.standings[who].points

  claim if safety.risk is :no_haul { league.has_clinched(who, top) }
  claim if safety.enough.haul() is some(haul) { league.is_covered_by(who, top, points + haul) }
  claim if safety.enough.haul() is not none and safety.risk.scenario() is not none {
    league.has_sum(who, top)
  }

  claim if safety.enough is :settled(haul) and safety.risk is :settled(_) {
    league.asks_for(who, top, points + haul)
  }

  claim if safety.enough is :no_haul and safety.risk is :settled(risk) {
    not league.has_sum(who, top)
      and league.is_covered_by(who, top, points + risk.haul + 1)
      and league.asks_for(who, top, points + risk.haul + 1)
  }

  no_less_is_enough(safety)
}
