// Why the solver's count of rivals ahead gives a position in the league.

part of contention

// The rivalry gives an extra point to each rival who'd win a tie, if its contestant has this luck.
spec fn League.has_rivalry(self, rivalry: Rivalry, is_lucky: Bool) -> Bool {
  identical(rivalry.schedule, @schedule)
    and rivalry.start.size == @standings.size
    and every rival in 0..rivalry.start.size {
      wins_tie = @ties is :share_worse
        or (@ties is :first_listed and rival < rivalry.who)
        or (@ties is :undecided and not is_lucky)
      rivalry.start[rival] == @standings[rival].points + Int(rival != rivalry.who and wins_tie)
    }
}

proof fn luck_bounds_position(league: League, rivalry: Rivalry, is_lucky: Bool, ending: Ending) {
  require league.has_rivalry(rivalry, is_lucky), league.allows(ending)

  spec who = rivalry.who
  spec in_rivalry = 1 + rivalry.ahead_count(ending.awards)
  spec has_that_luck = every rival in 0..ending.lots.size {
    rival == who or (ending.lots[rival] < ending.lots[who]) != is_lucky
  }

  claim if is_lucky or has_that_luck { in_rivalry <= league.position(ending, who) }
  claim if not is_lucky or has_that_luck { in_rivalry >= league.position(ending, who) }

  prove every count in 0..=rivalry.start.size {
    by_rivalry = range_list(0, count).count(rival => rivalry.is_ahead(ending.awards, rival))
    by_league = range_list(0, count).count(rival => league.is_ahead(ending, rival, who))
    (if is_lucky or has_that_luck { by_rivalry <= by_league })
      and (if not is_lucky or has_that_luck { by_rivalry >= by_league })
  }
}

// The lucky threshold covers the haul of each ending that's in the top.
proof fn least_covers(league: League, lucky: Rivalry, least: Threshold, top: Int) {
  require league.has_rivalry(lucky, true)
  require every awards: List<Int> {
    if lucky.is_solved_by(awards, league.places_in(top) - 1) {
      least.is_floor_of(lucky.haul(awards))
    }
  }

  claim every ending: Ending {
    if league.allows(ending) and league.position(ending, lucky.who) <= top {
      least.is_floor_of(league.haul(ending, lucky.who))
    }
  } by {
    luck_bounds_position(league, lucky, true, ending)
  }
}

// The unlucky threshold covers the haul of each ending that's outside it.
proof fn risk_covers(league: League, unlucky: Rivalry, risk: Threshold, top: Int) {
  require league.has_rivalry(unlucky, false)
  require every awards: List<Int> {
    if unlucky.schedule.allows(awards) and unlucky.ahead_count(awards) >= league.places_in(top) {
      risk.is_ceiling_of(unlucky.haul(awards))
    }
  }

  claim every ending: Ending {
    if league.allows(ending) and league.position(ending, unlucky.who) > top {
      risk.is_ceiling_of(league.haul(ending, unlucky.who))
    }
  } by {
    luck_bounds_position(league, unlucky, false, ending)
  }
}

proof fn has_an_ending(league: League) {
  claim any ending: Ending { league.allows(ending) }

  awards = some_awards(league.schedule, league.schedule.contests.size)
  prove league.allows(Ending { awards, lots: range_list(0, league.standings.size) })
}
