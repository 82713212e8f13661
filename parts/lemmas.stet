// Why the solver's count of rivals ahead gives a position in the league.

part of contention

// The race gives an extra point to each rival who'd win a tie, if its contestant has this luck.
spec fn League.has_race(self, race: Race, is_lucky: Bool) -> Bool {
  identical(race.schedule, @schedule)
    and race.start.size == @standings.size
    and every rival in 0..race.start.size {
      wins_tie = @ties is :share_worse
        or (@ties is :first_listed and rival < race.who)
        or (@ties is :undecided and not is_lucky)
      race.start[rival] == @standings[rival].points + Int(rival != race.who and wins_tie)
    }
}

proof fn luck_bounds_position(league: League, race: Race, is_lucky: Bool, ending: Ending) {
  require league.has_race(race, is_lucky), league.allows(ending)

  spec who = race.who
  spec in_race = 1 + race.ahead_count(ending.awards)
  spec has_that_luck = every rival in 0..ending.lots.size {
    rival == who or (ending.lots[rival] < ending.lots[who]) != is_lucky
  }

  claim if is_lucky or has_that_luck { in_race <= league.position(ending, who) }
  claim if not is_lucky or has_that_luck { in_race >= league.position(ending, who) }

  prove every count in 0..=race.start.size {
    by_race = range_list(0, count).count(rival => race.is_ahead(ending.awards, rival))
    by_league = range_list(0, count).count(rival => league.is_ahead(ending, rival, who))
    (if is_lucky or has_that_luck { by_race <= by_league })
      and (if not is_lucky or has_that_luck { by_race >= by_league })
  }
}

// Each ending is on one side of the cut, and the threshold for that side covers its haul.
proof fn thresholds_cover(
  league: League,
  lucky: Race,
  unlucky: Race,
  least: Threshold,
  risk: Threshold,
  top: Int,
) {
  spec (who, places) = (lucky.who, max(0, min(top, league.standings.size)))

  require league.has_race(lucky, true), league.has_race(unlucky, false), unlucky.who == who
  require every awards: List<Int> {
    if lucky.is_solved_by(awards, places - 1) { least.is_floor_of(lucky.haul(awards)) }
  }

  require every awards: List<Int> {
    if unlucky.schedule.allows(awards) and unlucky.ahead_count(awards) >= places {
      risk.is_ceiling_of(unlucky.haul(awards))
    }
  }

  claim every ending: Ending {
    if league.allows(ending) {
      haul = league.haul(ending, who)
      if league.position(ending, who) <= top {
        least.is_floor_of(haul)
      } else {
        risk.is_ceiling_of(haul)
      }
    }
  } by {
    luck_bounds_position(league, lucky, true, ending)
    luck_bounds_position(league, unlucky, false, ending)
  }

  // There's always an ending.
  claim least.best is not none
    or least.open is not none
    or risk.best is not none
    or risk.open is not none

  awards = some_awards(league.schedule, league.schedule.contests.size)
  ending = Ending { awards, lots: range_list(0, league.standings.size) }
  luck_bounds_position(league, unlucky, false, ending)
}
