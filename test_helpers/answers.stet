// Asks about one contestant, and reads the answers.

import contention { Figure, League, Need, Prospect, default_budget }

pub fn prospect_of(league: League, name: Str, budget: Size = default_budget) -> Prospect {
  require league.standings.any(standing => standing.name == name)

  league.prospect(name, budget) else panic("{name} is in the standings")
}

pub fn need_of(league: League, name: Str, top: Int, budget: Size = default_budget) -> Need {
  require league.standings.any(standing => standing.name == name)

  league.need(name, top, budget) else panic("{name} is in the standings")
}

// How many of the best and the worst position are still open.
pub fn open_extremes(prospect: Prospect) -> Int {
  Int(prospect.best.position() is none) + Int(prospect.worst.position() is none)
}

// How many of Least, Risk and Enough are still open.
pub fn open_figures(need: Need) -> Int {
  [need.least, need.risk].count(figure => figure is :still_open(_, _))
    + Int(need.enough is :still_open(_))
}

fn shown(figure: Figure) -> Text {
  match figure {
    :no_haul => "none"
    :settled(scenario) => "{scenario.haul}"
    :still_open(_, _) => "open"
  }
}

// Least, Risk and Enough.
pub fn figures(need: Need) -> Text {
  enough: Text = match need.enough {
    :no_haul => "none"
    :settled(haul) => "{haul}"
    :still_open(_) => "open"
  }

  "{shown(need.least)}, {shown(need.risk)}, {enough}"
}
