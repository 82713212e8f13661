// One bonus point allows the same results whether it's ranked or shared.
import contention { Contest, League, Scoring, Ties }
import ./losses { round_robin }

fn with_bonus(league: League, scoring: Scoring) -> League {
  entrants = league.standings.map(standing => standing.name)
  bonus = Contest { name: "bonus", entrants, scoring }
  League(league.standings, league.remaining + [bonus], league.ties)
}

test "a bonus point gives the same safe total, however it's written" {
  league = round_robin(List.filled_by(20, at => at % 5), rounds: 6, :undecided, win: 3, draw: 1)
  total = with_bonus(league, each(Scoring.ranked([1]), :shared(1))).safe_total(top: 17)
  expect "{total}" == "a total of 12 is enough"
}
