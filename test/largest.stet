// The league with the most entries is accepted and answered, and anything larger is refused.

import contention { Contest, max_contestants, max_entries, max_points }
import ../test_helpers/answers { need_of, prospect_of }
import ../test_helpers/leagues { numbered_league, numbered_names, reply }

fn check(found: Str, expected: Str) {
  if found != expected { panic("expected \"{expected}\", and found \"{found}\"") }
}

fn main() {
  entrants = numbered_names(100)
  vote = Contest { name: "", entrants, scoring: :shared(max_points) }
  var remaining = List.filled(max_entries / entrants.size, vote)
  league = numbered_league(List.filled(entrants.size, max_points), remaining)
  first = prospect_of(league, "0", budget: 1)
  check("{first.best}, {first.worst}", "1, 100")
  need = need_of(league, "0", top: 1, budget: 1)
  check("{need.in_own_hands()}", "yes")

  remaining.push(Contest { ..vote, entrants: ["0"] })
  check(
    reply(league.standings, remaining),
    "the contests have more than 10,000,000 entrants in all",
  )

  crowd = List.filled(max_contestants + 1, league.standings[0])
  check(reply(crowd, []), "there are more than 10,000,000 contestants")
}
