// The league with the most entries is accepted and answered, and anything larger is refused.

import contention { Contest, League, Standing, max_contestants, max_entries, max_points }

fn refusal(standings: [Standing], remaining: [Contest]) -> Text {
  _ = League(standings, remaining, :undecided) catch problem { return "{problem}" }
  "accepted"
}

fn check(found: Str, expected: Str) {
  if found != expected { panic("expected \"{expected}\", and found \"{found}\"") }
}

fn main() {
  entrants = List.filled_by(100, number => "{number}")
  standings = entrants.map(name => Standing { name, points: max_points })
  vote = Contest { name: "", entrants, scoring: :shared(max_points) }
  var remaining = List.filled(max_entries / entrants.size, vote)
  league = League(standings, remaining, :undecided)
  first = league.prospect("0", budget: 1) else panic("0 is there")
  check("{first.best}, {first.worst}", "1, 100")
  need = league.need("0", top: 1, budget: 1) else panic("0 is there")
  check("{need.in_own_hands()}", "yes")

  remaining.push(Contest { ..vote, entrants: ["0"] })
  check(refusal(standings, remaining), "the contests have more than 10,000,000 entrants in all")

  crowd = List.filled(max_contestants + 1, standings[0])
  check(refusal(crowd, []), "there are more than 10,000,000 contestants")
}
