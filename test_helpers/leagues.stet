// Builds the leagues that the tests and the scripts share.

import contention { Contest, League, Scoring, Standing, Ties, game }

// "accepted", or the reason why the league is refused.
pub fn reply(standings: [Standing], remaining: [Contest]) -> Text {
  _ = League(standings, remaining, :undecided) catch problem { return "{problem}" }
  "accepted"
}

fn accepted(standings: [Standing], remaining: [Contest], ties: Ties) -> League {
  League(standings, remaining, ties) catch problem { panic("the league was refused: {problem}") }
}

pub fn league_of(points: [(Str, Int)], remaining: [Contest], ties: Ties = :undecided) -> League {
  accepted(points.map(((name, total)) => Standing { name, points: total }), remaining, ties)
}

// The names "0", "1" and so on.
pub fn numbered_names(field: Size) -> List<Text> { List.filled_by(field, number => "{number}") }

// A league whose contestants have those names.
pub fn numbered_league(points: [Int], remaining: [Contest], ties: Ties = :undecided) -> League {
  standings = List.filled_by(points.size, at => Standing { name: "{at}", points: points[at] })
  accepted(standings, remaining, ties)
}

// The points 0, 1 and so on, which start again after so many scores.
pub fn cycling_points(field: Size, scores: Size) -> List<Int> {
  List.filled_by(field, at => at % scores)
}

pub fn names_in(league: League) -> List<Text> { league.standings.map(standing => standing.name) }

pub fn with_contest(league: League, contest: Contest) -> League {
  accepted(league.standings, league.remaining + [contest], league.ties)
}

// One more contest is left, which everyone is in.
pub fn with_bonus(league: League, scoring: Scoring) -> League {
  with_contest(league, Contest { name: "bonus", entrants: names_in(league), scoring })
}

pub fn football(home: Str, away: Str) -> Contest { game(home, away, win: 3, draw: 1) }

// The league of README.md's example.
pub fn four_clubs(ties: Ties = :undecided) -> League {
  league_of(
    [("Harbour", 20), ("Rovers", 19), ("United", 17), ("Town", 9)],
    [football("Harbour", "Rovers"), football("United", "Town")],
    ties,
  )
}

pub fn two_rounds() -> League {
  round = [football("A", "D"), football("B", "C")]
  league_of([("A", 30), ("B", 29), ("C", 29), ("D", 10)], round[..] + round)
}

// Each question's prize goes to one winner.
pub fn quiz(points: [Int], prizes: [Int], ties: Ties = :undecided) -> League {
  entrants = numbered_names(points.size)
  questions = prizes.map(prize => Contest { name: "question", entrants, scoring: :ranked([prize]) })
  numbered_league(points, questions, ties)
}

// Three rounds of a quiz are left, and each shares out a total among everyone.
pub fn buzzer_quiz(points: [Int], total: Int) -> League {
  round = Contest { name: "round", entrants: numbered_names(points.size), scoring: :shared(total) }
  numbered_league(points, [round, round, round])
}

// A last round at separate tables, each of which shares out the total.
pub fn at_tables(points: [Int], seats: Size, total: Int, ties: Ties = :undecided) -> League {
  names = numbered_names(points.size)
  tables = names.chunks(seats)
    .map(entrants => Contest { name: "table", entrants, scoring: :shared(total) })
  numbered_league(points, tables, ties)
}

// Points from 0 to 20, which are mixed at every table.
pub fn table_points(field: Size) -> List<Int> { List.filled_by(field, at => 5 * at % 21) }

// A season's last tournament, which has 70 prizes.
pub fn golf(points: [Int], ties: Ties = :undecided) -> League {
  prizes = List.filled_by(70, place => 500 / (place + 1))
  final = Contest { name: "final", entrants: numbered_names(points.size), scoring: :ranked(prizes) }
  numbered_league(points, [final], ties)
}

// Each player is 6 points behind the one before.
pub fn golf_points(field: Size) -> List<Int> { List.filled_by(field, at => 6 * (field - at)) }

// The first rounds of a round robin are left.
pub fn round_robin(
  points: [Int],
  rounds: Size,
  ties: Ties,
  win: Int,
  draw: Int? = none,
  loss: Int = 0,
) -> League {
  names = numbered_names(points.size)
  pairs = List.filled_by(rounds, round => pairings(names, round)).flat_map(round => round)
  numbered_league(points, pairs.map(((home, away)) => game(home, away, win, draw, loss)), ties)
}

// A round of a round robin, by the circle method.
pub fn pairings(names: [Text], round: Int) -> List<(Text, Text)> {
  circle = names.size - 1
  List.filled_by(names.size / 2, at => {
    opponent = if at == 0 { circle } else { (round + circle - at) % circle }
    (names[(round + at) % circle], names[opponent])
  })
}
