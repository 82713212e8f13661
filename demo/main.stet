// A program that uses the package, on a football league and on a quiz.

import contention { Contest, League, Outcome, Standing, game, verdicts }

fn football() -> League {
  standings = [
    Standing { name: "Harbour", points: 20 },
    Standing { name: "Rovers", points: 19 },
    Standing { name: "Albion", points: 16 },
    Standing { name: "United", points: 14 },
    Standing { name: "Town", points: 9 },
    Standing { name: "Wanderers", points: 5 },
  ]

  fixtures = [
    ("Harbour", "Rovers"),
    ("Albion", "Town"),
    ("United", "Wanderers"),
    ("Harbour", "Wanderers"),
    ("Rovers", "Albion"),
    ("Town", "United"),
  ]

  // Goal difference will break a tie, and nobody knows yet what that will be.
  League(standings, fixtures.map(((home, away)) => game(home, away, win: 3, draw: 1)), :undecided)
}

fn quiz() -> League {
  standings = [
    Standing { name: "Owls", points: 48 },
    Standing { name: "Foxes", points: 41 },
    Standing { name: "Moles", points: 24 },
  ]

  entrants = standings.map(standing => standing.name)
  gamble = [
    Outcome { label: "Foxes win their gamble", points: [4] },
    Outcome { label: "Foxes lose their gamble", points: [-4] },
  ]

  remaining = [
    Contest { name: "Buzzer round", entrants, scoring: :shared(10) },
    Contest { name: "Judged drawing", entrants, scoring: :ranked([5, 3]) },
    Contest { name: "Gamble", entrants: ["Foxes"], scoring: :one_of(gamble) },
  ]

  League(standings, remaining, :share_better)
}

fn report(league: League, top: Int, underdog: Str) {
  prospects = league.prospects()
  for prospect in prospects {
    Console.print("{prospect.name.pad_end(10)} best {prospect.best}, worst {prospect.worst}")
  }

  Console.print("Sure of the top {top}: {verdicts(prospects, top).clinched.join(", ")}")
  Console.print("Can't win: {verdicts(prospects, top: 1).eliminated.join(", ")}")

  hope = league.prospect(underdog) else panic("the underdog is in the standings")
  Console.print("How {underdog} can reach position {hope.best.reached}:")
  for outcome in hope.best.example.outcomes() { Console.print("  {outcome.label}") }
  for row in hope.best.example.final_table() {
    Console.print("  {row.position}. {row.name.pad_end(10)} {row.points}")
  }
}

fn main() {
  report(football(), top: 4, underdog: "United")
  Console.print("")
  report(quiz(), top: 2, underdog: "Moles")
}
