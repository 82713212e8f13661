// README.md's first example.

import contention { League, Standing, game }

fn main() {
  standings = [
    Standing { name: "Harbour", points: 20 },
    Standing { name: "Rovers", points: 19 },
    Standing { name: "United", points: 17 },
    Standing { name: "Town", points: 9 },
  ]

  remaining = [game("Harbour", "Rovers", win: 3, draw: 1), game("United", "Town", win: 3, draw: 1)]
  for club in League(standings, remaining, ties: :undecided).prospects() {
    Console.print("{club.name}: best {club.best}, worst {club.worst}")
  }
}
