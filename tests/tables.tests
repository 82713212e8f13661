// A last round at separate tables, each of which shares out some points.
import contention { Contest, League, Standing, Ties }
import ./needs { need_of }

pub fn at_tables(points: [Int], seats: Size, total: Int, ties: Ties = :undecided) -> League {
  standings = List.filled_by(points.size, at => Standing { name: "{at}", points: points[at] })
  names = standings.map(standing => standing.name)
  tables = names.chunks(seats)
    .map(entrants => Contest { name: "table", entrants, scoring: :shared(total) })
  League(standings, tables, ties)
}

fn quiz_night(field: Size, seats: Size) -> League {
  at_tables(List.filled_by(field, at => 5 * at % 21), seats, total: 20)
}

test "a worst position with a last round in fours" {
  expect quiz_night(200, seats: 4).prospect("4")?.worst.position() == 120
}

test "a need with a last round in fours or threes" {
  expect "{need_of(quiz_night(200, seats: 4), "2", top: 66)}" == "sure with 17, possible with 4"
  expect "{need_of(quiz_night(150, seats: 3), "2", top: 50)}" == "sure with 18, possible with 4"
}

test "a safe total with a last round in fours or threes" {
  expect quiz_night(200, seats: 4).safe_total(top: 66) == :settled(27)
  expect quiz_night(150, seats: 3).safe_total(top: 50) == :settled(28)
}
