// Games in which a loss scores something other than 0.
import contention { League, Standing, Ties, game }
import ../bench/seasons { pairings }
import ./needs { need_of }

// The first rounds of a round robin are left.
pub fn round_robin(
  points: [Int],
  rounds: Size,
  ties: Ties,
  win: Int,
  draw: Int? = none,
  loss: Int = 0,
) -> League {
  standings = List.filled_by(points.size, at => Standing { name: "{at}", points: points[at] })
  names = standings.map(standing => standing.name)
  pairs = List.filled_by(rounds, round => pairings(names, round)).flat_map(round => round)
  League(standings, pairs.map(((home, away)) => game(home, away, win, draw, loss)), ties)
}

fn to_win_outright(field: Size, win: Int, loss: Int) -> Text {
  league = round_robin(List.filled(field, 0), rounds: 9, :share_worse, win, loss: loss)
  "{need_of(league, "0", top: 1)}"
}

test to_win_outright {
  12, 1, 0  => "needs help, possible with 6"
  12, 1, -1 => "needs help, possible with 3"
  12, 3, 1  => "needs help, possible with 21"
  64, 1, -1 => "needs help, possible with 3"
}
