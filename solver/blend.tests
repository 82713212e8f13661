import ./flow { pour }
import ./overload { is_overloaded }
import ./scales { unscaled }
import ./schedule { Schedule }

// Contestant 0 has finished on 10 points, and 1 has three games against 2.
fn series(first: Int, second: Int) -> Race {
  var schedule = Schedule()
  for _ in 0..3 { schedule.add([1, 2], :listed([[3, 0], [1, 1], [0, 3]])) }
  Race(schedule, [10, first, second], who: 0)
}

fn with_all_behind(race: Race) -> Region {
  var region = Region.whole(race)
  for rival in 1..=2 { region.choose(:behind(rival)) }
  region
}

const lopsided: List<Points> = [3, 0, 3, 0, 3, 0]

// The games give at least six points, and there's room for six. But only three draws give so few.
test "a blend sees that a draw's points can't all go to one side" {
  race = series(9, 5)
  region = with_all_behind(race)
  expect pour(race, region, unscaled, :unlimited).weights is none
  expect is_overloaded(race, 0, region, unscaled, blend(race, region, lopsided).weights)
}

test "a blend finds the draws that keep both behind" {
  race = series(7, 7)
  expect blend(race, with_all_behind(race), lopsided).awards == [1, 1, 1, 1, 1, 1]
}

test "an ending that keeps everyone behind is left alone" {
  race = series(1, 1)
  expect blend(race, with_all_behind(race), lopsided).awards == lopsided
}
