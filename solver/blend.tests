import ./flow { pour }
import ./overload { is_overloaded }
import ./scales { unscaled }
import ./schedule { Schedule }

// Contestant 0 has finished on 10 points, and 1 has three games against 2.
fn series(first: Int, second: Int) -> Rivalry {
  var schedule = Schedule()
  for _ in 0..3 { schedule.add([1, 2], :listed([[3, 0], [1, 1], [0, 3]])) }
  Rivalry(schedule, [10, first, second], who: 0)
}

fn with_all_behind(rivalry: Rivalry) -> Region {
  var region = Region.whole(rivalry)
  for rival in 1..=2 { region.choose(:behind(rival)) }
  region
}

const lopsided: List<Points> = [3, 0, 3, 0, 3, 0]

// The games give at least six points, and there's room for six. But only three draws give so few.
test "a blend sees that a draw's points can't all go to one side" {
  rivalry = series(9, 5)
  region = with_all_behind(rivalry)
  expect pour(rivalry, region, unscaled, :unlimited).weights is none
  expect is_overloaded(rivalry, 0, region, unscaled, blend(rivalry, region, lopsided).weights)
}

test "a blend finds the draws that keep both behind" {
  rivalry = series(7, 7)
  expect blend(rivalry, with_all_behind(rivalry), lopsided).awards == [1, 1, 1, 1, 1, 1]
}

test "an ending that keeps everyone behind is left alone" {
  rivalry = series(1, 1)
  expect blend(rivalry, with_all_behind(rivalry), lopsided).awards == lopsided
}
