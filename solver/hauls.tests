import ./limits { Points }
import ./region { Region }
import ./schedule { Schedule }

// Contestant 0 meets contestant 1 in each contest.
fn hauls_in(rules: [Rule]) -> Hauls {
  var schedule = Schedule()
  for rule in rules { schedule.add([0, 1], rule) }
  rivalry = Rivalry(schedule, [0, 0], who: 0)
  Hauls.of(rivalry, Region.whole(rivalry).spans)
}

fn win_or_lose(win: Points) -> Rule { :listed([[win, 0], [0, win]]) }

fn listed_hauls(rules: [Rule]) -> List<Int> {
  hauls = hauls_in(rules)
  List.filled_by(41, at => at - 20).filter(haul => { hauls.between(haul, haul) is not none })
}

const football = Rule.listed([[3, 0], [1, 1], [0, 3]])

test listed_hauls {
  []                                 => [0]
  [football, football]               => [0, 1, 2, 3, 4, 6]
  [:shared(-2), :ranked([1, 10])]    => [-1, 0, 1, 8, 9, 10]
  [win_or_lose(4), :ranked([-1, 5])] => [-1, 3, 5, 9]
}

test "a thousand wins of 2 can't make an odd haul" {
  hauls = hauls_in(List.filled(1000, win_or_lose(2)))
  expect hauls.between(777, 777) is none
  expect hauls.between(777, 5000) == Run { low: 778, high: 2000 }
}

test "no haul is lost when there are too many to list" (wins: u32) {
  prizes = List.filled_by(19, at => 3.pow(at))
  hauls = hauls_in(prizes.map(prize => win_or_lose(prize)))
  haul = List.filled_by(prizes.size, at => prizes[at] * ((Int(wins) >> at) % 2)).sum()
  expect hauls.runs.size <= max_runs
  expect hauls.between(haul, haul) is not none
}
