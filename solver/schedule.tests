fn sample() -> Schedule {
  var schedule = Schedule()
  schedule.add([0, 1], :listed([[3, 0], [1, 1], [0, 3]]))
  schedule.add([2, 0], :shared(5))
  schedule.add([0, 1, 2], :ranked([0, 0, 4]))
  schedule
}

fn is_accepted(awards: [Points]) -> Bool { sample().accepts(awards) }

test is_accepted {
  [3, 0, 5, 0, 0, 0, 4]    => true
  [1, 1, 2, 3, 4, 0, 0]    => true
  [2, 1, 2, 3, 4, 0, 0]    => false
  [1, 1, 2, 2, 4, 0, 0]    => false
  [1, 1, 6, -1, 4, 0, 0]   => false
  [1, 1, 2, 3, 4, 4, 0]    => false
  [1, 1, 2, 3, 2, 2, 0]    => false
  [1, 1, 2, 3, 4, 0]       => false
  [1, 1, 2, 3, 4, 0, 0, 0] => false
}

test "a negative total shares out a penalty" {
  expect Rule.shared(-3).accepts([-1, -2])
  expect not Rule.shared(-3).accepts([1, -4])
}

test "each award goes to its seat's contestant" {
  expect sample().totals([10, 20, 30, 40], [1, 1, 2, 3, 4, 0, 0]) == [18, 21, 32, 40]
}
