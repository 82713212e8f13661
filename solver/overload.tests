import ./scales { unscaled }
import ./schedule { Rule, Schedule }

// Contestant 0 has finished on `lead` points. Three others on 0 meet in each of three contests.
fn is_ruled_out(rule: Rule, lead: Int, quota: Int, scale: Scale = unscaled) -> Bool {
  var schedule = Schedule()
  for _ in 0..3 { schedule.add([1, 2, 3], rule) }
  rivalry = Rivalry(schedule, [lead, 0, 0, 0], who: 0)
  is_overloaded(rivalry, quota, Region.whole(rivalry), scale, [0, 1, 1, 1])
}

test "three rivals can hold 18 points on 6 each, and not on 5" {
  rule = each(Rule.shared(6), :ranked([0, 2, 4]), :listed([[2, 2, 2], [7, 0, 0]]))
  expect is_ruled_out(rule, lead: 5, quota: 0)
  expect not is_ruled_out(rule, lead: 6, quota: 0)
  expect not is_ruled_out(rule, lead: 5, quota: 1)
}

test "a rival who's let past can't take the lower prizes as well" {
  expect is_ruled_out(:ranked([0, 2, 4]), lead: 2, quota: 1)
  expect not is_ruled_out(:ranked([0, 2, 4]), lead: 3, quota: 1)
}

test "rounding shows that room for part of a win is no use" {
  wins = Rule.listed([[2, 2, 0], [2, 0, 2], [0, 2, 2]])
  var schedule = Schedule()
  schedule.add([1, 2, 3], wins)
  rivalry = Rivalry(schedule, [3, 0, 2, 2], who: 0)
  expect not is_overloaded(rivalry, 0, Region.whole(rivalry), unscaled, [0, 1, 1, 1])
  expect is_overloaded(rivalry, 0, Region.whole(rivalry), Scale { up: 1, down: 2 }, [0, 1, 1, 1])
}

test "a shared total isn't rounded as a whole" {
  expect not is_ruled_out(:shared(3), lead: 3, quota: 0, scale: Scale { up: 1, down: 2 })
}

// Whoever wins one of the three contests ends on -1 or more.
test "rounding takes as much from a win of 1 as from a loss of -1" {
  rule = each(Rule.ranked([-1, -1, 1]), :listed([[1, -1, -1], [-1, 1, -1], [-1, -1, 1]]))
  expect is_ruled_out(rule, lead: -2, quota: 0, scale: Scale { up: 1, down: 2 })
  expect not is_ruled_out(rule, lead: -1, quota: 0, scale: Scale { up: 1, down: 2 })
}
