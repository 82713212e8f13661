import ./schedule { Rule, Schedule }

// Contestant 0 has finished on `lead` points. Three others on 0 meet in each of three contests.
fn three_meetings(rule: Rule, lead: Int) -> Rivalry {
  var schedule = Schedule()
  for _ in 0..3 { schedule.add([1, 2, 3], rule) }
  Rivalry(schedule, [lead, 0, 0, 0], who: 0)
}

const lopsided: List<Points> = [4, 2, 0, 4, 2, 0, 4, 2, 0]
const rules = [Rule.shared(6), :ranked([0, 2, 4]), :listed([[4, 2, 0], [0, 4, 2], [2, 0, 4]])]

test "points are spread until nobody is ahead" {
  rivalry = three_meetings(rules[each(0..3)], lead: 6)
  var rng = random.new(1)
  expect rivalry.totals(repaired(rivalry, 0, lopsided, 100, edit rng)) == [6, 6, 6, 6]
}

test "a repair keeps to the rules, even when it can't succeed" (seed: u32, lead: u8, quota: u8) {
  rivalry = three_meetings(rules[seed % 3], lead: lead % 8)
  var rng = random.new(seed)
  expect rivalry.schedule.accepts(repaired(rivalry, quota % 3, lopsided, 100, edit rng))
}
