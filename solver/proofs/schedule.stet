part of schedule

spec fn is_mirror(rule: Rule, mirror: Rule) -> Bool {
  match rule {
    :listed(outcomes) => mirror is :listed(others)
      and others.size == outcomes.size
      and every at, outcome in outcomes { can_flip(outcome) and others[at] == flipped(outcome) }
    :shared(total) => mirror is :shared(other) and other == -total
    :ranked(prizes) =>
      mirror is :ranked(others) and can_flip(prizes) and is_permutation(flipped(prizes), others)
  }
}

proof fn mirror_rule_allows(rule: Rule, mirror: Rule, awards: [Int]) {
  require is_mirror(rule, mirror), rule.allows(awards)
  claim can_flip(awards) and mirror.allows(flipped(awards))
}

proof fn mirror_allows(schedule: Schedule, mirror: Schedule, awards: [Int]) {
  require schedule.allows(awards), mirror.owners == schedule.owners
  require mirror.contests.size == schedule.contests.size
  require every at, contest in schedule.contests {
    other = mirror.contests[at]
    other.first == contest.first
      and other.end == contest.end
      and is_mirror(contest.rule, other.rule)
  }

  claim can_flip(awards) and mirror.allows(flipped(awards))

  prove every at, contest in mirror.contests {
    can_flip(awards[contest.first..contest.end])
      and contest.rule.allows(flipped(awards)[contest.first..contest.end])
  } by {
    mirror_rule_allows(schedule.contests[at].rule, contest.rule, awards[contest.first..contest.end])
  }

  prove every at in 0..=mirror.contests.size {
    can_flip(awards[..seats_before(mirror.contests, at)])
  }
}

// A result for each of the first so many contests, which shows that they have one.
pub spec fn some_awards(schedule: Schedule, count: Int) -> [Points] {
  require 0 <= count <= schedule.contests.size
  claim result.size == seats_before(schedule.contests, count)
  claim every contest in schedule.contests[..count] {
    contest.end <= result.size and contest.rule.allows(result[contest.first..contest.end])
  }

  if count == 0 { return [] }
  contest = schedule.contests[count - 1]
  some_awards(schedule, count - 1) + contest.rule.some_result(contest.end - contest.first)
}

spec fn Rule.some_result(self, seats: Int) -> [Points] {
  require @suits(seats)
  claim result.size == seats and @allows(result)

  match self {
    :listed(outcomes) => outcomes[0]
    :shared(total) => range_list(0, seats).map(seat => if seat == 0 { total } else { 0 })
    :ranked(prizes) => prizes
  }
}
