import ./limits { Start }
import ./schedule { Schedule }

// Contestant 0 has finished on 10 points. 1 plays 2, and 2 plays 3.
fn chain(start: [Start]) -> Rivalry {
  var schedule = Schedule()
  schedule.add([1, 2], :listed([[3, 0], [1, 1], [0, 3]]))
  schedule.add([2, 3], :listed([[3, 0], [1, 1], [0, 3]]))
  Rivalry(schedule, start, who: 0)
}

test "at the outset, each seat has its own span, and a rival who's out of reach is ahead" {
  var schedule = Schedule()
  schedule.add([0, 1], :listed([[1, 5], [2, 7]]))
  schedule.add([2], :shared(4))
  rivalry = Rivalry(schedule, [10, 7, 9], who: 0)
  region = Region.at_outset(rivalry)
  expect region.spans.map(span => (span.low, span.high)) == [(1, 2), (5, 7), (4, 4)]
  expect region.sides == [:behind, :either, :ahead]

  // A quota of the whole field finds nothing more.
  var narrowed = Region.whole(rivalry)
  expect narrowed.narrow(rivalry, quota: 3) and narrowed == region
}

test "one forced result forces the next" {
  rivalry = chain([10, 10, 7, 0])
  var region = Region.whole(rivalry)
  expect region.narrow(rivalry, 0)
  expect region.spans == [0, 3, 0, 3].map(award => Span { low: award, high: award })
  expect rivalry.count_ahead([0, 3, 0, 3]) == 0 and rivalry.count_ahead([1, 1, 3, 0]) == 2
}

test "a region with nowhere for the points to go is empty, unless a rival may be ahead" {
  rivalry = chain([10, 10, 7, 8])
  quota = each(0, 1)
  var region = Region.whole(rivalry)
  expect region.narrow(rivalry, quota) == (quota == 1)
}

test "a rival who's out of reach uses up the quota" {
  rivalry = chain([10, 10, 0, 11])
  var region = Region.whole(rivalry)
  expect region.narrow(rivalry, 2) and region.sides == [:behind, :either, :either, :ahead]
  expect region.narrow(rivalry, 1) and region.sides == [:behind, :behind, :behind, :ahead]
  region.choose(Choice.at_most(0, 0).opposite())
  expect not region.narrow(rivalry, 1)
}

test "narrowing ends promptly on huge shared totals" {
  var schedule = Schedule()
  for _ in 0..2 { schedule.add([1, 2], :shared(1_000_000_000)) }
  rivalry = Rivalry(schedule, [1_000_000_000, 0, 1], who: 0)
  var region = Region.whole(rivalry)
  expect region.narrow(rivalry, 0)
}
