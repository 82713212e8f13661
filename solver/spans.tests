fn tightened(rule: Rule, bounds: [(Int, Int)]) -> List<(Int, Int)>? {
  var spans = bounds.map(((low, high)) => Span { low, high })
  if not tighten(rule, edit spans) { return none }
  spans.map(span => (span.low, span.high))
}

test "a side that can't win leaves a draw or a defeat" {
  football = Rule.listed([[3, 0], [1, 1], [0, 3]])
  expect widest(football) == Span { low: 0, high: 3 }
  expect tightened(football, [(0, 2), (0, 3)]) == [(0, 1), (1, 3)]
  expect tightened(football, [(0, 0), (0, 2)]) is none
}

test "a share is what the other shares leave" {
  expect widest(:shared(-4)) == Span { low: -4, high: 0 }
  expect tightened(:shared(10), [(0, 2), (3, 4), (0, 10)]) == [(0, 2), (3, 4), (4, 7)]
  expect tightened(:shared(10), [(0, 2), (3, 7)]) is none
  expect tightened(:shared(10), [(8, 9), (3, 7)]) is none
}

test "a prize is only awarded as often as it's listed" {
  race = Rule.ranked([0, 0, 5, 9])
  expect tightened(race, [(9, 9), (0, 0), (0, 9), (0, 8)]) == [(9, 9), (0, 0), (0, 5), (0, 5)]
  expect tightened(race, [(9, 9), (9, 9), (0, 9), (0, 9)]) is none
  expect tightened(race, [(5, 9), (5, 9), (5, 9), (0, 9)]) is none
  expect tightened(race, [(1, 4), (0, 9), (0, 9), (0, 9)]) is none
}
