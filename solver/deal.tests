// The first seat is `who`'s, and the last is over its limit whatever it gets.
fn dealt_by(rule: Rule) -> List<Points> { deal(rule, limits: [5, 2, -9], own_seat: 0) }

test dealt_by {
  :listed([[6, 0, 0], [4, 3, 0], [4, 1, 7], [1, 0, 0]]) => [4, 1, 7]
  :shared(10)        => [5, 2, 3]
  :shared(-4)        => [0, 0, -4]
  :ranked([1, 4, 8]) => [4, 1, 8]
}
