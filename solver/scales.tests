// The exact scale, and then the coarse ones.
fn ratios(scales: Scales) -> List<(Size, Int)> {
  ([scales.exact] + scales.coarse).map(scale => (scale.up, scale.down))
}

fn scales_for(rules: [Rule]) -> List<(Size, Int)> {
  var schedule = Schedule()
  for rule in rules { schedule.add([0, 1], rule) }
  ratios(useful_scales(schedule))
}

test scales_for {
  []                                         => [(1, 1)]
  [:listed([[3, 0], [1, 1], [0, 3]])]        => [(1, 1), (2, 3)]
  [:listed([[-3, 0], [-1, -1], [0, -3]])]    => [(1, 1), (2, 3)]
  [:listed([[30, 0], [10, 10]]), :shared(0)] => [(1, 10), (2, 30)]
  [:listed([[1, -1], [-1, 1]]), :ranked([0, 4])] => [(1, 2)]
  [:listed([[2, 0], [1, 1], [0, 2]])]        => [(1, 1)]
  [:listed([[4, 0], [0, 4]]), :ranked([0, 6])] => [(1, 2)]
  [:listed([[3, 0], [1, 1], [0, 3]]), :shared(-1)] => [(1, 1), (2, 3)]
  [:listed([[3, 0], [1, 1], [0, 3]]), :shared(300)] => [(1, 1)]
}

fn scales_for_three(prizes: [Points]) -> List<(Size, Int)> {
  var schedule = Schedule()
  for prize in prizes { schedule.add([0, 1, 2], :ranked([prize, 0, 0].sorted())) }
  ratios(useful_scales(schedule))
}

test scales_for_three {
  [-50, -100]       => [(1, 50), (1, 100)]
  [-50, -50]        => [(1, 50)]
  [-50, -100, -100] => [(1, 50)]
  [50, 100]         => [(1, 50)]
}

test "a scale across a span rounds neither end" {
  scale = Scale.across(Span { low: -1, high: 2 }, steps: 2)
  expect [-1, 0, 1, 2].map(award => scale.apply(award)) == [0, 0, 1, 2]
}
