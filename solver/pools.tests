import graph { Network }
import random

test "an earlier contestant moves over for a later one, and loses nothing" {
  var pools = Pools(2, seats: 3)
  pools.add_pool(3)
  pools.add_pipe(0, seat: 0, width: 3)
  pools.add_pipe(1, seat: 1, width: 3)
  pools.add_pool(5)
  pools.add_pipe(0, seat: 2, width: 2)

  expect pools.fill(0, wanted: 3, price: 0) == 3
  expect pools.fill(1, wanted: 3, price: 7) == 2
  expect pools.pipes.map(pipe => pipe.flow) == [1, 2, 2] and pools.left == 3
  expect pools.cut_off_at.all(price => price == 7)
}

test "it sends as much as graph's maximum flow" (seed: u32) {
  var rng = random.new(seed)
  var pools = Pools(6, seats: 1)
  var edges = List<(Int, Int)>()
  var widths = List<u32>()
  (source, sink) = (6, 7)
  for pool in 8..20 {
    amount = rng.below(9)
    pools.add_pool(amount)
    edges.push((source, pool))
    widths.push(u32(amount))
    for contestant in rng.sample([0, 1, 2, 3, 4, 5], rng.between(1, 3)) {
      width = rng.below(9)
      pools.add_pipe(contestant, seat: 0, width: width)
      edges.push((pool, contestant))
      widths.push(u32(width))
    }
  }

  var sent = List<Int>()
  for contestant in 0..6 {
    wanted = rng.below(16)
    sent.push(pools.fill(contestant, wanted, price: 0))
    edges.push((contestant, sink))
    widths.push(u32(wanted))
  }

  network = Network.from_edges(20, edges) else panic("the edges are in range")
  expect sent.sum() == network.max_flow(source, sink, widths).total
  expect pools.pipes.all(pipe => 0 <= pipe.flow <= pipe.width)
  for contestant, amount in sent {
    expect pools.pipes.filter(pipe => pipe.contestant == contestant).sum(pipe => pipe.flow)
      == amount
  }
}
