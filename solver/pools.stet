// A flow network in which pools of points drain through pipes into contestants.
//
// Contestants are filled one at a time, and a later one never takes from an earlier one's amount.
// So filling them from the cheapest up gives a maximum flow at the least cost, along with the cut
// at every price. graph's flows give only one cut, and only have 32 bits for a capacity.

part proofs/pools

import ./loads { Weight }

pub data Pipe { pool: Size, contestant: Size, seat: Size, width: Size, flow: Size = 0 }

// A pool has the pipes `first..end`. A search goes round them from where an earlier one stopped.
data Pool { left: Size, first: Size, end: Size, stopped_at: Size = 0 }

// A contestant can give up some of the flow in one pipe to another pipe from the same pool. The
// order says when it was found, and falls along a chain of handovers, so no chain has a loop.
data Handover { from: Size, to: Size, order: ProofOnly<Int> }

pub type Pools {
  pub readonly seats: Size,
  pools: List<Pool>,
  pub readonly pipes: List<Pipe>,
  // The pipes into each contestant.
  inlets: List<List<Size>>,
  // The points that are still in the pools.
  pub readonly left: Size,
  // For each contestant who's known to be cut off from those points, the price when that was found.
  pub readonly cut_off_at: List<Weight?>,
  // Who the latest search for a chain has reached, and how. These are kept from one search to the
  // next, so that a short one doesn't pay for the whole field.
  queue: List<Size>,
  handovers: List<Handover?>,
  // The pools that a search needn't look in, since it has been there or they lead nowhere.
  is_seen: List<Bool>,
}
  claim @is_seen.size == @pools.size and @handovers.size == @inlets.size
  claim are_listed(@queue, @handovers)
  claim @inlets.size == @cut_off_at.size and @left == @pools.sum(pool => pool.left)
  claim every pool in @pools { pool.end <= @pipes.size }
  claim every pipe in @pipes {
    pipe.pool < @pools.size
      and pipe.contestant < @inlets.size
      and pipe.seat < @seats
      and pipe.flow <= pipe.width
  }
  claim every contestant, inlets in @inlets {
    every inlet in inlets {
      inlet < @pipes.size and @pipes[inlet].contestant == contestant
    }
  }

pub spec fn Pools.contestants(self) -> Int { @cut_off_at.size }

pub spec fn Pools.has_pool(self) -> Bool { @pools.size > 0 }

pub fn Pools.new(contestants: Size, seats: Size) -> Pools {
  Pools {
    seats,
    pools: [],
    pipes: [],
    inlets: List.filled(contestants, List<Size>()),
    left: 0,
    cut_off_at: List.filled(contestants, none),
    queue: [],
    handovers: List.filled(contestants, none),
    is_seen: [],
  }
}

pub fn Pools.add_pool(edit self, amount: Size) {
  proved require @left + amount <= 1 << 56

  @pools.push(Pool { left: amount, first: @pipes.size, end: @pipes.size })
  @is_seen.push(false)
  @left += amount
}

// Adds a pipe from the latest pool.
pub fn Pools.add_pipe(edit self, contestant: Size, seat: Size, width: Size) {
  proved require @has_pool() and contestant < @contestants() and seat < @seats

  pool = @pools.size - 1
  @inlets[contestant].push(@pipes.size)
  @pipes.push(Pipe { pool, contestant, seat, width })
  @pools[pool].end = @pipes.size
}

// Sends a contestant as much as possible of what they want, and returns how much that was.
pub fn Pools.fill(edit self, contestant: Size, wanted: Size, price: Weight) -> Size {
  proved require contestant < @contestants()
  claim @contestants() == (old self).contestants() and @seats == old @seats

  if @cut_off_at[contestant] is not none { return 0 }

  var sent: Size = 0
  for at in 0..@inlets[contestant].size { sent += @draw(@inlets[contestant][at], wanted - sent) }
  while sent < wanted and @left > 0 {
    decreases wanted - sent

    sent += @reroute(contestant, wanted - sent, price) else break
  }

  sent
}

// Moves up to `wanted` from a pipe's pool into the pipe, and returns how much it moved.
fn Pools.draw(edit self, inlet: Size, wanted: Size) -> Size {
  proved require inlet < @pipes.size
  spec was = old @pipes[inlet]
  claim result == min(wanted, min(was.width - was.flow, (old @pools)[was.pool].left))
  claim are_alike(@pipes, old @pipes)
  claim every at, pipe in @pipes { at == inlet or pipe == (old @pipes)[at] }

  edit pipe = @pipes[inlet]
  amount = min(wanted, min(pipe.width - pipe.flow, @pools[pipe.pool].left))
  pipe.flow += amount
  @pools[pipe.pool].left -= amount
  @left -= amount
  amount
}

fn Pools.can_draw(self, inlet: Size) -> Bool {
  proved require inlet < @pipes.size

  pipe = @pipes[inlet]
  pipe.flow < pipe.width and @pools[pipe.pool].left > 0
}

// For a target who can't draw any more, looks for the shortest chains of handovers to a pool that
// isn't empty, and sends what it can along them. If there's no such chain, everyone that it reached
// is cut off for good, and the pools that it saw lead nowhere.
fn Pools.reroute(edit self, target: Size, wanted: Size, price: Weight) -> Size? {
  proved require target < @contestants() and wanted > 0
  claim if result is some(sent) { 0 < sent <= wanted }
  claim @contestants() == (old self).contestants()

  for reached in @queue { @handovers[reached] = none }
  @queue.clear()
  @queue.push(target)

  var next = 0, seen = List<Size>()
  while next < @queue.size {
    decreases @handovers.size + 1 - next
    invariant is_search_from(target, @queue, @handovers, @pipes)

    receiver = @queue[next]
    next += 1
    for at in 0..@inlets[receiver].size {
      inlet = @inlets[receiver][at]
      pipe = @pipes[inlet]
      if pipe.flow == pipe.width or @is_seen[pipe.pool] { continue }

      @is_seen[pipe.pool] = true
      seen.push(pipe.pool)
      sent = @ask_givers(target, inlet, wanted)
      if sent > 0 {
        for pool in seen { @is_seen[pool] = false }
        return sent
      }
    }
  }

  for reached in @queue { @cut_off_at[reached] = price }
  none
}

// Queues those who have flow from this pipe's pool. Each of them who can draw elsewhere hands some
// over at once, until the chain to the target is full. Returns how much was sent.
fn Pools.ask_givers(edit self, target: Size, inlet: Size, wanted: Size) -> Size {
  proved require is_search_from(target, @queue, @handovers, @pipes)
  proved require inlet < @pipes.size and is_reached(@pipes[inlet].contestant, target, @handovers)
  claim result <= wanted and is_search_from(target, @queue, @handovers, @pipes)
  claim @queue.size >= old @queue.size and @handovers.size == old @handovers.size
  claim are_alike(@pipes, old @pipes) and @pools.size == old @pools.size
  claim is_reached(@pipes[inlet].contestant, target, @handovers)

  number = @pipes[inlet].pool
  Pool { first, end, stopped_at, .. } = @pools[number]
  var sent: Size = 0
  for turn in 0..end - first {
    invariant is_search_from(target, @queue, @handovers, @pipes) and are_alike(@pipes, old @pipes)

    place = (stopped_at + turn) % (end - first)
    outlet = first + place
    giver = @pipes[outlet].contestant
    is_new = giver != target and @handovers[giver] is none and @cut_off_at[giver] is none
    if @pipes[outlet].flow == 0 or not is_new { continue }

    @handovers[giver] = Handover { from: outlet, to: inlet, order: proof_only(@queue.size) }
    @queue.push(giver)
    for at in 0..@inlets[giver].size {
      source = @inlets[giver][at]
      if not @can_draw(source) { continue }

      sent += @send(source, wanted - sent)
      if @pipes[outlet].flow == 0 { break }
      if @can_draw(source) {
        @pools[number].stopped_at = place
        return sent
      }
    }
  }

  sent
}

// Draws through a pipe, and passes as much along the chain that starts with its contestant.
fn Pools.send(edit self, inlet: Size, wanted: Size) -> Size {
  proved require are_chained(@handovers, @pipes) and inlet < @pipes.size
  claim result <= wanted and are_alike(@pipes, old @pipes) and @pools.size == old @pools.size

  var chain = List<Handover>(), giver = @pipes[inlet].contestant, most = wanted
  spec start = order_of(@handovers, giver)
  while @handovers[giver] is some(handover) {
    decreases order_of(@handovers, giver)
    invariant giver < @handovers.size
      and 0 <= most <= wanted
      and order_of(@handovers, giver) <= start
    invariant every link in chain {
      can_pass(link, @pipes, most)
        and link.to != inlet
        and order_of(@handovers, @pipes[link.from].contestant) > order_of(@handovers, giver)
        and order_of(@handovers, @pipes[link.to].contestant) >= order_of(@handovers, giver)
    }

    invariant are_apart(chain)

    (from, to) = (@pipes[handover.from], @pipes[handover.to])
    most = min(most, min(from.flow, to.width - to.flow))
    chain.push(handover)
    giver = to.contestant
  }

  amount = @draw(inlet, most)
  for done, handover in chain {
    invariant every at in done..chain.size { can_pass(chain[at], @pipes, amount) }

    @pipes[handover.from].flow -= amount
    @pipes[handover.to].flow += amount
  }

  amount
}
