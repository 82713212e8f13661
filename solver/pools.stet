// A flow network in which pools of points drain through pipes into contestants.
//
// Contestants are filled one at a time, and a later one never takes from an earlier one's amount.
// So filling them from the cheapest up gives a maximum flow at the least cost, along with the cut
// at every price. graph's flows give only one cut, and only have 32 bits for a capacity.

import ./overload { Weight }

pub data Pipe { pool: Size, contestant: Size, seat: Size, width: Int, flow: Int = 0 }

// A pool has the pipes `first..end`.
data Pool { left: Int, first: Size, end: Size }

// A contestant can give up some of the flow in one pipe to another pipe from the same pool.
data Handover { from: Size, to: Size }

pub type Pools {
  pools: List<Pool>,
  pub readonly pipes: List<Pipe>,
  // The pipes into each contestant.
  inlets: List<List<Size>>,
  // The points that are still in the pools.
  pub readonly left: Int,
  // For each contestant who's known to be cut off from those points, the price when that was found.
  pub readonly cut_off_at: List<Weight?>,
}

pub fn Pools.new(contestants: Size) -> Pools {
  Pools {
    pools: [],
    pipes: [],
    inlets: List.filled(contestants, List<Size>()),
    left: 0,
    cut_off_at: List.filled(contestants, none),
  }
}

pub fn Pools.add_pool(edit self, amount: Int) {
  @pools.push(Pool { left: amount, first: @pipes.size, end: @pipes.size })
  @left += amount
}

// Adds a pipe from the latest pool.
pub fn Pools.add_pipe(edit self, contestant: Size, seat: Size, width: Int) {
  pool = @pools.size - 1
  @inlets[contestant].push(@pipes.size)
  @pipes.push(Pipe { pool, contestant, seat, width })
  @pools[pool].end = @pipes.size
}

// Sends a contestant as much as possible of what they want, and returns how much that was.
pub fn Pools.fill(edit self, contestant: Size, wanted: Int, price: Weight) -> Int {
  if @cut_off_at[contestant] is not none { return 0 }

  var sent = 0
  for at in 0..@inlets[contestant].size { sent += @draw(@inlets[contestant][at], wanted - sent) }
  while sent < wanted and @left > 0 {
    sent += @reroute(contestant, wanted - sent, price) else break
  }

  sent
}

// Moves up to `wanted` from a pipe's pool into the pipe, and returns how much it moved.
fn Pools.draw(edit self, inlet: Size, wanted: Int) -> Int {
  edit pipe = @pipes[inlet]
  amount = min(wanted, min(pipe.width - pipe.flow, @pools[pipe.pool].left))
  pipe.flow += amount
  @pools[pipe.pool].left -= amount
  @left -= amount
  amount
}

// Looks for the shortest chain of handovers from the target to a pool that isn't empty, and sends
// what it can along it. If there's no such chain, everyone that it reached is cut off for good.
fn Pools.reroute(edit self, target: Size, wanted: Int, price: Weight) -> Int? {
  var queue: List<Size> = [target], next = 0
  var handovers = List<Handover?>.filled(@inlets.size, none)
  var is_seen = List.filled(@pools.size, false)
  while next < queue.size {
    receiver = queue[next]
    next += 1
    for at in 0..@inlets[receiver].size {
      inlet = @inlets[receiver][at]
      pipe = @pipes[inlet]
      if pipe.flow == pipe.width or is_seen[pipe.pool] { continue }

      pool = @pools[pipe.pool]
      if pool.left > 0 { return @send(inlet, handovers, wanted) }

      is_seen[pipe.pool] = true
      for outlet in pool.first..pool.end {
        giver = @pipes[outlet].contestant
        is_new = giver != target and handovers[giver] is none and @cut_off_at[giver] is none
        if is_new and @pipes[outlet].flow > 0 {
          handovers[giver] = Handover { from: outlet, to: inlet }
          queue.push(giver)
        }
      }
    }
  }

  for reached in queue { @cut_off_at[reached] = price }
  none
}

// Draws through a pipe, and passes as much along the chain that starts with its contestant.
fn Pools.send(edit self, inlet: Size, handovers: [Handover?], wanted: Int) -> Int {
  var chain = List<Handover>(), giver = @pipes[inlet].contestant, most = wanted
  while handovers[giver] is some(handover) {
    (from, to) = (@pipes[handover.from], @pipes[handover.to])
    most = min(most, min(from.flow, to.width - to.flow))
    chain.push(handover)
    giver = to.contestant
  }

  amount = @draw(inlet, most)
  for handover in chain {
    @pipes[handover.from].flow -= amount
    @pipes[handover.to].flow += amount
  }

  amount
}
