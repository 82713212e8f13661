part of pools

spec fn can_pass(handover: Handover, pipes: [Pipe], amount: Int) -> Bool {
  handover.from < pipes.size
    and handover.to < pipes.size
    and amount <= pipes[handover.from].flow
    and amount <= pipes[handover.to].width - pipes[handover.to].flow
}

// The pipes lead to the same contestants, whatever flows in them.
spec fn are_alike(pipes: [Pipe], others: [Pipe]) -> Bool {
  pipes.size == others.size and every at, pipe in pipes { pipe.contestant == others[at].contestant }
}

spec fn order_of(handovers: [Handover?], contestant: Int) -> Int {
  if 0 <= contestant < handovers.size and handovers[contestant] is some(handover) {
    handover.order
  } else {
    0
  }
}

// Each handover is from its contestant to one who was reached earlier.
spec fn are_chained(handovers: [Handover?], pipes: [Pipe]) -> Bool {
  every giver, entry in handovers {
    if entry is some(handover) {
      handover.from < pipes.size
        and handover.to < pipes.size
        and pipes[handover.from].contestant == giver
        and 0 <= order_of(handovers, pipes[handover.to].contestant) < handover.order
    }
  }
}

spec fn is_reached(contestant: Int, target: Int, handovers: [Handover?]) -> Bool {
  0 <= contestant < handovers.size and (contestant == target) == (handovers[contestant] is none)
}

// Clearing the handovers of those in the queue clears them all.
spec fn are_listed(queue: [Size], handovers: [Handover?]) -> Bool {
  (every contestant in queue { contestant < handovers.size })
    and every giver, entry in handovers { entry is none or queue.has(giver) }
}

// The queue has the target, and one more contestant for each handover.
spec fn is_search_from(target: Int, queue: [Size], handovers: [Handover?], pipes: [Pipe]) -> Bool {
  are_chained(handovers, pipes)
    and queue.size == 1 + handovers.count(entry => entry is not none)
    and (every contestant in queue { is_reached(contestant, target, handovers) })
    and every entry in handovers {
      if entry is some(handover) {
        handover.order < queue.size and is_reached(pipes[handover.to].contestant, target, handovers)
      }
    }
}

// No two handovers take from the same pipe, or give to the same one.
spec fn are_apart(chain: [Handover]) -> Bool {
  every j in 0..chain.size {
    every i in 0..j {
      chain[i].from != chain[j].from and chain[i].to != chain[j].to
    }
  }
}
