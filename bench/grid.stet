// Times the package on a square grid of streets, from one corner to the other.
// Arguments: the number of nodes on a side, and the largest budget.

import odds { Edge, Network, Outcome, Policy }
import random

fn street(edit rng: random.Rng, from: Int, to: Int) -> Edge {
  clear = 5 + rng.below(10)
  outcomes: List<Outcome> = [
    Outcome { ticks: clear, weight: 50 },
    Outcome { ticks: clear + 1 + rng.below(4), weight: 30 },
    Outcome { ticks: clear * 2, weight: 1 + rng.below(20) },
    Outcome { ticks: clear * (3 + rng.below(3)), weight: 1 + rng.below(5) },
  ]

  Edge { from, to, outcomes }
}

fn grid(side: Int) -> Network {
  var rng = random.new(1), edges = List<Edge>()
  for node in 0..side * side {
    for (exists, next) in [
      (node % side < side - 1, node + 1),
      (node / side < side - 1, node + side),
    ] {
      if not exists { continue }
      edges.push(street(edit rng, node, next))
      edges.push(street(edit rng, next, node))
    }
  }

  Network(side * side, edges)
}

fn main() -> u8 {
  [some(side), some(max_budget)] = Env.args().map(arg => arg.to_int()) else {
    Log.line("usage: grid SIDE MAX_BUDGET")
    return 2
  }

  network = grid(side)
  started = Clock.monotonic()
  policy = Policy(network, side * side - 1, max_budget)
  elapsed = Clock.monotonic() - started

  var ranges = 0
  for node in 0..side * side { ranges += policy.ranges(node).size }
  Console.print("{policy.network.edges.size} edges, {ranges} ranges, solved in {elapsed}")
  Console.print("chance from the far corner: {policy.chance(0, max_budget)}")
  0
}
