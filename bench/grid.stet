// Times the package on a square grid of streets, from one corner to the other.
// Arguments: the number of nodes on a side, the largest budget, how many periods each edge has, and
// how many ticks each lasts. The last period ends at the deadline.

import odds { Edge, Network, Outcome, Period, Policy }
import random

data Day { period_count: Int, period_ticks: Int }

fn street(edit rng: random.Rng, from: Int, to: Int, day: Day) -> Edge {
  clear = 5 + rng.below(10)
  outcomes: List<Outcome> = [
    Outcome { ticks: clear, weight: 50 },
    Outcome { ticks: clear + 1 + rng.below(4), weight: 30 },
    Outcome { ticks: clear * 2, weight: 1 + rng.below(20) },
    Outcome { ticks: clear * (3 + rng.below(3)), weight: 1 + rng.below(5) },
  ]

  periods = List.filled_by(day.period_count, at => {
    delay = (from + 2 * to + at) % 7 - 3
    delayed = outcomes.map(outcome => Outcome { ..outcome, ticks: outcome.ticks + delay })
    first = at * day.period_ticks
    Period { first, last: first + day.period_ticks - 1, status: :open(delayed) }
  })

  Edge { from, to, outcomes, periods }
}

fn grid(side: Int, day: Day) -> Network {
  var rng = random.new(1), edges = List<Edge>()
  for node in 0..side * side {
    for (exists, next) in [
      (node % side < side - 1, node + 1),
      (node / side < side - 1, node + side),
    ] {
      if not exists { continue }
      edges.push(street(edit rng, node, next, day))
      edges.push(street(edit rng, next, node, day))
    }
  }

  Network(side * side, edges)
}

fn main() -> u8 {
  [some(side), some(max_budget), some(period_count), some(period_ticks)] = Env.args()
      .map(arg => arg.to_int()) else {
    Log.line("usage: grid SIDE MAX_BUDGET PERIODS TICKS_PER_PERIOD")
    return 2
  }

  network = grid(side, Day { period_count, period_ticks })
  started = Clock.monotonic()
  policy = Policy(network, side * side - 1, max_budget, deadline: period_count * period_ticks - 1)
  elapsed = Clock.monotonic() - started

  var ranges = 0
  for node in 0..side * side { ranges += policy.ranges(node).size }
  Console.print("{policy.network.edges.size} edges, {ranges} ranges, solved in {elapsed}")
  Console.print("chance from the far corner: {policy.chance(0, max_budget)}")
  0
}
