// Solves a town of 60 by 60 nodes, whose last corner has a bridge to the destination.
// Arguments: the largest budget, and how long the bridge takes on one trip in a thousand.

import odds { Chance, Edge, Network, Outcome, Policy }

const side = 60
const destination = side * side

fn town(delay: Int) -> Network {
  street: List<Outcome> =
    [(10, 5), (12, 3), (20, 1), (40, 1)].map(((ticks, weight)) => Outcome { ticks, weight })

  var edges = List<Edge>()
  for node in 0..destination {
    for (exists, next) in [
      (node % side < side - 1, node + 1),
      (node / side < side - 1, node + side),
    ] {
      if not exists { continue }
      edges.push(Edge { from: node, to: next, outcomes: street })
      edges.push(Edge { from: next, to: node, outcomes: street })
    }
  }

  bridge: List<Outcome> = [Outcome { ticks: 10, weight: 999 }, Outcome { ticks: delay, weight: 1 }]
  edges.push(Edge { from: destination - 1, to: destination, outcomes: bridge })
  Network(destination + 1, edges)
}

fn needed(policy: Policy, confidence: Chance) -> Text {
  policy.budget_for(0, confidence).map(ticks => "{ticks}") else "none"
}

fn main() -> u8 {
  [some(max_budget), some(delay)] = Env.args().map(arg => arg.to_int()) else {
    Log.line("usage: town MAX_BUDGET DELAY")
    return 2
  }

  policy = Policy(town(delay), destination, max_budget)
  chance = policy.chance(0, max_budget)
  Console.print("chance {chance}, for 0.95 {needed(policy, 0.95)}, for 1 {needed(policy, 1)}")
  0
}
