// Finds the best chance of arriving from each node, by working upward through the budgets.

import ./curve { Chance, Curve }
import ./network { Network }
import ./problem { Problem }
import ./step { chance_by_edge }

// The best way to reach one destination, from every node and with any budget up to `max_budget`.
pub type Policy {
  pub readonly network: Network,
  pub readonly destination: Int,
  pub readonly max_budget: Int,
  curves: List<Curve>,
}

pub fn Policy.new(take network: Network, destination: Int, max_budget: Int) -> Policy
    fails Problem {
  network.check_node(destination)
  if max_budget < 0 { fail :negative_max_budget }

  var curves = List.filled(network.node_count(), Curve.empty())
  for budget in 0..=max_budget {
    for node in 0..curves.size {
      chance = if node == destination { 1 } else { best_exit(network, curves, node, budget) }
      curves[node].push(chance)
    }
  }

  Policy { network, destination, max_budget, curves }
}

fn best_exit(network: Network, curves: [Curve], node: Int, budget: Int) -> Chance {
  var best: Chance = 0
  for number in network.exits[node] {
    edge = network.edges[number]
    best = max(best, chance_by_edge(edge.outcomes, curves[edge.to], budget))
  }

  best
}

// Returns the chance of arriving on time from `node`, with `budget` ticks left.
pub fn Policy.chance(self, node: Int, budget: Int) -> Chance fails Problem {
  @network.check_node(node)
  @curves[node].chance(budget)
}

// Returns the smallest budget that gives at least this chance of arriving from `node`, or none if
// even `max_budget` isn't enough.
pub fn Policy.budget_for(self, node: Int, confidence: Chance) -> Int? fails Problem {
  @network.check_node(node)
  @curves[node].budget_for(confidence)
}
