// A slow model for the networks of timed_networks.tests, in exact fractions. It follows the rules
// in README.md under "Rush hours, closures and timetables", and calls none of the package's code.

import odds { Edge, Outcome }
import ./exact
import ./timed_networks { destination, max_budget, node_count }

// The denominator of every chance.
pub const whole = 1_000_000_000_000_000_000

// Returns the edge's table for a traveler who enters it at this tick, or none if it's closed.
pub fn table_at(edge: Edge, tick: i128) -> List<Outcome>? {
  for period in edge.periods {
    if period.first <= tick <= period.last {
      return if period.status is :open(outcomes) { outcomes } else { none }
    }
  }

  if edge.is_closed { none } else { edge.outcomes }
}

// `onward` has the chances at the edge's far end, by budget.
pub fn chance_via(edge: Edge, deadline: Int, budget: Int, onward: [Int]) -> Int {
  outcomes = table_at(edge, i128(deadline) - budget) else return 0
  Int(
    exact.average(
      Edge { from: edge.from, to: edge.to, outcomes },
      budget,
      left => i128(onward[left]),
    )
  )
}

// Returns the best chances, by node and then by budget.
pub fn best_chances(edges: [Edge], deadline: Int) -> List<List<Int>> {
  var best = List.filled(node_count, List.filled(max_budget + 1, 0))
  best[destination].fill(whole)
  for budget in 0..=max_budget {
    for edge in edges {
      // Anyone who has more time can wait, and then leave with this budget.
      chance = chance_via(edge, deadline, budget, best[edge.to])
      for edit known in best[edge.from][budget..] { known = max(known, chance) }
    }
  }

  best
}
