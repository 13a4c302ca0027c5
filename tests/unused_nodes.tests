// A node that no edge touches costs no more with a large budget than with none.

import odds { Network, Policy }
import random
import ./samples { edge, ranges }

const node_count = 100_000
const length = 17

// Edge i takes 1 tick or 2^i more, so the first node's chance rises at each of 131,072 budgets.
fn line_through(stations: [Int], count: Size, max_budget: Int) -> Policy {
  edges =
    List.filled_by(length, i => edge(stations[i], stations[i + 1], [(1, 1), (1 + 2.pow(i), 1)]))
  Policy(Network(count, edges), stations[length], max_budget)
}

// This would take far too long if each of those budgets cost something at every node.
test "any node numbers give the same answers, and the unused ones are hopeless" {
  var rng = random.new(each(0..4)), nodes = List.filled_by(node_count, node => node)
  rng.shuffle(edit nodes)
  max_budget = [200_000, Int.max_value()][rng.below(2)]
  spread = line_through(nodes, node_count, max_budget)
  packed = line_through(List.filled_by(length + 1, node => node), length + 1, max_budget)
  for at, station in nodes[..length + 1] {
    budget = rng.below(200_000)
    expect spread.ranges(station) == packed.ranges(at)
    expect spread.chance(station, budget) == packed.chance(at, budget)
  }

  for unused in nodes.last_items(10) {
    expect ranges(spread, unused) == "0-{max_budget} hopeless"
    expect spread.chance(unused, Int.max_value()) == 0 and spread.budget_for(unused, 0.5) is none
  }
}

test "a destination that no edge touches has arrived, and nobody else can" {
  policy = Policy(Network(3, [edge(0, 1, [(1, 1)])]), 2, 600)
  expect ranges(policy, 2) == "0-600 arrived"
  expect policy.chance(2, 0) == 1 and policy.chance(0, 600) == 0
}
