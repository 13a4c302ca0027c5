// The networks and helpers that several test files use.

import odds { Edge, Network, Outcome, Period, Policy }
import random

// Each row of the table is a number of ticks and its weight.
fn outcomes_of(rows: [(Int, Int)]) -> List<Outcome> {
  rows.map(((ticks, weight)) => Outcome { ticks, weight })
}

pub fn edge(from: Int, to: Int, rows: [(Int, Int)], periods: [Period] = []) -> Edge {
  Edge { from, to, outcomes: outcomes_of(rows), periods }
}

pub fn open(first: Int, last: Int, rows: [(Int, Int)]) -> Period {
  Period { first, last, status: :open(outcomes_of(rows)) }
}

pub fn closed(first: Int, last: Int) -> Period { Period { first, last, status: :closed } }

// Edge 0 leads from node 0 to a junction at node 1. From there to node 2, edge 1 is a gamble and
// edge 2 is slow but sure. No edge reaches node 3, or leaves it.
pub fn junction() -> Network {
  Network(4, [edge(0, 1, [(1, 1), (5, 1)]), edge(1, 2, [(2, 6), (20, 4)]), edge(1, 2, [(6, 1)])])
}

// Edge 0 leads from node 0 to node 1, and lists one duration twice. Edge 1 leads back, and no edge
// touches node 2.
pub fn shuttle() -> Network {
  Network(3, [edge(0, 1, [(5, 1), (9, 1), (5, 2)]), edge(1, 0, [(3, 1)])])
}

// Nodes 0 to `length` in a line, where every edge has the same table.
pub fn chain(length: Size, rows: [(Int, Int)]) -> Network {
  Network(length + 1, List.filled_by(length, node => edge(node, node + 1, rows)))
}

// An edge that's closed but for one tick at each departure.
pub fn train(from: Int, to: Int, rows: [(Int, Int)], departures: [Int]) -> Edge {
  Edge { from, to, is_closed: true, periods: departures.map(tick => open(tick, tick, rows)) }
}

// The walk leads from node 0 to a station at node 1, and the train from there to node 2.
pub const walk = edge(0, 1, [(5, 3), (15, 1)])
pub fn risky_train(departures: [Int]) -> Edge { train(1, 2, [(20, 1), (50, 1)], departures) }

pub const rush_road = edge(0, 1, [(10, 1)], [open(480, 539, [(30, 1)])])

// The destination is the highest node that an edge leads to.
pub fn solve(edges: [Edge], max_budget: Int = 60, deadline: Int? = none) -> Policy {
  destination = edges.map(each_edge => each_edge.to).max() else 0
  Policy(Network(destination + 1, edges), destination, max_budget, deadline)
}

// Returns a node's ranges as text, such as "0-9 hopeless, 10-60 follow(0)".
pub fn ranges(policy: Policy, node: Int) -> Text {
  policy.ranges(node).map(range => "{range.first}-{range.last} {range.advice}").join(", ")
}

// Returns a start, and a route from there to `destination`. It's built backward, and has `length`
// edges unless it comes to a node that no edge leads to.
pub fn random_route(
  edit rng: random.Rng,
  edges: [Edge],
  destination: Int,
  length: Int,
) -> (Int, List<Int>) {
  var route = List<Int>(), start = destination
  for _ in 0..length {
    entrances = List.filled_by(edges.size, i => i).filter(i => edges[i].to == start)
    number = rng.choice(entrances) else break
    route.insert(0, number)
    start = edges[number].from
  }

  (start, route)
}
