// The length of a period or a duration costs nothing in itself. These tests would never end if it
// did.

import odds { Chance, Edge, Network, Period, Policy }
import random
import ./exact { Node, node_count }
import ./samples { chain, closed, edge, open, random_route, ranges }

const long = 1_000_000_000_000_000

test "a policy and its only route skip a rare long delay" {
  policy = Policy(chain(1, [(10, 999), (long, 1)]), 1, Int.max_value())
  expect ranges(policy, 0) == "0-9 hopeless, 10-{Int.max_value()} follow(0)"
  expect policy.budget_for(0, 0.999) == 10 and policy.budget_for(0, 1) == long
  route = policy.compare(0, [0]).route
  expect route.budget_for(0.999) == 10 and route.budget_for(1) == long
}

// The policy has a sure edge, so only the route meets the delay.
test "a route skips a rare long delay" {
  network = Network(2, [edge(0, 1, [(10, 999), (long, 1)]), edge(0, 1, [(10, 1)])])
  route = Policy(network, 1, Int.max_value()).compare(0, [0]).route
  expect route.budget_for(0.999) == 10 and route.budget_for(1) == long
}

// A number of ticks with 1 to 17 digits.
fn any_length(edit rng: random.Rng) -> Int { 1 + rng.below(10.pow(1 + rng.below(17))) }

// Periods of any length, with durations of any length, that are all over by tick -10.
fn early_periods(edit rng: random.Rng) -> List<Period> {
  var periods = List<Period>(), last = -10
  for _ in 0..rng.below(6) {
    first = last - any_length(edit rng)
    rows = List.filled_by(rng.below(4), _ => (any_length(edit rng), 1))
    periods.push(if rows.is_empty() { closed(first, last) } else { open(first, last, rows) })
    last = first - if rng.below(2) == 0 { 1 } else { any_length(edit rng) }
  }

  periods
}

// Whether a traveler who enters the edge with this budget is sure to have `needed` left after it.
fn leaves_enough(road: Edge, budget: Int, needed: Int) -> Bool {
  period = road.periods.first_where(each => each.first <= -budget <= each.last) else return true
  period.status is :open(outcomes) and outcomes.all(outcome => budget - outcome.ticks >= needed)
}

test "a certain traveler waits just while the edge is unsafe, however long that is" (seed: Int) {
  // Nodes 0 to 3 are in a line, and near the deadline each edge takes a tick.
  var rng = random.new(seed)
  edges = List.filled_by(3, node => edge(node, node + 1, [(1, 1)], early_periods(edit rng)))
  policy = Policy(Network(4, edges), 3, Int.max_value(), deadline: 0)
  for node, road in edges {
    expect policy.budget_for(node, 1) == 3 - node
    for range in policy.ranges(node)[1..] {
      for budget in [range.first, range.first + (range.last - range.first) / 2, range.last] {
        expect range.advice
          == if leaves_enough(road, budget, 2 - node) { :follow(node) } else { :wait }
      }
    }
  }
}

const slightest: Chance = 0.000000000000000001

fn random_edges(edit rng: random.Rng) -> List<Edge> {
  List.filled_by(rng.below(12), _ => {
    rows = List.filled_by(1 + rng.below(3), _ => (any_length(edit rng), 1 + rng.below(999)))
    edge(rng.below(node_count), rng.below(node_count), rows)
  })
}

test "with durations of any length, hope and certainty begin with the best and worst luck" (
  seed: Int,
  goal: Node,
) {
  var rng = random.new(seed)
  edges = random_edges(edit rng)
  policy = Policy(Network(node_count, edges), goal, Int.max_value())
  luckiest = exact.least_times(edges, goal, exact.fewest_ticks)
  for node, safest in exact.least_times(edges, goal, exact.most_ticks) {
    expect policy.budget_for(node, slightest) == luckiest[node]
    expect policy.budget_for(node, 1) == safest
  }

  (start, route) = random_route(edit rng, edges, goal, 5)
  fixed = policy.compare(start, route).route
  expect fixed.budget_for(slightest) == route.sum(number => exact.fewest_ticks(edges[number]))
  expect fixed.budget_for(1) == route.sum(number => exact.most_ticks(edges[number]))
}
