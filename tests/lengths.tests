// The length of a duration or a period costs nothing in itself, and nor does a large `max_budget`.
// These tests would never end if it did.

import odds { Chance, Edge, Network, Outcome, Period, Policy, Status, TimeRange }
import random
import ./exact { Node, Sketch, node_count }
import ./samples {
  chain, closed, edge, junction, open, random_route, ranges, risky_train, solve, walk,
}
import ./timed_networks as timed

const far = 1_000_000_000_000
const long = 1_000_000_000_000_000

test "the budgets at which more time would change nothing are skipped" {
  largest = Int.max_value()
  policy = Policy(junction(), 2, largest)
  expect ranges(policy, 1) == "0-1 hopeless, 2-5 follow(1), 6-{largest} follow(2)"
  expect policy.chance(0, largest) == 1 and policy.advice(0, largest) == :follow(0)
  expect policy.chance(3, largest) == 0 and policy.advice(3, largest) == :hopeless
  expect policy.budget_for(3, 0.5) is none
  expect policy.compare(0, [0, 1]).route.budget_for(1) == 25
}

test "a chance can rise after a long stretch with no change" {
  network = Network(3, [edge(0, 1, [(5000, 1)]), edge(1, 2, [(1, 1), (900, 1)])])
  expect Policy(network, 2, Int.max_value()).budget_for(0, 1) == 5900
}

test "a policy and its only route skip a rare long delay" {
  policy = Policy(chain(1, [(10, 999), (long, 1)]), 1, Int.max_value())
  expect ranges(policy, 0) == "0-9 hopeless, 10-{Int.max_value()} follow(0)"
  expect policy.budget_for(0, 0.999) == 10 and policy.budget_for(0, 1) == long
  route = policy.compare(0, [0]).route
  expect route.budget_for(0.999) == 10 and route.budget_for(1) == long
}

// The policy has a sure edge, so only the route meets the delay.
test "a route skips a rare long delay" {
  network = Network(2, [edge(0, 1, [(10, 999), (long, 1)]), edge(0, 1, [(10, 1)])])
  route = Policy(network, 1, Int.max_value()).compare(0, [0]).route
  expect route.budget_for(0.999) == 10 and route.budget_for(1) == long
}

test "a long sure way takes over from a gamble whose delay is longer still" {
  edges = [edge(0, 2, [(10, 1), (far, 1)]), edge(0, 1, [(5, 1)]), edge(1, 2, [(1_000_000, 1)])]
  policy = solve(edges, Int.max_value())
  expect ranges(policy, 0)
    == "0-9 hopeless, 10-1000004 follow(0), 1000005-{Int.max_value()} follow(1)"
  expect policy.chance(0, 1_000_004) == 0.5 and policy.budget_for(0, 1) == 1_000_005
}

test "long delays add up in every way, for a policy and its only route" {
  edges = List.filled_by(7, i => edge(i, i + 1, [(1, 1), (1 + 1000 * 2.pow(i), 1)]))
  both = solve(edges, 200_000).compare(0, List.filled_by(7, i => i))
  for curve in [both.policy, both.route] {
    expect curve.chance(6) == 0 and curve.chance(7) == 0.0078125
    expect curve.chance(1006) == 0.0078125 and curve.chance(1007) == 0.015625
    expect curve.budget_for(0.5) == 63_007 and curve.budget_for(1) == 127_007
  }
}

test "a long closure is skipped, whatever the chance is meanwhile" {
  road = edge(1, 2, [(10, 1)], [closed(0, far)])
  risky = risky_train([far - 30])
  policy = solve([walk, risky, road], max_budget: Int.max_value(), deadline: far)
  expect ranges(policy, 1)
    == "0-29 hopeless, 30-30 follow(1), 31-{far} wait, {far + 1}-{Int.max_value()} follow(2)"
  expect policy.chance(0, far) == 0.5 and policy.chance(0, far + 6) == 0.875
  expect policy.budget_for(0, 0.5) == 45 and policy.budget_for(0, 1) == far + 16
  expect policy.compare(0, [0, 1]).route.chance(Int.max_value()) == 0.5
  expect policy.compare(0, [0, 2]).route.budget_for(1) == far + 16
}

test "a route skips the long waits between trains" {
  risky = risky_train([0, far - 30])
  route = solve([walk, risky], max_budget: 2 * far, deadline: far).compare(0, [0, 1]).route
  expect route.chance(44) == 0.375 and route.chance(each(45, far + 4)) == 0.5
  expect route.chance(far + 5) == 0.875 and route.budget_for(1) == far + 15
}

test "a long rush hour is skipped, and so is the time between periods" {
  periods = [open(0, far, [(30, 1)]), closed(-2 * far, -far)]
  policy = solve([edge(0, 1, [(10, 1)], periods)], max_budget: 4 * far, deadline: far + 16)
  expect ranges(policy, 0)
    == "0-9 hopeless, 10-15 follow(0), 16-29 wait, 30-{2 * far + 15} follow(0), "
      + "{2 * far + 16}-{3 * far + 16} wait, {3 * far + 17}-{4 * far} follow(0)"
}

test "the budgets before the first train are skipped, though nobody is ever certain" {
  risky = risky_train([100])
  policy = solve([walk, risky, edge(1, 0, [(1, 1)])], max_budget: Int.max_value(), deadline: 130)
  expect policy.chance(0, Int.max_value()) == 0.5 and policy.budget_for(0, 0.6) is none
}

test "a long period is skipped, though its edge is open and too slow" {
  largest = Int.max_value()
  road = edge(0, 1, [(1, 1)], [open(-long, -10, [(largest, 1)])])
  expect ranges(solve([road], max_budget: largest, deadline: 0), 0)
    == "0-0 hopeless, 1-9 follow(0), 10-{long} wait, {long + 1}-{largest} follow(0)"
}

// A number of ticks with 1 to 17 digits.
fn any_length(edit rng: random.Rng) -> Int { 1 + rng.below(10.pow(1 + rng.below(17))) }

// Periods of any length, with durations of any length, that are all over by tick -10.
fn early_periods(edit rng: random.Rng) -> List<Period> {
  var periods = List<Period>(), last = -10
  for _ in 0..rng.below(6) {
    first = last - any_length(edit rng)
    rows = List.filled_by(rng.below(4), _ => (any_length(edit rng), 1))
    periods.push(if rows.is_empty() { closed(first, last) } else { open(first, last, rows) })
    last = first - if rng.below(2) == 0 { 1 } else { any_length(edit rng) }
  }

  periods
}

// Whether a traveler who enters the edge with this budget is sure to have `needed` left after it.
fn leaves_enough(road: Edge, budget: Int, needed: Int) -> Bool {
  period = road.periods.first_where(each => each.first <= -budget <= each.last) else return true
  period.status is :open(outcomes) and outcomes.all(outcome => budget - outcome.ticks >= needed)
}

test "a certain traveler waits just while the edge is unsafe, however long that is" (seed: Int) {
  // Nodes 0 to 3 are in a line, and near the deadline each edge takes a tick.
  var rng = random.new(seed)
  edges = List.filled_by(3, node => edge(node, node + 1, [(1, 1)], early_periods(edit rng)))
  policy = Policy(Network(4, edges), 3, Int.max_value(), deadline: 0)
  for node, road in edges {
    expect policy.budget_for(node, 1) == 3 - node
    for range in policy.ranges(node)[1..] {
      for budget in [range.first, range.first + (range.last - range.first) / 2, range.last] {
        expect range.advice
          == if leaves_enough(road, budget, 2 - node) { :follow(node) } else { :wait }
      }
    }
  }
}

const slightest: Chance = 0.000000000000000001

fn random_edges(edit rng: random.Rng) -> List<Edge> {
  List.filled_by(rng.below(12), _ => {
    rows = List.filled_by(1 + rng.below(3), _ => (any_length(edit rng), 1 + rng.below(999)))
    edge(rng.below(node_count), rng.below(node_count), rows)
  })
}

test "with durations of any length, hope and certainty begin with the best and worst luck" (
  seed: Int,
  goal: Node,
) {
  var rng = random.new(seed)
  edges = random_edges(edit rng)
  policy = Policy(Network(node_count, edges), goal, Int.max_value())
  luckiest = exact.least_times(edges, goal, exact.fewest_ticks)
  for node, safest in exact.least_times(edges, goal, exact.most_ticks) {
    expect policy.budget_for(node, slightest) == luckiest[node]
    expect policy.budget_for(node, 1) == safest
  }

  (start, route) = random_route(edit rng, edges, goal, 5)
  fixed = policy.compare(start, route).route
  expect fixed.budget_for(slightest) == route.sum(number => exact.fewest_ticks(edges[number]))
  expect fixed.budget_for(1) == route.sum(number => exact.most_ticks(edges[number]))
}

test "the largest max_budget is quick, and changes no answer" (sketches: List<Sketch>, goal: Node) {
  edges = exact.edges_of(sketches)
  limited = Policy(Network(node_count, edges), goal, exact.max_budget)
  unlimited = Policy(limited.network, goal, Int.max_value())
  for node, safest in exact.least_times(edges, goal, exact.most_ticks) {
    expect unlimited.budget_for(node, 1) == safest
    for budget in 0..=exact.max_budget {
      expect unlimited.chance(node, budget) == limited.chance(node, budget)
      expect unlimited.advice(node, budget) == limited.advice(node, budget)
    }
  }
}

test "with periods, the largest max_budget is quick, and changes no answer" (
  seed: Int,
  deadline: Int,
) {
  var rng = random.new(seed)
  network = Network(timed.node_count, timed.random_edges(edit rng, deadline))
  limited = Policy(network, timed.destination, timed.max_budget, deadline)
  unlimited = Policy(network, timed.destination, Int.max_value(), deadline)
  for node in 0..timed.node_count {
    for budget in 0..=timed.max_budget {
      expect unlimited.chance(node, budget) == limited.chance(node, budget)
      expect unlimited.advice(node, budget) == limited.advice(node, budget)
    }
  }
}

// The same edge for a deadline of 0, on a clock that has `parts` ticks for each of the old ones.
fn in_finer_ticks(edge: Edge, parts: Int) -> Edge {
  periods = edge.periods.map(period => Period {
    first: (period.first - 1) * parts + 1,
    last: period.last * parts,
    status: if period.status is :open(outcomes) {
      Status.open(times(outcomes, parts))
    } else {
      :closed
    },
  })

  Edge { ..edge, outcomes: times(edge.outcomes, parts), periods }
}

fn times(outcomes: [Outcome], factor: Int) -> List<Outcome> {
  outcomes.map(outcome => Outcome { ..outcome, ticks: outcome.ticks * factor })
}

test "finer ticks only scale the answers, and take no longer" (seed: Int) {
  var rng = random.new(seed)
  edges = timed.random_edges(edit rng, 0)
  coarse = Policy(Network(timed.node_count, edges), timed.destination, timed.max_budget, 0)
  for parts in [2 + rng.below(30), 1_000_000_000_000_000] {
    network = Network(timed.node_count, edges.map(edge => in_finer_ticks(edge, parts)))
    fine = Policy(network, timed.destination, (timed.max_budget + 1) * parts - 1, 0)
    for node in 0..timed.node_count {
      expect fine.ranges(node) == coarse.ranges(node).map(range => TimeRange {
        ..range,
        first: range.first * parts,
        last: (range.last + 1) * parts - 1,
      })

      for budget in 0..=timed.max_budget {
        for scaled in [budget * parts, (budget + 1) * parts - 1] {
          expect fine.chance(node, scaled) == coarse.chance(node, budget)
        }
      }
    }
  }
}
