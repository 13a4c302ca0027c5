// Finds the best next edge at each node, by working upward through the budgets.

import ./curve { Chance, Curve }
import ./network { Network }
import ./problem { Problem }
import ./route { check_route, route_curve }
import ./schedule { Advice, Schedule, TimeRange }
import ./step { chance_by_edge }

// The best way to reach one destination, from every node and with any budget up to `max_budget`.
pub type Policy {
  pub readonly network: Network,
  pub readonly destination: Int,
  pub readonly max_budget: Int,
  curves: List<Curve>,
  schedules: List<Schedule>,
}

pub fn Policy.new(take network: Network, destination: Int, max_budget: Int) -> Policy
    fails Problem {
  network.check_node(destination)
  if max_budget < 0 { fail :negative_max_budget }

  var curves = List.filled(network.node_count(), Curve.empty())
  var schedules = List.filled(network.node_count(), Schedule.empty())
  for budget in 0..=max_budget {
    add_budget(network, destination, budget, edit curves, edit schedules)
    if is_settled(network, curves) { break }
  }

  for node in 0..curves.size {
    curves[node].hold_until(max_budget)
    schedules[node].hold_until(max_budget)
  }

  Policy { network, destination, max_budget, curves, schedules }
}

// Every edge takes at least a tick, so a node's choice depends only on smaller budgets, and the
// nodes can go in any order.
fn add_budget(
  network: Network,
  destination: Int,
  budget: Int,
  edit curves: [Curve],
  edit schedules: [Schedule],
) {
  for node in 0..curves.size {
    choice = if node == destination {
      Choice { advice: :arrived, chance: 1 }
    } else {
      choose_exit(network, curves, node, budget, schedules[node].latest())
    }

    curves[node].push(choice.chance)
    schedules[node].push(choice.advice)
  }
}

// More time changes nothing once every node that can reach the destination is certain to.
fn is_settled(network: Network, curves: [Curve]) -> Bool {
  network.edges.all(edge => curves[edge.from].latest() == 1 or curves[edge.to].latest() == 0)
}

data Choice { advice: Advice, chance: Chance }

// `previous` is the node's advice for one tick less, and it wins any tie. That keeps the ranges
// few, and stops a traveler with time to spare from being sent around in circles.
fn choose_exit(
  network: Network,
  curves: [Curve],
  node: Int,
  budget: Int,
  previous: Advice,
) -> Choice {
  if curves[node].latest() == 1 { return Choice { advice: previous, chance: 1 } }

  var best = Choice { advice: previous, chance: 0 }
  if previous is :follow(number) {
    edge = network.edges[number]
    best.chance = chance_by_edge(edge.outcomes, curves[edge.to], budget)
  }

  for number in network.exits[node] {
    if previous == :follow(number) { continue }
    edge = network.edges[number]

    // Most edges can't win even if they take just one tick, and need no arithmetic.
    if curves[edge.to].at(budget - 1) <= best.chance { continue }
    chance = chance_by_edge(edge.outcomes, curves[edge.to], budget)
    if chance > best.chance { best = Choice { advice: :follow(number), chance } }
  }

  best
}

// Returns what to do at `node` for every budget from 0 to `max_budget`, in order.
pub fn Policy.ranges(self, node: Int) -> [TimeRange] fails Problem {
  @network.check_node(node)
  @schedules[node].ranges
}

// Returns what to do at `node`, with `budget` ticks left. A negative budget is hopeless.
pub fn Policy.advice(self, node: Int, budget: Int) -> Advice fails Problem {
  @network.check_node(node)
  if budget > @max_budget { fail :beyond_max_budget(@max_budget) }
  @schedules[node].at(budget)
}

// Returns the chance of arriving on time from `node`, with `budget` ticks left.
pub fn Policy.chance(self, node: Int, budget: Int) -> Chance fails Problem {
  @network.check_node(node)
  @curves[node].chance(budget)
}

// Returns the smallest budget that gives at least this chance of arriving from `node`, or none if
// even `max_budget` isn't enough.
pub fn Policy.budget_for(self, node: Int, confidence: Chance) -> Int? fails Problem {
  @network.check_node(node)
  @curves[node].budget_for(confidence)
}

// The chances from one starting node, for every budget up to the policy's `max_budget`.
pub data Comparison { policy: Curve, route: Curve }

// Sets the policy beside a fixed route, which is the numbers of the edges that lead from `start` to
// the destination.
pub fn Policy.compare(self, start: Int, route: [Int]) -> Comparison fails Problem {
  check_route(@network, start, route, @destination)
  Comparison { policy: @curves[start], route: route_curve(@network, route, @max_budget) }
}
