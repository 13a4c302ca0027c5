// Finds the best next edge at each node, by working upward through the budgets.

import ./curve { Chance, Curve }
import ./network { Network }
import ./schedule { Advice, Schedule }
import ./step { chance_by_edge }

data Choice { advice: Advice, chance: Chance }

// Returns a curve and a schedule for each node.
internal fn solve(
  network: Network,
  destination: Int,
  max_budget: Int,
) -> (List<Curve>, List<Schedule>) {
  var curves = List.filled(network.node_count(), Curve.empty())
  var schedules = List.filled(network.node_count(), Schedule.empty())
  for budget in 0..=max_budget {
    add_budget(network, destination, budget, edit curves, edit schedules)
    if is_settled(network, curves) { break }
  }

  for node in 0..curves.size {
    curves[node].hold_until(max_budget)
    schedules[node].hold_until(max_budget)
  }

  (curves, schedules)
}

// Every edge takes at least a tick, so a node's choice depends only on smaller budgets, and the
// nodes can go in any order.
fn add_budget(
  network: Network,
  destination: Int,
  budget: Int,
  edit curves: [Curve],
  edit schedules: [Schedule],
) {
  for node in 0..curves.size {
    choice = if node == destination {
      Choice { advice: :arrived, chance: 1 }
    } else {
      choose_exit(network, curves, node, budget, schedules[node].latest())
    }

    curves[node].push(choice.chance)
    schedules[node].push(choice.advice)
  }
}

// More time changes nothing once every node that can reach the destination is certain to.
fn is_settled(network: Network, curves: [Curve]) -> Bool {
  network.edges.all(edge => curves[edge.from].latest() == 1 or curves[edge.to].latest() == 0)
}

// `previous` is the node's advice for one tick less, and it wins any tie. That keeps the ranges
// few, and stops a traveler with time to spare from being sent around in circles.
fn choose_exit(
  network: Network,
  curves: [Curve],
  node: Int,
  budget: Int,
  previous: Advice,
) -> Choice {
  if curves[node].latest() == 1 { return Choice { advice: previous, chance: 1 } }

  var best = Choice { advice: previous, chance: 0 }
  if previous is :follow(number) {
    edge = network.edges[number]
    best.chance = chance_by_edge(edge.outcomes, curves[edge.to], budget)
  }

  for number in network.exits[node] {
    if previous == :follow(number) { continue }
    edge = network.edges[number]

    // Most edges can't win even if they take just one tick, and need no arithmetic.
    if curves[edge.to].at(budget - 1) <= best.chance { continue }
    chance = chance_by_edge(edge.outcomes, curves[edge.to], budget)
    if chance > best.chance { best = Choice { advice: :follow(number), chance } }
  }

  best
}
