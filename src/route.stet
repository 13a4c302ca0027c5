// Fixed routes, which take the same edges whatever the clock says.

import ./averages { average }
import ./curve { Curve }
import ./laws { more_time_never_hurts_a_route }
import ./model { is_route, route_chance }
import ./network { Network, Outcome }
import ./problem { Problem }
import ./step { chance_by_edge }

// Checks that the edges lead from `start` to `destination`, each beginning where the last ended.
internal fn check_route(network: Network, start: Int, route: [Int], destination: Int)
    fails Problem {
  claim succeeds == (network.has_node(start) and is_route(network, start, route, destination))
  claim if succeeds {
    every number in route { 0 <= number < network.edges.size }
  }

  network.check_node(start)
  var node = start
  for position, number in route {
    edge = network.edges.get(number) else fail :no_such_edge(number)
    if edge.from != node { fail :route_has_gap(position) }
    node = edge.to
  }

  if node != destination { fail :route_ends_elsewhere(node) }
}

// Works back from the route's end. It rounds just as the policy does, so that rounding can never
// put a route ahead of it.
internal fn route_curve(network: Network, route: [Int], max_budget: Int) -> Curve {
  proved require max_budget >= 0 and every number in route { 0 <= number < network.edges.size }
  claim result.max_budget == max_budget and is_curve_of_route(result, network, route)

  var onward = Curve.empty()
  onward.push(1)
  onward.hold_until(max_budget)
  for position in reverse 0..route.size {
    // `onward` is the curve of the part of the route that's been worked through.
    invariant onward.max_budget == max_budget
      and is_curve_of_route(onward, network, route[position..])

    onward = add_first_edge(network, route[position..], onward)
  }

  onward
}

// Returns the curve of a route, given that of all its edges but the first.
fn add_first_edge(network: Network, route: [Int], onward: Curve) -> Curve {
  proved require route.size > 0 and 0 <= route[0] < network.edges.size
  proved require onward.max_budget >= 0 and is_curve_of_route(onward, network, route[1..])
  claim result.max_budget == onward.max_budget and is_curve_of_route(result, network, route)

  outcomes = network.edges[route[0]].outcomes
  var curve = Curve.empty()
  while curve.max_budget < onward.max_budget and curve.latest() < 1 {
    invariant curve.max_budget <= onward.max_budget and is_curve_of_route(curve, network, route)
    decreases onward.max_budget - curve.max_budget

    budget = curve.max_budget + 1
    proof average_is_route_chance(network, route, onward, budget)
    proof more_time_never_hurts_a_route(network, route, budget - 1, budget)
    curve.push(chance_by_edge(outcomes, onward, budget))
  }

  prove every budget in curve.max_budget..onward.max_budget + 1 {
    route_chance(network, route, budget) == curve.units_at(curve.max_budget)
  } by {
    more_time_never_hurts_a_route(network, route, curve.max_budget, budget)
  }

  curve.hold_until(onward.max_budget)
  curve
}

pub spec fn is_curve_of_route(curve: Curve, network: Network, route: [Int]) -> Bool {
  every budget: Int {
    if budget <= curve.max_budget {
      curve.units_at(budget) == route_chance(network, route, budget)
    }
  }
}

proof fn average_is_route_chance(network: Network, route: [Int], onward: Curve, budget: Int) {
  require route.size > 0 and 0 <= route[0] < network.edges.size
  require 0 <= budget <= onward.max_budget and is_curve_of_route(onward, network, route[1..])

  spec outcomes = network.edges[route[0]].outcomes

  claim average(outcomes, ticks => onward.units_at(budget - ticks))
    == route_chance(network, route, budget)
}
