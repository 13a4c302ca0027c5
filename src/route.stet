// Fixed routes, which take the same edges whatever the clock says.

import ./curve { Curve }
import ./network { Network, Outcome }
import ./problem { Problem }
import ./step { chance_by_edge }

// Checks that the edges lead from `start` to `destination`, each beginning where the last ended.
internal fn check_route(network: Network, start: Int, route: [Int], destination: Int)
    fails Problem {
  network.check_node(start)
  var node = start
  for position, number in route {
    edge = network.edges.get(number) else fail :no_such_edge(number)
    if edge.from != node { fail :route_has_gap(position) }
    node = edge.to
  }

  if node != destination { fail :route_ends_elsewhere(node) }
}

// Works back from the route's end. It rounds just as the policy does, so that rounding can never
// put a route ahead of it.
internal fn route_curve(network: Network, route: [Int], max_budget: Int) -> Curve {
  var onward = Curve.empty()
  onward.push(1)
  onward.hold_until(max_budget)
  for number in reverse route {
    onward = curve_by_edge(network.edges[number].outcomes, onward)
  }

  onward
}

fn curve_by_edge(outcomes: [Outcome], onward: Curve) -> Curve {
  var curve = Curve.empty()
  while curve.max_budget < onward.max_budget and curve.latest() < 1 {
    curve.push(chance_by_edge(outcomes, onward, curve.max_budget + 1))
  }

  curve.hold_until(onward.max_budget)
  curve
}
