// Fixed routes, which take the same edges whatever the clock says, but may wait before each.

import ./averages { average, average_grows }
import ./curve { Curve }
import ./horizon { every_table_allows_horizon, horizon_allowed_by_edge }
import ./laws { more_time_never_hurts_a_route, settled_route_stays }
import ./model { certain, is_route, route_chance, table_of }
import ./network { Network, Outcome }
import ./problem { Problem }
import ./step { chance_by_edge, same_chance_until }
import ./timetable { stretch_from }

// Checks that the edges lead from `start` to `destination`, each beginning where the last ended.
internal fn check_route(network: Network, start: Int, route: [Int], destination: Int)
    fails Problem {
  claim succeeds == (network.has_node(start) and is_route(network, start, route, destination))
  claim if succeeds {
    every number in route { 0 <= number < network.edges.size }
  }

  network.check_node(start)
  var node = start
  for position, number in route {
    edge = network.edges.get(number) else fail :no_such_edge(number)
    if edge.from != node { fail :route_has_gap(position) }
    node = edge.to
  }

  if node != destination { fail :route_ends_elsewhere(node) }
}

// Works back from the route's end. It rounds just as the policy does, so that rounding can never
// put a route ahead of it.
internal fn route_curve(network: Network, deadline: Int, route: [Int], max_budget: Int) -> Curve {
  proved require max_budget >= 0 and every number in route { 0 <= number < network.edges.size }
  claim result.max_budget == max_budget and is_curve_of_route(result, network, deadline, route)
  claim has_route_horizon(result, network, deadline, route)

  var onward = Curve.empty()
  onward.push(1)
  onward.hold_until(max_budget)
  onward.set_horizon(Int.max_value())
  for position in reverse 0..route.size {
    // `onward` is the curve of the part of the route that's been worked through.
    invariant onward.max_budget == max_budget
      and is_curve_of_route(onward, network, deadline, route[position..])

    onward = add_first_edge(network, deadline, route[position..], onward)
  }

  onward
}

// Returns the curve of a route, given that of all its edges but the first.
fn add_first_edge(network: Network, deadline: Int, route: [Int], onward: Curve) -> Curve {
  proved require route.size > 0 and 0 <= route[0] < network.edges.size
  proved require onward.max_budget >= 0 and is_curve_of_route(onward, network, deadline, route[1..])
  proved require has_route_horizon(onward, network, deadline, route[1..])
  claim result.max_budget == onward.max_budget
    and is_curve_of_route(result, network, deadline, route)
  claim has_route_horizon(result, network, deadline, route)

  edge = network.edges[route[0]]
  var curve = Curve.empty(), stretch = stretch_from(edge, deadline, 0)
  var budget = -1
  while budget < onward.max_budget {
    invariant budget == curve.max_budget <= onward.max_budget
      and is_curve_of_route(curve, network, deadline, route)
    invariant stretch.is_of(edge, deadline) and stretch.first <= curve.max_budget + 1
    decreases onward.max_budget - budget

    budget += 1
    proof route_waits_or_leaves(network, deadline, route, onward, budget)
    if budget > stretch.last {
      stretch = stretch_from(edge, deadline, budget, stretch.earlier_periods)
    }

    prove stretch.outcomes == table_of(network, deadline, route[0], budget)
    curve.push(max(curve.latest(), chance_by_edge(stretch.outcomes, onward, budget)))
    if curve.is_rising() { continue }

    // More time is no help while the edge leads to no better chance, or gives what it does now.
    last = if curve.latest() >= onward.at(budget) {
      min(onward.held_until(budget), onward.max_budget)
    } else {
      same_chance_until(stretch.outcomes, onward, budget, min(stretch.last, onward.max_budget))
    }

    prove every later in budget..last + 1 {
      route_chance(network, deadline, route, later)
        == route_chance(network, deadline, route, budget)
    } by {
      more_time_never_hurts_a_route(network, deadline, route[1..], later, last)
      if curve.latest() >= onward.at(budget) {
        settled_route_stays(network, deadline, route, budget, later)
      } else {
        unbeaten_route_stays(network, deadline, route, onward, stretch.outcomes, budget, later)
      }
    }

    if last > budget {
      curve.hold_until(last)
      budget = last
    }
  }

  horizon =
    horizon_allowed_by_edge(network, deadline, route[0], onward, curve.latest(), Int.max_value())
  proof route_chance_stays(network, deadline, route, onward, horizon)
  curve.set_horizon(horizon)
  curve
}

pub spec fn is_curve_of_route(curve: Curve, network: Network, deadline: Int, route: [Int]) -> Bool {
  every budget: Int {
    if budget <= curve.max_budget {
      curve.units_at(budget) == route_chance(network, deadline, route, budget)
    }
  }
}

// The route's chance doesn't rise up to the horizon, which shuts out nobody who is certain.
pub spec fn has_route_horizon(curve: Curve, network: Network, deadline: Int, route: [Int]) -> Bool {
  chance = route_chance(network, deadline, route, curve.max_budget)
  route_chance(network, deadline, route, curve.horizon) == chance
    and (chance < certain or curve.horizon == Int.max_value())
}

pub proof fn known_route_chance_is_true(
  curve: Curve,
  network: Network,
  deadline: Int,
  route: [Int],
  budget: Int,
) {
  require is_curve_of_route(curve, network, deadline, route)
    and has_route_horizon(curve, network, deadline, route)
  claim if budget <= curve.horizon {
    curve.units_at(budget) == route_chance(network, deadline, route, budget)
  }

  if not curve.max_budget < budget <= curve.horizon { return }
  more_time_never_hurts_a_route(network, deadline, route, budget, curve.horizon)
}

proof fn route_chance_stays(
  network: Network,
  deadline: Int,
  route: [Int],
  onward: Curve,
  budget: Int,
) {
  require route.size > 0 and 0 <= route[0] < network.edges.size and 0 <= onward.max_budget <= budget

  spec chance = route_chance(network, deadline, route, onward.max_budget)

  require is_curve_of_route(onward, network, deadline, route[1..])
    and has_route_horizon(onward, network, deadline, route[1..])
  require chance == certain
    or every_table_allows_horizon(network, deadline, route[0], onward, chance, budget)

  claim route_chance(network, deadline, route, budget) == chance

  decreases budget

  if budget == onward.max_budget { return }
  route_chance_stays(network, deadline, route, onward, budget - 1)
  laws.route_extremes_are_exact(network, deadline, route, budget)
  if chance == certain { return }
  rest = route[1..]
  outcomes = table_of(network, deadline, route[0], budget)
  prove every outcome in outcomes {
    left = budget - outcome.ticks
    outcome.weight == 0 or route_chance(network, deadline, rest, left) == onward.units_at(left)
  } by {
    known_route_chance_is_true(onward, network, deadline, rest, budget - outcome.ticks)
  }

  average_grows(
    outcomes,
    ticks => route_chance(network, deadline, rest, budget - ticks),
    ticks => onward.units_at(budget - ticks),
  )
}

// A route's chance doesn't change while its first edge keeps a table that gives no more than that.
proof fn unbeaten_route_stays(
  network: Network,
  deadline: Int,
  route: [Int],
  onward: Curve,
  outcomes: [Outcome],
  settled: Int,
  budget: Int,
) {
  require route.size > 0 and 0 <= route[0] < network.edges.size
  require 0 <= settled <= budget <= onward.max_budget
    and is_curve_of_route(onward, network, deadline, route[1..])

  spec chance = route_chance(network, deadline, route, settled)

  require every later in settled + 1..budget + 1 {
    table_of(network, deadline, route[0], later) == outcomes
      and average(outcomes, ticks => onward.units_at(later - ticks)) <= chance
  }

  claim route_chance(network, deadline, route, budget) == chance

  decreases budget

  if budget == settled { return }
  unbeaten_route_stays(network, deadline, route, onward, outcomes, settled, budget - 1)
  route_waits_or_leaves(network, deadline, route, onward, budget)
}

proof fn route_waits_or_leaves(
  network: Network,
  deadline: Int,
  route: [Int],
  onward: Curve,
  budget: Int,
) {
  require route.size > 0 and 0 <= route[0] < network.edges.size
  require 0 <= budget <= onward.max_budget
    and is_curve_of_route(onward, network, deadline, route[1..])

  spec outcomes = table_of(network, deadline, route[0], budget)
  spec by_leaving = average(outcomes, ticks => onward.units_at(budget - ticks))
  spec by_waiting = route_chance(network, deadline, route, budget - 1)

  claim max(by_waiting, by_leaving) == route_chance(network, deadline, route, budget)
}
