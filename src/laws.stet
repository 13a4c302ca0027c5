// What follows from the definitions in model.stet, for every network.

import ./averages { average, average_grows, average_within, weighted_sum }
import ./model {
  Goal, best_chance, best_of_first, can_arrive, certain, chance_via, is_best_advice, is_route,
  is_safe, route_can_arrive, route_chance, route_is_safe, sum_of_first, table_of,
}
import ./network { Network }
import ./schedule { Advice }

pub proof fn best_of_first_is_largest(
  network: Network,
  goal: Goal,
  node: Int,
  budget: Int,
  count: Int,
) {
  require budget >= 0 and 0 <= count <= network.edges.size

  spec best = best_of_first(network, goal, node, budget, count)
  spec by_waiting = best_chance(network, goal, node, budget - 1)

  claim best >= by_waiting
  claim every number in 0..count {
    if network.edges[number].from == node { chance_via(network, goal, number, budget) <= best }
  }

  claim best == by_waiting or any number in 0..count {
    network.edges[number].from == node and chance_via(network, goal, number, budget) == best
  }

  decreases count

  if count > 0 {
    best_of_first_is_largest(network, goal, node, budget, count - 1)
  }
}

pub proof fn chance_via_is_average(
  network: Network,
  goal: Goal,
  number: Int,
  next: Int,
  budget: Int,
) {
  require budget >= 0 and 0 <= number < network.edges.size and next == network.edges[number].to

  spec outcomes = table_of(network, goal.deadline, number, budget)

  claim chance_via(network, goal, number, budget)
    == average(outcomes, ticks => best_chance(network, goal, next, budget - ticks))

  prove every count in 0..outcomes.size + 1 {
    sum_of_first(network, goal, number, budget, count)
      == weighted_sum(outcomes[..count], ticks => best_chance(network, goal, next, budget - ticks))
  }
}

pub proof fn chance_is_in_range(network: Network, goal: Goal, node: Int, budget: Int) {
  claim 0 <= best_chance(network, goal, node, budget) <= certain
  decreases max(budget + 1, 0)

  if budget < 0 { return }
  chance_is_in_range(network, goal, node, budget - 1)
  best_of_first_is_largest(network, goal, node, budget, network.edges.size)
  prove every number in 0..network.edges.size {
    chance_via(network, goal, number, budget) <= certain
  } by {
    edge = network.edges[number]
    next = edge.to
    outcomes = table_of(network, goal.deadline, number, budget)
    prove every outcome in outcomes {
      0 <= best_chance(network, goal, edge.to, budget - outcome.ticks) <= certain
    } by {
      chance_is_in_range(network, goal, edge.to, budget - outcome.ticks)
    }

    chance_via_is_average(network, goal, number, next, budget)
    average_within(outcomes, ticks => best_chance(network, goal, next, budget - ticks), certain)
  }
}

pub proof fn more_time_never_hurts(network: Network, goal: Goal, node: Int, less: Int, more: Int) {
  require less <= more
  claim best_chance(network, goal, node, less) <= best_chance(network, goal, node, more)
  decreases more - less

  if less == more { return }
  more_time_never_hurts(network, goal, node, less, more - 1)
  if more >= 0 {
    best_of_first_is_largest(network, goal, node, more, network.edges.size)
  }
}

pub proof fn more_time_never_hurts_an_edge(
  network: Network,
  goal: Goal,
  number: Int,
  less: Int,
  more: Int,
) {
  require 0 <= less <= more and 0 <= number < network.edges.size
  require table_of(network, goal.deadline, number, less)
    == table_of(network, goal.deadline, number, more)
  claim chance_via(network, goal, number, less) <= chance_via(network, goal, number, more)

  outcomes = table_of(network, goal.deadline, number, less)
  next = network.edges[number].to
  prove every outcome in outcomes {
    best_chance(network, goal, next, less - outcome.ticks)
      <= best_chance(network, goal, next, more - outcome.ticks)
  } by {
    more_time_never_hurts(network, goal, next, less - outcome.ticks, more - outcome.ticks)
  }

  chance_via_is_average(network, goal, number, next, less)
  chance_via_is_average(network, goal, number, next, more)
  average_grows(
    outcomes,
    ticks => best_chance(network, goal, next, less - ticks),
    ticks => best_chance(network, goal, next, more - ticks),
  )
}

pub proof fn no_route_is_better(
  network: Network,
  goal: Goal,
  start: Int,
  route: [Int],
  budget: Int,
) {
  require is_route(network, start, route, goal.destination)

  spec deadline = goal.deadline

  claim route_chance(network, deadline, route, budget) <= best_chance(network, goal, start, budget)

  decreases max(budget + 1, 0)

  if budget < 0 or route.size == 0 { return }
  no_route_is_better(network, goal, start, route, budget - 1)
  outcomes = table_of(network, deadline, route[0], budget)
  next = network.edges[route[0]].to
  rest = route[1..]
  prove every outcome in outcomes {
    route_chance(network, deadline, rest, budget - outcome.ticks)
      <= best_chance(network, goal, next, budget - outcome.ticks)
  } by {
    no_route_is_better(network, goal, next, rest, budget - outcome.ticks)
  }

  chance_via_is_average(network, goal, route[0], next, budget)
  average_grows(
    outcomes,
    ticks => route_chance(network, deadline, rest, budget - ticks),
    ticks => best_chance(network, goal, next, budget - ticks),
  )
  best_of_first_is_largest(network, goal, start, budget, network.edges.size)
  edge_is_no_better_than_its_end(network, goal, route[0], budget)
  chance_is_in_range(network, goal, next, budget - 1)
}

pub proof fn edge_is_no_better_than_its_end(
  network: Network,
  goal: Goal,
  number: Int,
  budget: Int,
) {
  require budget >= 0 and 0 <= number < network.edges.size

  spec edge = network.edges[number]
  spec outcomes = table_of(network, goal.deadline, number, budget)
  spec limit = best_chance(network, goal, edge.to, budget - 1)

  claim chance_via(network, goal, number, budget) <= limit

  next = edge.to
  prove every outcome in outcomes {
    0 <= best_chance(network, goal, edge.to, budget - outcome.ticks) <= limit
  } by {
    more_time_never_hurts(network, goal, edge.to, budget - outcome.ticks, budget - 1)
  }

  chance_via_is_average(network, goal, number, next, budget)
  average_within(outcomes, ticks => best_chance(network, goal, next, budget - ticks), limit)
}

// Rounding never moves a chance to 0 or 1, or away from either.
pub proof fn extremes_are_exact(network: Network, goal: Goal, node: Int, budget: Int) {
  spec best = best_chance(network, goal, node, budget)

  claim (best > 0) == can_arrive(network, goal, node, budget)
  claim (best == certain) == is_safe(network, goal, node, budget)

  decreases max(budget + 1, 0)

  if budget < 0 or node == goal.destination { return }
  extremes_are_exact(network, goal, node, budget - 1)
  best_of_first_is_largest(network, goal, node, budget, network.edges.size)
  chance_is_in_range(network, goal, node, budget)
  prove every number, edge in network.edges {
    outcomes = table_of(network, goal.deadline, number, budget)
    (chance_via(network, goal, number, budget) > 0) == (any outcome in outcomes {
      outcome.weight > 0 and can_arrive(network, goal, edge.to, budget - outcome.ticks)
    })
      and (chance_via(network, goal, number, budget) == certain)
        == (outcomes.size > 0 and every outcome in outcomes {
          outcome.weight == 0 or is_safe(network, goal, edge.to, budget - outcome.ticks)
        })
  } by {
    next = edge.to
    outcomes = table_of(network, goal.deadline, number, budget)
    prove every outcome in outcomes {
      left = budget - outcome.ticks
      onward = best_chance(network, goal, edge.to, left)
      0 <= onward <= certain
        and (onward > 0) == can_arrive(network, goal, edge.to, left)
        and (onward == certain) == is_safe(network, goal, edge.to, left)
    } by {
      extremes_are_exact(network, goal, edge.to, budget - outcome.ticks)
    }

    chance_via_is_average(network, goal, number, next, budget)
    average_within(outcomes, ticks => best_chance(network, goal, next, budget - ticks), certain)
  }
}

pub proof fn certain_edge_has_no_risk(network: Network, goal: Goal, number: Int, budget: Int) {
  require budget >= 0 and 0 <= number < network.edges.size
  require chance_via(network, goal, number, budget) == certain

  spec edge = network.edges[number]
  spec outcomes = table_of(network, goal.deadline, number, budget)

  claim every outcome in outcomes {
    outcome.weight == 0 or best_chance(network, goal, edge.to, budget - outcome.ticks) == certain
  }

  next = edge.to
  prove every outcome in outcomes {
    0 <= best_chance(network, goal, next, budget - outcome.ticks) <= certain
  } by {
    chance_is_in_range(network, goal, next, budget - outcome.ticks)
  }

  chance_via_is_average(network, goal, number, next, budget)
  average_within(outcomes, ticks => best_chance(network, goal, next, budget - ticks), certain)
}

pub proof fn edge_is_no_better_than_its_start(
  network: Network,
  goal: Goal,
  number: Int,
  last: Int,
) {
  require 0 <= number < network.edges.size

  spec edge = network.edges[number]

  claim every budget in 0..last + 1 {
    chance_via(network, goal, number, budget) <= best_chance(network, goal, edge.from, last)
  } by {
    best_of_first_is_largest(network, goal, edge.from, budget, network.edges.size)
    more_time_never_hurts(network, goal, edge.from, budget, last)
    edge_is_no_better_than_its_end(network, goal, number, budget)
    chance_is_in_range(network, goal, edge.to, budget - 1)
  }
}

pub proof fn more_time_never_hurts_a_route(
  network: Network,
  deadline: Int,
  route: [Int],
  less: Int,
  more: Int,
) {
  require less <= more
  claim route_chance(network, deadline, route, less) <= route_chance(network, deadline, route, more)
  decreases more - less

  if less < more {
    more_time_never_hurts_a_route(network, deadline, route, less, more - 1)
  }
}

// A route's chance doesn't change while its first edge leads to no better chance.
pub proof fn settled_route_stays(
  network: Network,
  deadline: Int,
  route: [Int],
  settled: Int,
  budget: Int,
) {
  require 0 <= settled <= budget and route.size > 0 and 0 <= route[0] < network.edges.size

  spec chance = route_chance(network, deadline, route, settled)

  require route_chance(network, deadline, route[1..], budget) <= chance

  claim route_chance(network, deadline, route, budget) == chance

  decreases budget

  if budget == settled { return }
  rest = route[1..]
  settled_route_stays(network, deadline, route, settled, budget - 1)
  outcomes = table_of(network, deadline, route[0], budget)
  if outcomes.size == 0 { return }
  prove every outcome in outcomes {
    0 <= route_chance(network, deadline, rest, budget - outcome.ticks) <= chance
  } by {
    more_time_never_hurts_a_route(network, deadline, rest, budget - outcome.ticks, budget)
  }

  average_within(outcomes, ticks => route_chance(network, deadline, rest, budget - ticks), chance)
}

pub proof fn route_extremes_are_exact(network: Network, deadline: Int, route: [Int], budget: Int) {
  spec chance = route_chance(network, deadline, route, budget)

  claim chance <= certain
  claim (chance > 0) == route_can_arrive(network, deadline, route, budget)
  claim (chance == certain) == route_is_safe(network, deadline, route, budget)

  decreases max(budget + 1, 0)

  number = route.first() else return
  if budget < 0 or not 0 <= number < network.edges.size { return }
  route_extremes_are_exact(network, deadline, route, budget - 1)
  outcomes = table_of(network, deadline, number, budget)
  rest = route[1..]
  prove every outcome in outcomes {
    left = budget - outcome.ticks
    onward = route_chance(network, deadline, rest, left)
    0 <= onward <= certain
      and (onward > 0) == route_can_arrive(network, deadline, rest, left)
      and (onward == certain) == route_is_safe(network, deadline, rest, left)
  } by {
    route_extremes_are_exact(network, deadline, rest, budget - outcome.ticks)
  }

  average_within(outcomes, ticks => route_chance(network, deadline, rest, budget - ticks), certain)
}
