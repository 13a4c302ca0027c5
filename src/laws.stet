// What follows from the definitions in model.stet, for every network.

import ./averages { average, average_grows, average_within, weighted_sum }
import ./model {
  Goal, best_chance, best_of_first, can_arrive, certain, chance_via, is_best_advice, is_route,
  is_safe, route_can_arrive, route_chance, route_is_safe, sum_of_first,
}
import ./network { Network }
import ./schedule { Advice }

pub proof fn best_of_first_is_largest(
  network: Network,
  goal: Goal,
  node: Int,
  budget: Int,
  count: Int,
) {
  require budget >= 0 and 0 <= count <= network.edges.size

  spec best = best_of_first(network, goal, node, budget, count)

  claim best >= 0
  claim every number in 0..count {
    if network.edges[number].from == node { chance_via(network, goal, number, budget) <= best }
  }

  claim best == 0 or any number in 0..count {
    network.edges[number].from == node and chance_via(network, goal, number, budget) == best
  }

  decreases count

  if count > 0 {
    best_of_first_is_largest(network, goal, node, budget, count - 1)
  }
}

pub proof fn chance_via_is_average(
  network: Network,
  goal: Goal,
  number: Int,
  next: Int,
  budget: Int,
) {
  require budget >= 0 and 0 <= number < network.edges.size and next == network.edges[number].to

  spec outcomes = network.edges[number].outcomes

  claim chance_via(network, goal, number, budget)
    == average(outcomes, ticks => best_chance(network, goal, next, budget - ticks))

  prove every count in 0..outcomes.size + 1 {
    sum_of_first(network, goal, number, budget, count)
      == weighted_sum(outcomes[..count], ticks => best_chance(network, goal, next, budget - ticks))
  }
}

pub proof fn chance_is_in_range(network: Network, goal: Goal, node: Int, budget: Int) {
  claim 0 <= best_chance(network, goal, node, budget) <= certain
  decreases max(budget + 1, 0)

  if budget < 0 { return }
  best_of_first_is_largest(network, goal, node, budget, network.edges.size)
  prove every number in 0..network.edges.size {
    chance_via(network, goal, number, budget) <= certain
  } by {
    edge = network.edges[number]
    next = edge.to
    prove every outcome in edge.outcomes {
      0 <= best_chance(network, goal, edge.to, budget - outcome.ticks) <= certain
    } by {
      chance_is_in_range(network, goal, edge.to, budget - outcome.ticks)
    }

    chance_via_is_average(network, goal, number, next, budget)
    average_within(
      edge.outcomes,
      ticks => best_chance(network, goal, next, budget - ticks),
      certain,
    )
  }
}

pub proof fn more_time_never_hurts(network: Network, goal: Goal, node: Int, less: Int, more: Int) {
  require less <= more
  claim best_chance(network, goal, node, less) <= best_chance(network, goal, node, more)
  decreases (max(more + 1, 0), 1)

  chance_is_in_range(network, goal, node, more)
  if less < 0 { return }
  best_of_first_is_largest(network, goal, node, less, network.edges.size)
  best_of_first_is_largest(network, goal, node, more, network.edges.size)
  prove every number in 0..network.edges.size {
    chance_via(network, goal, number, less) <= chance_via(network, goal, number, more)
  } by {
    more_time_never_hurts_an_edge(network, goal, number, less, more)
  }
}

pub proof fn more_time_never_hurts_an_edge(
  network: Network,
  goal: Goal,
  number: Int,
  less: Int,
  more: Int,
) {
  require 0 <= less <= more and 0 <= number < network.edges.size
  claim chance_via(network, goal, number, less) <= chance_via(network, goal, number, more)
  decreases (more + 1, 0)

  edge = network.edges[number]
  next = edge.to
  prove every outcome in edge.outcomes {
    best_chance(network, goal, next, less - outcome.ticks)
      <= best_chance(network, goal, next, more - outcome.ticks)
  } by {
    more_time_never_hurts(network, goal, next, less - outcome.ticks, more - outcome.ticks)
  }

  chance_via_is_average(network, goal, number, next, less)
  chance_via_is_average(network, goal, number, next, more)
}

pub proof fn no_route_is_better(
  network: Network,
  goal: Goal,
  start: Int,
  route: [Int],
  budget: Int,
) {
  require is_route(network, start, route, goal.node)
  claim route_chance(network, goal.deadline, route, budget)
    <= best_chance(network, goal, start, budget)
  decreases route.size

  if budget < 0 or route.size == 0 { return }
  edge = network.edges[route[0]]
  next = edge.to
  rest = route[1..]
  prove every outcome in edge.outcomes {
    route_chance(network, goal.deadline, rest, budget - outcome.ticks)
      <= best_chance(network, goal, edge.to, budget - outcome.ticks)
  } by {
    no_route_is_better(network, goal, edge.to, rest, budget - outcome.ticks)
  }

  chance_via_is_average(network, goal, route[0], next, budget)
  average_grows(
    edge.outcomes,
    ticks => route_chance(network, goal.deadline, rest, budget - ticks),
    ticks => best_chance(network, goal, next, budget - ticks),
  )
  best_of_first_is_largest(network, goal, start, budget, network.edges.size)
  edge_is_no_better_than_its_end(network, goal, route[0], budget)
  chance_is_in_range(network, goal, edge.to, budget - 1)
}

pub proof fn edge_is_no_better_than_its_end(
  network: Network,
  goal: Goal,
  number: Int,
  budget: Int,
) {
  require budget >= 0 and 0 <= number < network.edges.size

  spec edge = network.edges[number]
  spec limit = best_chance(network, goal, edge.to, budget - 1)

  claim chance_via(network, goal, number, budget) <= limit

  next = edge.to
  prove every outcome in edge.outcomes {
    0 <= best_chance(network, goal, edge.to, budget - outcome.ticks) <= limit
  } by {
    chance_is_in_range(network, goal, edge.to, budget - outcome.ticks)
    more_time_never_hurts(network, goal, edge.to, budget - outcome.ticks, budget - 1)
  }

  chance_via_is_average(network, goal, number, next, budget)
  average_within(edge.outcomes, ticks => best_chance(network, goal, next, budget - ticks), limit)
}

// Rounding never moves a chance to 0 or 1, or away from either.
pub proof fn extremes_are_exact(network: Network, goal: Goal, node: Int, budget: Int) {
  spec best = best_chance(network, goal, node, budget)

  claim (best > 0) == can_arrive(network, goal, node, budget)
  claim (best == certain) == is_safe(network, goal, node, budget)

  decreases max(budget + 1, 0)

  if budget < 0 or node == goal.node { return }
  best_of_first_is_largest(network, goal, node, budget, network.edges.size)
  chance_is_in_range(network, goal, node, budget)
  prove every number, edge in network.edges {
    (chance_via(network, goal, number, budget) > 0) == (any outcome in edge.outcomes {
      outcome.weight > 0 and can_arrive(network, goal, edge.to, budget - outcome.ticks)
    })
      and (chance_via(network, goal, number, budget) == certain)
        == (every outcome in edge.outcomes {
          outcome.weight == 0 or is_safe(network, goal, edge.to, budget - outcome.ticks)
        })
  } by {
    next = edge.to
    prove every outcome in edge.outcomes {
      left = budget - outcome.ticks
      onward = best_chance(network, goal, edge.to, left)
      0 <= onward <= certain
        and (onward > 0) == can_arrive(network, goal, edge.to, left)
        and (onward == certain) == is_safe(network, goal, edge.to, left)
    } by {
      extremes_are_exact(network, goal, edge.to, budget - outcome.ticks)
    }

    chance_via_is_average(network, goal, number, next, budget)
    average_within(
      edge.outcomes,
      ticks => best_chance(network, goal, next, budget - ticks),
      certain,
    )
  }
}

pub proof fn certain_edge_has_no_risk(network: Network, goal: Goal, number: Int, budget: Int) {
  require budget >= 0 and 0 <= number < network.edges.size
  require chance_via(network, goal, number, budget) == certain

  spec edge = network.edges[number]

  claim every outcome in edge.outcomes {
    outcome.weight == 0 or best_chance(network, goal, edge.to, budget - outcome.ticks) == certain
  }

  next = edge.to
  prove every outcome in edge.outcomes {
    0 <= best_chance(network, goal, next, budget - outcome.ticks) <= certain
  } by {
    chance_is_in_range(network, goal, next, budget - outcome.ticks)
  }

  chance_via_is_average(network, goal, number, next, budget)
  average_within(edge.outcomes, ticks => best_chance(network, goal, next, budget - ticks), certain)
}

// If every edge into a node with any chance comes from a node that's certain, then no larger budget
// changes anything.
pub proof fn settled_stays(network: Network, goal: Goal, settled: Int, node: Int, budget: Int) {
  require 0 <= settled <= budget
  require every edge in network.edges {
    best_chance(network, goal, edge.from, settled) == certain
      or best_chance(network, goal, edge.to, settled) == 0
  }

  spec best = best_chance(network, goal, node, budget)

  claim best == best_chance(network, goal, node, settled)
  claim best == 0 or best == certain

  decreases budget

  chance_is_in_range(network, goal, node, budget)
  more_time_never_hurts(network, goal, node, settled, budget)
  best_of_first_is_largest(network, goal, node, budget, network.edges.size)
  prove every number, edge in network.edges {
    if best_chance(network, goal, edge.to, settled) == 0 {
      chance_via(network, goal, number, budget) <= 0
    }
  } by {
    edge_is_no_better_than_its_end(network, goal, number, budget)
    if budget > settled {
      settled_stays(network, goal, settled, edge.to, budget - 1)
    } else {
      more_time_never_hurts(network, goal, edge.to, budget - 1, settled)
    }
  }
}

pub proof fn more_time_never_hurts_a_route(
  network: Network,
  deadline: Int,
  route: [Int],
  less: Int,
  more: Int,
) {
  require less <= more
  claim 0
    <= route_chance(network, deadline, route, less)
    <= route_chance(network, deadline, route, more)
    <= certain
  decreases route.size

  number = route.first() else return
  edge = network.edges.get(number) else return
  rest = route[1..]
  prove every outcome in edge.outcomes {
    0
      <= route_chance(network, deadline, rest, less - outcome.ticks)
      <= route_chance(network, deadline, rest, more - outcome.ticks)
      <= certain
  } by {
    more_time_never_hurts_a_route(
      network,
      deadline,
      rest,
      less - outcome.ticks,
      more - outcome.ticks,
    )
  }

  average_within(
    edge.outcomes,
    ticks => route_chance(network, deadline, rest, more - ticks),
    certain,
  )
  average_grows(
    edge.outcomes,
    ticks => route_chance(network, deadline, rest, less - ticks),
    ticks => route_chance(network, deadline, rest, more - ticks),
  )
}

pub proof fn route_extremes_are_exact(network: Network, deadline: Int, route: [Int], budget: Int) {
  spec chance = route_chance(network, deadline, route, budget)

  claim (chance > 0) == route_can_arrive(network, deadline, route, budget)
  claim (chance == certain) == route_is_safe(network, deadline, route, budget)

  decreases route.size

  number = route.first() else return
  edge = network.edges.get(number) else return
  rest = route[1..]
  prove every outcome in edge.outcomes {
    left = budget - outcome.ticks
    onward = route_chance(network, deadline, rest, left)
    0 <= onward <= certain
      and (onward > 0) == route_can_arrive(network, deadline, rest, left)
      and (onward == certain) == route_is_safe(network, deadline, rest, left)
  } by {
    more_time_never_hurts_a_route(network, deadline, rest, budget - outcome.ticks, budget)
    route_extremes_are_exact(network, deadline, rest, budget - outcome.ticks)
  }

  average_within(
    edge.outcomes,
    ticks => route_chance(network, deadline, rest, budget - ticks),
    certain,
  )
}

// Advice stays the best for as long as more time doesn't raise the chance.
pub proof fn advice_stays(
  network: Network,
  goal: Goal,
  node: Int,
  less: Int,
  more: Int,
  advice: Advice,
) {
  require less <= more and is_best_advice(network, goal, node, less, advice)
  require best_chance(network, goal, node, less) == best_chance(network, goal, node, more)
  claim is_best_advice(network, goal, node, more, advice)

  if advice is :follow(number) {
    more_time_never_hurts_an_edge(network, goal, number, less, more)
    best_of_first_is_largest(network, goal, node, more, network.edges.size)
  }
}
