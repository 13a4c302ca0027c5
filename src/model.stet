// What the answers mean, as definitions that are only used in claims. Chances are counted in units
// of 10^-18. These recursions follow every sequence of outcomes, and share no code with the solver.

import ./network { Edge, Network, Outcome, is_valid_table, is_well_formed, total_weight }
import ./schedule { Advice }

pub const certain = 1_000_000_000_000_000_000

// Where to be, and by what tick of the clock. With a budget left, the clock reads that much less.
pub data Goal { destination: Int, deadline: Int }

// Without periods the clock doesn't matter, so any deadline can stand for none.
pub fn Goal.new(destination: Int, deadline: Int?) -> Goal {
  Goal { destination, deadline: deadline else 0 }
}

// The outcomes for a traveler who enters the edge at this tick. There are none while it's closed.
pub spec fn table_at(edge: Edge, tick: Int) -> [Outcome] {
  at = edge.periods.find_where(period => period.first <= tick <= period.last) else {
    return if edge.is_closed { [] } else { edge.outcomes }
  }

  if edge.periods[at].status is :open(outcomes) { outcomes } else { [] }
}

// The table of edge `number`, for a traveler who enters it with this budget left.
pub spec fn table_of(network: Network, deadline: Int, number: Int, budget: Int) -> [Outcome] {
  opaque

  require 0 <= number < network.edges.size
  claim is_well_formed(result) and (result.size == 0 or is_valid_table(result))

  table_at(network.edges[number], deadline - budget)
}

// The best chance of arriving from a node, by waiting a tick or by taking one of its edges.
pub spec fn best_chance(network: Network, goal: Goal, node: Int, budget: Int) -> Int {
  claim result >= 0
  decreases (max(budget + 1, 0), 2, 0)

  if budget < 0 { return 0 }
  if node == goal.destination { return certain }
  best_of_first(network, goal, node, budget, network.edges.size)
}

// The same, if the traveler has to wait or take one of the network's first `count` edges.
pub spec fn best_of_first(network: Network, goal: Goal, node: Int, budget: Int, count: Int) -> Int {
  require budget >= 0 and 0 <= count <= network.edges.size
  claim result >= 0
  decreases (budget + 1, 1, count)

  if count == 0 { return best_chance(network, goal, node, budget - 1) }
  others = best_of_first(network, goal, node, budget, count - 1)
  if network.edges[count - 1].from != node { return others }
  max(others, chance_via(network, goal, count - 1, budget))
}

// The chance for a traveler who takes this edge now, and does what's best from then on. It's 0 if
// the edge is closed.
pub spec fn chance_via(network: Network, goal: Goal, number: Int, budget: Int) -> Int {
  require budget >= 0 and 0 <= number < network.edges.size
  decreases (budget + 1, 0, table_of(network, goal.deadline, number, budget).size + 1)

  outcomes = table_of(network, goal.deadline, number, budget)
  rounded(sum_of_first(network, goal, number, budget, outcomes.size), total_weight(outcomes))
}

// Adds up the best chance after each of the edge's first `count` outcomes, times its weight.
pub spec fn sum_of_first(
  network: Network,
  goal: Goal,
  number: Int,
  budget: Int,
  count: Int,
) -> Int {
  require budget >= 0 and 0 <= number < network.edges.size
  require 0 <= count <= table_of(network, goal.deadline, number, budget).size
  decreases (budget + 1, 0, count)

  if count == 0 { return 0 }
  edge = network.edges[number]
  outcome = table_of(network, goal.deadline, number, budget)[count - 1]
  sum_of_first(network, goal, number, budget, count - 1)
    + outcome.weight * best_chance(network, goal, edge.to, budget - outcome.ticks)
}

// The quotient, rounded up unless that would make it certain.
pub spec fn rounded(weighted: Int, total: Int) -> Int {
  if weighted <= 0 or total <= 0 { return 0 }
  down = weighted / total
  if down * total == weighted or down + 1 == certain { down } else { down + 1 }
}

// The chance for a traveler who takes all of these edges in turn, and waits whenever that helps.
pub spec fn route_chance(network: Network, deadline: Int, route: [Int], budget: Int) -> Int {
  claim result >= 0
  decreases (route.size, max(budget + 1, 0))

  if budget < 0 { return 0 }
  number = route.first() else return certain
  if not 0 <= number < network.edges.size { return 0 }
  outcomes = table_of(network, deadline, number, budget)
  weighted = outcomes.sum(
    outcome => outcome.weight * route_chance(network, deadline, route[1..], budget - outcome.ticks)
  )
  max(route_chance(network, deadline, route, budget - 1), rounded(weighted, total_weight(outcomes)))
}

pub spec fn is_route(network: Network, start: Int, route: [Int], end: Int) -> Bool {
  decreases route.size

  number = route.first() else return start == end
  edge = network.edges.get(number) else return false
  edge.from == start and is_route(network, edge.to, route[1..], end)
}

// Some route is on time, with the right waits, if each of its edges has the right outcome.
pub spec fn can_arrive(network: Network, goal: Goal, node: Int, budget: Int) -> Bool {
  decreases max(budget + 1, 0)

  if budget < 0 { return false }
  if node == goal.destination or can_arrive(network, goal, node, budget - 1) { return true }
  any number, edge in network.edges {
    edge.from == node and any outcome in table_of(network, goal.deadline, number, budget) {
      outcome.weight > 0 and can_arrive(network, goal, edge.to, budget - outcome.ticks)
    }
  }
}

// There's a way to be on time whatever the outcomes are.
pub spec fn is_safe(network: Network, goal: Goal, node: Int, budget: Int) -> Bool {
  decreases max(budget + 1, 0)

  if budget < 0 { return false }
  if node == goal.destination or is_safe(network, goal, node, budget - 1) { return true }
  any number, edge in network.edges {
    outcomes = table_of(network, goal.deadline, number, budget)
    edge.from == node and outcomes.size > 0 and every outcome in outcomes {
      outcome.weight == 0 or is_safe(network, goal, edge.to, budget - outcome.ticks)
    }
  }
}

// The route is on time, with the right waits, if each of its edges has the right outcome.
pub spec fn route_can_arrive(network: Network, deadline: Int, route: [Int], budget: Int) -> Bool {
  decreases (route.size, max(budget + 1, 0))

  if budget < 0 { return false }
  number = route.first() else return true
  if not 0 <= number < network.edges.size { return false }
  if route_can_arrive(network, deadline, route, budget - 1) { return true }
  any outcome in table_of(network, deadline, number, budget) {
    outcome.weight > 0 and route_can_arrive(network, deadline, route[1..], budget - outcome.ticks)
  }
}

// The route is on time, with the right waits, whatever the outcomes are.
pub spec fn route_is_safe(network: Network, deadline: Int, route: [Int], budget: Int) -> Bool {
  decreases (route.size, max(budget + 1, 0))

  if budget < 0 { return false }
  number = route.first() else return true
  if not 0 <= number < network.edges.size { return false }
  if route_is_safe(network, deadline, route, budget - 1) { return true }
  outcomes = table_of(network, deadline, number, budget)
  outcomes.size > 0 and every outcome in outcomes {
    outcome.weight == 0 or route_is_safe(network, deadline, route[1..], budget - outcome.ticks)
  }
}

// The advice is a wait or an edge that gives the best chance, unless there's no need or no hope.
pub spec fn is_best_advice(
  network: Network,
  goal: Goal,
  node: Int,
  budget: Int,
  advice: Advice,
) -> Bool {
  best = best_chance(network, goal, node, budget)
  match advice {
    :arrived => node == goal.destination and budget >= 0
    :hopeless => best == 0
    :wait => node != goal.destination and 0 < best == best_chance(network, goal, node, budget - 1)
    :follow(number) => node != goal.destination
      and budget >= 0
      and best > 0
      and 0 <= number < network.edges.size
      and network.edges[number].from == node
      and chance_via(network, goal, number, budget) == best
  }
}

// The one piece of advice that's right. Of the choices that give the best chance, it's the edge
// that was last advised at a smaller budget, or else to wait, or else the edge with the lowest
// number.
pub spec fn advised(network: Network, goal: Goal, node: Int, budget: Int) -> Advice {
  decreases (max(budget + 1, 0), 0)

  if budget < 0 { return :hopeless }
  if node == goal.destination { return :arrived }
  kept = advised_move(network, goal, node, budget - 1)
  if is_best_advice(network, goal, node, budget, kept) { return kept }
  if is_best_advice(network, goal, node, budget, :wait) { return :wait }
  lowest_best_edge(network, goal, node, budget, network.edges.size)
}

// The advice at the largest budget, up to this one, where it isn't to wait.
pub spec fn advised_move(network: Network, goal: Goal, node: Int, budget: Int) -> Advice {
  claim result != :wait
  decreases (max(budget + 1, 0), 1)

  if budget < 0 { return :hopeless }
  advice = advised(network, goal, node, budget)
  if advice == :wait { advised_move(network, goal, node, budget - 1) } else { advice }
}

// Of the network's first `count` edges, the first that gives the best chance.
pub spec fn lowest_best_edge(
  network: Network,
  goal: Goal,
  node: Int,
  budget: Int,
  count: Int,
) -> Advice {
  require 0 <= count <= network.edges.size
  decreases count

  if count == 0 { return :hopeless }
  earlier = lowest_best_edge(network, goal, node, budget, count - 1)
  last = Advice.follow(count - 1)
  is_best = is_best_advice(network, goal, node, budget, last)
  if earlier == :hopeless and is_best { last } else { earlier }
}
