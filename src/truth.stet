// The true chances, with no rounding, as definitions that are only used in claims. Like those in
// model.stet they're counted in units of 10^-18, but here a unit can be divided without end.

import ./fraction { Fraction, exactly, larger }
import ./model { Goal, advised, certain, table_of }
import ./network { Network, Outcome, is_valid_table, total_weight }

// The quoted chance is less than one unit below the true one, and at most `slack` units above it.
pub spec fn is_close(quoted: Int, truth: Fraction, slack: Int) -> Bool {
  truth.is_between(0, certain) and truth.is_below(quoted + 1) and not truth.is_below(quoted - slack)
}

// The average of the values, each of which has the weight of the outcome in its position.
pub spec fn true_average(outcomes: [Outcome], values: [Fraction]) -> Fraction {
  require is_valid_table(outcomes) and values.size == outcomes.size

  true_sum(outcomes, values, outcomes.size).divided_by(total_weight(outcomes))
}

// Adds up the first `count` values, times their weights.
pub spec fn true_sum(outcomes: [Outcome], values: [Fraction], count: Int) -> Fraction {
  require 0 <= count <= outcomes.size == values.size
  decreases count

  if count == 0 { return exactly(0) }
  true_sum(outcomes, values, count - 1).plus(values[count - 1].times(outcomes[count - 1].weight))
}

// The chance for a traveler who takes all of these edges in turn, and waits whenever that helps.
pub spec fn true_route_chance(
  network: Network,
  deadline: Int,
  route: [Int],
  budget: Int,
) -> Fraction {
  decreases (route.size, max(budget + 1, 0))

  if budget < 0 { return exactly(0) }
  number = route.first() else return exactly(certain)
  if not 0 <= number < network.edges.size { return exactly(0) }
  by_waiting = true_route_chance(network, deadline, route, budget - 1)
  outcomes = table_of(network, deadline, number, budget)
  if outcomes.size == 0 { return by_waiting }
  rest = route[1..]
  onward =
    outcomes.map(outcome => true_route_chance(network, deadline, rest, budget - outcome.ticks))
  larger(by_waiting, true_average(outcomes, onward))
}

pub spec type Traveler =
  | obedient  // Follows the advice all the way.
  | perfect   // Always does what's truly best.

pub spec fn true_chance(
  traveler: Traveler,
  network: Network,
  goal: Goal,
  node: Int,
  budget: Int,
) -> Fraction {
  decreases (max(budget + 1, 0), 2, 0)

  if budget < 0 { return exactly(0) }
  if node == goal.destination { return exactly(certain) }
  if traveler == :perfect {
    return true_best_of_first(network, goal, node, budget, network.edges.size)
  }

  advice = advised(network, goal, node, budget)
  if advice == :wait {
    return true_chance(traveler, network, goal, node, budget - 1)
  }

  :follow(number) = advice else return exactly(0)
  edge = network.edges.get(number) else return exactly(0)
  if edge.from != node { return exactly(0) }
  true_chance_via(traveler, network, goal, number, budget)
}

// The perfect traveler's chance, if they have to wait or take one of the first `count` edges.
pub spec fn true_best_of_first(
  network: Network,
  goal: Goal,
  node: Int,
  budget: Int,
  count: Int,
) -> Fraction {
  require budget >= 0 and 0 <= count <= network.edges.size
  decreases (budget + 1, 1, count)

  if count == 0 {
    return true_chance(:perfect, network, goal, node, budget - 1)
  }

  others = true_best_of_first(network, goal, node, budget, count - 1)
  if network.edges[count - 1].from != node { return others }
  larger(others, true_chance_via(:perfect, network, goal, count - 1, budget))
}

// The chance for a traveler who takes this edge, and goes on in their own way.
pub spec fn true_chance_via(
  traveler: Traveler,
  network: Network,
  goal: Goal,
  number: Int,
  budget: Int,
) -> Fraction {
  require budget >= 0 and 0 <= number < network.edges.size
  decreases (budget + 1, 0, table_of(network, goal.deadline, number, budget).size + 1)

  outcomes = table_of(network, goal.deadline, number, budget)
  if outcomes.size == 0 { return exactly(0) }
  sum = true_sum_of_first(traveler, network, goal, number, budget, outcomes.size)
  sum.divided_by(total_weight(outcomes))
}

// Adds up the chance after each of the edge's first `count` outcomes, times its weight.
pub spec fn true_sum_of_first(
  traveler: Traveler,
  network: Network,
  goal: Goal,
  number: Int,
  budget: Int,
  count: Int,
) -> Fraction {
  require budget >= 0 and 0 <= number < network.edges.size
  require 0 <= count <= table_of(network, goal.deadline, number, budget).size
  decreases (budget + 1, 0, count)

  if count == 0 { return exactly(0) }
  edge = network.edges[number]
  outcome = table_of(network, goal.deadline, number, budget)[count - 1]
  earlier = true_sum_of_first(traveler, network, goal, number, budget, count - 1)
  onward = true_chance(traveler, network, goal, edge.to, budget - outcome.ticks)
  earlier.plus(onward.times(outcome.weight))
}
