// How far the rounded chances of model.stet can be from the true ones of truth.stet.

import ./averages { average, weighted_sum }
import ./fraction { Fraction }
import ./laws
import ./model {
  Goal, advised, best_chance, best_of_first, certain, chance_via, rounded, route_chance, table_of,
}
import ./network { Network, Outcome, is_valid_table, is_well_formed, total_weight }
import ./ties
import ./truth {
  Traveler, is_close, true_average, true_best_of_first, true_chance, true_chance_via,
  true_route_chance, true_sum, true_sum_of_first,
}

pub proof fn chance_is_close(
  traveler: Traveler,
  network: Network,
  goal: Goal,
  node: Int,
  budget: Int,
  slack: Int,
) {
  require slack >= max(budget, 0)

  spec quoted = best_chance(network, goal, node, budget)

  claim is_close(quoted, true_chance(traveler, network, goal, node, budget), slack)

  decreases (max(budget + 1, 0), 2, 0)

  if budget < 0 or node == goal.destination { return }
  best_of_first_is_close(network, goal, node, budget, slack, network.edges.size)
  chance_is_close(traveler, network, goal, node, budget - 1, slack)
  ties.advised_is_best(network, goal, node, budget)
  if advised(network, goal, node, budget) is :follow(number) {
    chance_via_is_close(traveler, network, goal, number, budget, slack)
  }
}

proof fn best_of_first_is_close(
  network: Network,
  goal: Goal,
  node: Int,
  budget: Int,
  slack: Int,
  count: Int,
) {
  require slack >= budget >= 0 and 0 <= count <= network.edges.size

  spec quoted = best_of_first(network, goal, node, budget, count)

  claim is_close(quoted, true_best_of_first(network, goal, node, budget, count), slack)

  decreases (budget + 1, 1, count)

  if count == 0 { return }
  best_of_first_is_close(network, goal, node, budget, slack, count - 1)
  chance_via_is_close(:perfect, network, goal, count - 1, budget, slack)
  larger_is_close(
    best_of_first(network, goal, node, budget, count - 1),
    true_best_of_first(network, goal, node, budget, count - 1),
    chance_via(network, goal, count - 1, budget),
    true_chance_via(:perfect, network, goal, count - 1, budget),
    slack,
  )
}

proof fn larger_is_close(a: Int, true_a: Fraction, b: Int, true_b: Fraction, slack: Int) {
  require is_close(a, true_a, slack) and is_close(b, true_b, slack)
  claim is_close(max(a, b), fraction.larger(true_a, true_b), slack)

  fraction.larger_is_between(true_a, a - slack, a + 1, true_b, b - slack, b + 1)
}

proof fn chance_via_is_close(
  traveler: Traveler,
  network: Network,
  goal: Goal,
  number: Int,
  budget: Int,
  slack: Int,
) {
  require slack >= budget >= 0 and 0 <= number < network.edges.size

  spec quoted = chance_via(network, goal, number, budget)

  claim is_close(quoted, true_chance_via(traveler, network, goal, number, budget), slack)

  decreases (budget + 1, 0, 0)

  outcomes = table_of(network, goal.deadline, number, budget)
  if outcomes.size == 0 { return }
  next = network.edges[number].to
  less = max(slack - 1, 0)
  prove every outcome in outcomes {
    left = budget - outcome.ticks
    chance = best_chance(network, goal, next, left)
    chance >= 0 and is_close(chance, true_chance(traveler, network, goal, next, left), less)
  } by {
    chance_is_close(traveler, network, goal, next, budget - outcome.ticks, less)
  }

  onward =
    outcomes.map(outcome => true_chance(traveler, network, goal, next, budget - outcome.ticks))
  prove every count in 0..outcomes.size + 1 {
    true_sum_of_first(traveler, network, goal, number, budget, count)
      == true_sum(outcomes, onward, count)
  }

  laws.chance_via_is_average(network, goal, number, next, budget)
  average_is_close(
    outcomes,
    ticks => best_chance(network, goal, next, budget - ticks),
    onward,
    less,
  )
}

pub proof fn route_is_close(
  network: Network,
  deadline: Int,
  route: [Int],
  budget: Int,
  slack: Int,
) {
  require slack >= 0 and slack >= min(route.size, budget)
  claim is_close(
    route_chance(network, deadline, route, budget),
    true_route_chance(network, deadline, route, budget),
    slack,
  )
  decreases max(budget + 1, 0)

  number = route.first() else return
  if budget < 0 or not 0 <= number < network.edges.size { return }
  route_is_close(network, deadline, route, budget - 1, slack)
  outcomes = table_of(network, deadline, number, budget)
  if outcomes.size == 0 { return }
  rest = route[1..]
  less = max(slack - 1, 0)
  prove every outcome in outcomes {
    left = budget - outcome.ticks
    quoted = route_chance(network, deadline, rest, left)
    quoted >= 0 and is_close(quoted, true_route_chance(network, deadline, rest, left), less)
  } by {
    route_is_close(network, deadline, rest, budget - outcome.ticks, less)
  }

  onward =
    outcomes.map(outcome => true_route_chance(network, deadline, rest, budget - outcome.ticks))
  average_is_close(
    outcomes,
    ticks => route_chance(network, deadline, rest, budget - ticks),
    onward,
    less,
  )
  larger_is_close(
    route_chance(network, deadline, route, budget - 1),
    true_route_chance(network, deadline, route, budget - 1),
    average(outcomes, ticks => route_chance(network, deadline, rest, budget - ticks)),
    true_average(outcomes, onward),
    slack,
  )
}

// An edge gains at most one more unit, and none if its chance is 0.
proof fn average_is_close(
  outcomes: [Outcome],
  quoted: fn(Int) -> Int,
  exact: [Fraction],
  slack: Int,
) {
  require is_valid_table(outcomes) and exact.size == outcomes.size
  require every at, outcome in outcomes {
    quoted(outcome.ticks) >= 0 and is_close(quoted(outcome.ticks), exact[at], slack)
  }

  spec mean = average(outcomes, quoted)

  claim is_close(mean, true_average(outcomes, exact), slack + min(mean, 1))

  sum_is_close(outcomes, quoted, exact, slack, outcomes.size)
  sum_keeps_risks(outcomes, quoted, exact, slack, outcomes.size)

  // The sum is close, so only the division's rounding is left.
  quotient_is_close(
    true_sum(outcomes, exact, outcomes.size),
    weighted_sum(outcomes, quoted),
    total_weight(outcomes),
    slack,
  )
}

proof fn sum_is_close(
  outcomes: [Outcome],
  quoted: fn(Int) -> Int,
  exact: [Fraction],
  slack: Int,
  count: Int,
) {
  require is_well_formed(outcomes) and 0 <= count <= outcomes.size == exact.size
  require every at, outcome in outcomes { is_close(quoted(outcome.ticks), exact[at], slack) }

  spec sum = weighted_sum(outcomes[..count], quoted)
  spec total = total_weight(outcomes[..count])

  claim true_sum(outcomes, exact, count).is_between(sum - slack * total, sum + total)
  claim if total > 0 { true_sum(outcomes, exact, count).is_below(sum + total) }

  decreases count

  if count == 0 { return }
  last = outcomes[count - 1]
  rest = outcomes[..count - 1]
  sum_is_close(outcomes, quoted, exact, slack, count - 1)
  low = quoted(last.ticks) - slack
  high = quoted(last.ticks) + 1
  fraction.plus_is_between(
    true_sum(outcomes, exact, count - 1),
    weighted_sum(rest, quoted) - slack * total_weight(rest),
    weighted_sum(rest, quoted) + total_weight(rest),
    exact[count - 1].times(last.weight),
    last.weight * low,
    last.weight * high,
  )
}

// If the quoted sum falls short of certainty, so does the true one.
proof fn sum_keeps_risks(
  outcomes: [Outcome],
  quoted: fn(Int) -> Int,
  exact: [Fraction],
  slack: Int,
  count: Int,
) {
  require is_well_formed(outcomes) and 0 <= count <= outcomes.size == exact.size
  require every at, outcome in outcomes { is_close(quoted(outcome.ticks), exact[at], slack) }

  spec sum = true_sum(outcomes, exact, count)
  spec limit = certain * total_weight(outcomes[..count])

  claim sum.is_between(0, limit)
  claim if weighted_sum(outcomes[..count], quoted) < limit { sum.is_below(limit) }

  decreases count

  if count == 0 { return }
  weight = outcomes[count - 1].weight
  sum_keeps_risks(outcomes, quoted, exact, slack, count - 1)
  fraction.times_is_between(exact[count - 1], 0, certain, weight)
  fraction.plus_is_between(
    true_sum(outcomes, exact, count - 1),
    0,
    certain * total_weight(outcomes[..count - 1]),
    exact[count - 1].times(weight),
    0,
    weight * certain,
  )
}

// Rounding up adds less than a unit. Where it stops short of certainty the true chance does too, so
// the quote is still less than a unit too low.
proof fn quotient_is_close(exact: Fraction, sum: Int, total: Int, slack: Int) {
  require sum >= 0 and total > 0
  require exact.is_between(0, certain * total)
  require if sum < certain * total { exact.is_below(certain * total) }
  require exact.is_below(sum + total) and not exact.is_below(sum - slack * total)

  spec quoted = rounded(sum, total)

  claim is_close(quoted, exact.divided_by(total), slack + min(quoted, 1))
}
