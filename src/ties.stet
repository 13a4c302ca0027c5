// What follows from the rule for ties, which is `advised` in model.stet.

import ./laws
import ./model {
  Goal, advised, advised_move, table_of, best_chance, certain, chance_via, is_best_advice,
  lowest_best_edge,
}
import ./network { Network }
import ./schedule { Advice }

// The advice is the best, and no other that's as good comes before it by the rule for ties.
pub spec fn wins_ties(
  network: Network,
  goal: Goal,
  node: Int,
  budget: Int,
  advice: Advice,
) -> Bool {
  kept = advised_move(network, goal, node, budget - 1)
  if not is_best_advice(network, goal, node, budget, advice) { return false }
  if is_best_advice(network, goal, node, budget, kept) { return advice == kept }
  if is_best_advice(network, goal, node, budget, :wait) { return advice == :wait }
  :follow(number) = advice else return true
  are_all_worse(network, goal, node, budget, number)
}

// None of the network's first `count` edges gives the node its best chance.
pub spec fn are_all_worse(
  network: Network,
  goal: Goal,
  node: Int,
  budget: Int,
  count: Int,
) -> Bool {
  require budget >= 0 and 0 <= count <= network.edges.size

  best = best_chance(network, goal, node, budget)
  every number in 0..count {
    network.edges[number].from != node or chance_via(network, goal, number, budget) < best
  }
}

pub proof fn only_advised_wins_ties(
  network: Network,
  goal: Goal,
  node: Int,
  budget: Int,
  advice: Advice,
) {
  claim wins_ties(network, goal, node, budget, advice)
    == (advice == advised(network, goal, node, budget))

  if budget < 0 or node == goal.destination { return }
  laws.best_of_first_is_largest(network, goal, node, budget, network.edges.size)
  lowest_best_edge_is_lowest(network, goal, node, budget, network.edges.size)
}

proof fn lowest_best_edge_is_lowest(
  network: Network,
  goal: Goal,
  node: Int,
  budget: Int,
  count: Int,
) {
  require budget >= 0 and 0 <= count <= network.edges.size and node != goal.destination

  spec lowest = lowest_best_edge(network, goal, node, budget, count)

  claim match lowest {
    :arrived | :wait => false
    :hopeless => best_chance(network, goal, node, budget) == 0
      or are_all_worse(network, goal, node, budget, count)
    :follow(number) => is_best_advice(network, goal, node, budget, lowest)
      and are_all_worse(network, goal, node, budget, number)
  }

  decreases count

  if count > 0 {
    lowest_best_edge_is_lowest(network, goal, node, budget, count - 1)
  }
}

pub proof fn advised_is_best(network: Network, goal: Goal, node: Int, budget: Int) {
  spec advice = advised(network, goal, node, budget)

  claim is_best_advice(network, goal, node, budget, advice)

  only_advised_wins_ties(network, goal, node, budget, advice)
}

// Waiting ends with one of the node's edges, and that leads to as good a chance in less time.
pub proof fn advised_move_is_sound(network: Network, goal: Goal, node: Int, budget: Int) {
  spec chance = best_chance(network, goal, node, budget)

  claim match advised_move(network, goal, node, budget) {
    :arrived => node == goal.destination and budget >= 0
    :hopeless => chance == 0
    :wait => false
    :follow(number) => node != goal.destination
      and 0 <= number < network.edges.size
      and network.edges[number].from == node
      and 0 < chance <= best_chance(network, goal, network.edges[number].to, budget - 1)
  }

  decreases max(budget + 1, 0)

  if budget < 0 { return }
  advised_is_best(network, goal, node, budget)
  advised_move_is_sound(network, goal, node, budget - 1)
  if advised_move(network, goal, node, budget) is :follow(number) {
    laws.edge_is_no_better_than_its_end(network, goal, number, budget)
    laws.more_time_never_hurts(network, goal, network.edges[number].to, budget - 2, budget - 1)
  }
}

// Apart from waits, the advice only changes when that raises the chance.
pub proof fn advised_move_stays(network: Network, goal: Goal, node: Int, less: Int, more: Int) {
  require less <= more
  require best_chance(network, goal, node, less) == best_chance(network, goal, node, more)

  spec kept = advised_move(network, goal, node, less)

  claim advised_move(network, goal, node, more) == kept
  claim if less < more {
    advised(network, goal, node, more)
      == if is_best_advice(network, goal, node, more, kept) { kept } else { :wait }
  }

  decreases more - less

  if less == more { return }
  laws.more_time_never_hurts(network, goal, node, less, more - 1)
  laws.more_time_never_hurts(network, goal, node, more - 1, more)
  advised_move_stays(network, goal, node, less, more - 1)
  advised_move_is_sound(network, goal, node, more - 1)
}

// So while the chance stays the same, the advice is that move if it's as good, or else to wait.
pub proof fn advised_stays(network: Network, goal: Goal, node: Int, less: Int, more: Int) {
  require less <= more
  require best_chance(network, goal, node, less) == best_chance(network, goal, node, more)

  spec kept = advised_move(network, goal, node, less)

  claim every budget in less + 1..more + 1 {
    best_chance(network, goal, node, budget) == best_chance(network, goal, node, less)
      and advised(network, goal, node, budget)
        == if is_best_advice(network, goal, node, budget, kept) { kept } else { :wait }
  } by {
    laws.more_time_never_hurts(network, goal, node, less, budget)
    laws.more_time_never_hurts(network, goal, node, budget, more)
    advised_move_stays(network, goal, node, less, budget)
  }
}

pub proof fn waits_are_skipped(network: Network, goal: Goal, node: Int, less: Int, more: Int) {
  require less <= more
  require every budget in less + 1..more + 1 { advised(network, goal, node, budget) == :wait }
  claim advised_move(network, goal, node, more) == advised_move(network, goal, node, less)
  decreases more - less

  if less < more { waits_are_skipped(network, goal, node, less, more - 1) }
}

// The advised edge leads to a node that needs less time for the same chance.
pub proof fn advised_gets_closer(network: Network, goal: Goal, node: Int, budget: Int, other: Int) {
  spec chance = best_chance(network, goal, node, budget)

  claim if advised(network, goal, node, budget) is :follow(number)
      and best_chance(network, goal, node, other) == chance {
    network.edges.get(number) is some(edge)
      and best_chance(network, goal, edge.to, other - 1) >= chance
  }

  if best_chance(network, goal, node, other) != chance { return }
  advised_move_stays(network, goal, node, min(budget, other), max(budget, other))
  advised_move_is_sound(network, goal, node, other)
}

pub proof fn only_periods_cause_waits(network: Network, goal: Goal, node: Int, budget: Int) {
  claim if advised(network, goal, node, budget) == :wait {
    any edge in network.edges { edge.periods.size > 0 }
  }

  advised_is_best(network, goal, node, budget)
  if budget < 1 or any edge in network.edges { edge.periods.size > 0 } { return }
  only_periods_cause_waits(network, goal, node, budget - 1)
  if advised(network, goal, node, budget - 1) is :follow(number) {
    laws.more_time_never_hurts_an_edge(network, goal, number, budget - 1, budget)
    laws.best_of_first_is_largest(network, goal, node, budget, network.edges.size)
  }
}
