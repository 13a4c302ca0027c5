// What follows from the rule for ties, which is `advised` in model.stet.

import ./laws
import ./model { advised, best_chance, certain, chance_via, is_best_advice, lowest_best_edge }
import ./network { Network }
import ./schedule { Advice }

// The advice is the best, and no other that's as good comes before it by the rule for ties.
pub spec fn wins_ties(
  network: Network,
  destination: Int,
  node: Int,
  budget: Int,
  advice: Advice,
) -> Bool {
  previous = advised(network, destination, node, budget - 1)
  if not is_best_advice(network, destination, node, budget, advice) { return false }
  if is_best_advice(network, destination, node, budget, previous) { return advice == previous }
  :follow(number) = advice else return true
  are_all_worse(network, destination, node, budget, number)
}

// None of the network's first `count` edges gives the node its best chance.
pub spec fn are_all_worse(
  network: Network,
  destination: Int,
  node: Int,
  budget: Int,
  count: Int,
) -> Bool {
  require budget >= 0 and 0 <= count <= network.edges.size

  best = best_chance(network, destination, node, budget)
  every number in 0..count {
    network.edges[number].from != node or chance_via(network, destination, number, budget) < best
  }
}

pub proof fn only_advised_wins_ties(
  network: Network,
  destination: Int,
  node: Int,
  budget: Int,
  advice: Advice,
) {
  claim wins_ties(network, destination, node, budget, advice)
    == (advice == advised(network, destination, node, budget))

  if budget < 0 or node == destination { return }
  laws.best_of_first_is_largest(network, destination, node, budget, network.edges.size)
  lowest_best_edge_is_lowest(network, destination, node, budget, network.edges.size)
}

proof fn lowest_best_edge_is_lowest(
  network: Network,
  destination: Int,
  node: Int,
  budget: Int,
  count: Int,
) {
  require budget >= 0 and 0 <= count <= network.edges.size and node != destination

  spec lowest = lowest_best_edge(network, destination, node, budget, count)

  claim match lowest {
    :arrived => false
    :hopeless => best_chance(network, destination, node, budget) == 0
      or are_all_worse(network, destination, node, budget, count)
    :follow(number) => is_best_advice(network, destination, node, budget, lowest)
      and are_all_worse(network, destination, node, budget, number)
  }

  decreases count

  if count > 0 {
    lowest_best_edge_is_lowest(network, destination, node, budget, count - 1)
  }
}

pub proof fn advised_is_best(network: Network, destination: Int, node: Int, budget: Int) {
  spec advice = advised(network, destination, node, budget)

  claim is_best_advice(network, destination, node, budget, advice)

  only_advised_wins_ties(network, destination, node, budget, advice)
}

// The advice only changes when that raises the chance.
pub proof fn advised_stays(network: Network, destination: Int, node: Int, less: Int, more: Int) {
  require less <= more
  require best_chance(network, destination, node, less)
    == best_chance(network, destination, node, more)
  claim advised(network, destination, node, less) == advised(network, destination, node, more)
  decreases more - less

  if less == more { return }
  laws.more_time_never_hurts(network, destination, node, less, more - 1)
  laws.more_time_never_hurts(network, destination, node, more - 1, more)
  advised_stays(network, destination, node, less, more - 1)
  advised_is_best(network, destination, node, less)
  laws.advice_stays(
    network,
    destination,
    node,
    less,
    more,
    advised(network, destination, node, less),
  )
}

// The advised edge leads to a node that needs less time for the same chance.
pub proof fn advised_gets_closer(
  network: Network,
  destination: Int,
  node: Int,
  budget: Int,
  other: Int,
) {
  spec chance = best_chance(network, destination, node, budget)

  claim if advised(network, destination, node, budget) is :follow(number)
      and best_chance(network, destination, node, other) == chance {
    network.edges.get(number) is some(edge)
      and best_chance(network, destination, edge.to, other - 1) >= chance
  }

  if best_chance(network, destination, node, other) != chance { return }
  advised_stays(network, destination, node, min(budget, other), max(budget, other))
  advised_is_best(network, destination, node, other)
  if advised(network, destination, node, other) is :follow(number) {
    laws.edge_is_no_better_than_its_end(network, destination, number, other)
  }
}
