// The rules in NOTES.md, tried on random networks with periods.

import odds { Advice, Chance, Network, Policy }
import random
import ./samples { random_route }
import ./timed_model { best_chances, chance_via, table_at, whole }
import ./timed_networks { destination, max_budget, node_count, random_edges }

type Budget = Int where 0 <= it <= max_budget

test "with periods, each chance is the best, and ties go by the rule" (seed: Int, deadline: Int) {
  var rng = random.new(seed)
  edges = random_edges(edit rng, deadline)
  policy = Policy(Network(node_count, edges), destination, max_budget, deadline)
  best = best_chances(edges, deadline)
  for node in 0..destination {
    var last_edge = Advice.hopeless
    for budget, chance in best[node] {
      var tied = List<Advice>()
      if budget > 0 and 0 < chance == best[node][budget - 1] { tied.push(:wait) }
      for number, edge in edges {
        if edge.from == node and 0 < chance == chance_via(edge, deadline, budget, best[edge.to]) {
          tied.push(:follow(number))
        }
      }

      expected = if tied.has(last_edge) { last_edge } else { tied.first() else :hopeless }
      if expected is :follow(_) { last_edge = expected }
      expect policy.advice(node, budget) == expected
      expect policy.chance(node, budget).units == chance
      expect policy.budget_for(node, Chance.units(chance)) == best[node].find(chance)
    }
  }
}

test "a traveler who obeys finds each edge open, and gets the quoted chance" (
  seed: Int,
  deadline: Int,
) {
  var rng = random.new(seed)
  edges = random_edges(edit rng, deadline)
  policy = Policy(Network(node_count, edges), destination, max_budget, deadline)
  var obeyed = List.filled(node_count, List<Int>())
  for budget in 0..=max_budget {
    for node in 0..node_count {
      var left = budget
      while policy.advice(node, left) == :wait { left -= 1 }
      if policy.advice(node, left) is :follow(number) {
        edge = edges[number]
        expect edge.from == node and table_at(edge, i128(deadline) - left) is not none
        chance = chance_via(edge, deadline, left, obeyed[edge.to])
        obeyed[node].push(chance)
      } else {
        expect left == budget
        obeyed[node].push(if node == destination { whole } else { 0 })
      }

      expect policy.chance(node, budget).units == obeyed[node][budget]
    }
  }
}

test "a route waits whenever that helps, and never beats the policy" (
  seed: Int,
  deadline: Int,
  largest: Budget,
) {
  var rng = random.new(seed)
  edges = random_edges(edit rng, deadline)
  policy = Policy(Network(node_count, edges), destination, max_budget, deadline)
  shorter = Policy(policy.network, destination, largest, deadline)
  (_, longest) = random_route(edit rng, edges, destination, 5)

  // Each ending of that route is a route too, and its chances follow from those of the last.
  var chances = List.filled(max_budget + 1, whole)
  for position, number in reverse longest {
    start = edges[number].from
    route = longest[position..]
    leaving =
      List.filled_by(max_budget + 1, left => chance_via(edges[number], deadline, left, chances))
    chances = List.filled_by(max_budget + 1, budget => leaving[..budget + 1].max() else 0)

    both = policy.compare(start, route)
    for budget, chance in chances {
      expect both.route.chance(budget).units == chance <= both.policy.chance(budget).units
      expect both.route.budget_for(Chance.units(chance)) == chances.find(chance)
    }

    early = shorter.compare(start, route).route
    for budget in largest + 1..=max_budget {
      quoted = early.chance(budget) catch problem {
        expect problem == :beyond_max_budget(largest)
        expect chances[budget] > 0 and chances[largest] < whole
        continue
      }

      expect quoted.units == chances[budget]
    }
  }
}

test "an early traveler is told the truth, and always told if certain or hopeless" (
  seed: Int,
  deadline: Int,
  largest: Budget,
) {
  var rng = random.new(seed)
  edges = random_edges(edit rng, deadline)
  policy = Policy(Network(node_count, edges), destination, largest, deadline)
  larger = Policy(policy.network, destination, max_budget, deadline)
  best = best_chances(edges, deadline)
  for node in 0..node_count {
    for budget in largest + 1..=max_budget {
      chance = best[node][budget]
      quoted = policy.chance(node, budget) catch problem {
        expect problem == :beyond_max_budget(largest) and chance > 0 and best[node][largest] < whole
        expect best.any(chances => chances[budget] > chances[largest])
        expect policy.advice(node, budget) fails :beyond_max_budget(_)
        continue
      }

      expect quoted.units == chance == best[node][largest]
      expect policy.advice(node, budget) == larger.advice(node, budget)
    }
  }
}
