// Long trips with many choices and weights of every size, against a model that keeps 60 places.

import big { Integer }
import odds { Advice, Chance, Edge, Network, Outcome, Policy }
import random
import ./exact { fewest_ticks, most_ticks }
import ./samples { random_route }

const destination = 40
const max_budget = 120

// Each node has an edge to the next, and two more that go a little way in either direction.
fn corridor(edit rng: random.Rng) -> List<Edge> {
  var edges = List<Edge>()
  for from in 0..destination {
    for step in [1, rng.below(3), rng.below(5) - 2] {
      to = (from + step).clamp(0, destination)
      edges.push(Edge { from, to, outcomes: random_table(edit rng) })
    }
  }

  rng.shuffle(edit edges)
  edges
}

fn random_table(edit rng: random.Rng) -> List<Outcome> {
  count = 1 + rng.below(4)
  var outcomes: List<Outcome> = [Outcome { ticks: 1 + rng.below(9), weight: 0 }]
  for _ in 0..count {
    limit = [3, 100, 1_000_000_000, Int.max_value() / count][rng.below(4)]
    outcomes.push(Outcome { ticks: 1 + rng.below(6), weight: 1 + rng.below(limit) })
  }

  rng.shuffle(edit outcomes)
  outcomes
}

// A Chance's last place, in the model's numbers.
const unit: Integer = Integer.from_int(10).pow(42)
const whole: Integer = Integer.from_int(10).pow(60)
const zero: Integer = Integer.from_int(0)

// `onward` has the chances at the edge's far end, by budget.
fn average(edge: Edge, budget: Int, onward: [Integer]) -> Integer {
  var sum = zero
  for outcome in edge.outcomes {
    if outcome.ticks <= budget {
      sum = sum.add(onward[budget - outcome.ticks].mul_int(outcome.weight))
    }
  }

  total = Integer.from_int(edge.outcomes.sum(outcome => outcome.weight))
  sum.div_rem_floor(total)?.quotient else panic("every edge has a possible outcome")
}

// Returns the chances by node and then by budget, for a traveler who takes the best of the edges
// that `may_take` allows. It's given an edge's number and the budget.
fn chances(edges: [Edge], may_take: fn(Int, Int) -> Bool) -> List<List<Integer>> {
  var found = List.filled(destination, List.filled(max_budget + 1, zero))
  found.push(List.filled(max_budget + 1, whole))
  for budget in 0..=max_budget {
    for number, edge in edges {
      if not may_take(number, budget) { continue }
      chance = average(edge, budget, found[edge.to])
      if chance.compare(found[edge.from][budget]) > 0 { found[edge.from][budget] = chance }
    }
  }

  found
}

// The quote is less than one unit too low, and at most `slack` units too high.
fn is_close(quoted: Chance, truth: Integer, slack: Int) -> Bool {
  truth.compare(unit.mul_int(quoted.units - slack)) >= 0
    and truth.compare(unit.mul_int(quoted.units + 1)) < 0
}

test "on a long trip, the quote is what the advice gives, and the best there is" (seed: Int) {
  var rng = random.new(seed)
  edges = corridor(edit rng)
  policy = Policy(Network(destination + 1, edges), destination, max_budget)
  var advised = Set<(Int, Int)>()
  for node in 0..destination {
    for budget in 0..=max_budget {
      if policy.advice(node, budget) is :follow(number) { advised.add((number, budget)) }
    }
  }

  best = chances(edges, (_, _) => true)
  followed = chances(edges, (number, budget) => advised.has((number, budget)))
  for node in 0..=destination {
    for budget in 0..=max_budget {
      expect is_close(policy.chance(node, budget), best[node][budget], budget)
      expect is_close(policy.chance(node, budget), followed[node][budget], budget)
    }
  }
}

test "a long route's chance is close, and exact at 0 and 1" (seed: Int) {
  var rng = random.new(seed)
  edges = corridor(edit rng)
  policy = Policy(Network(destination + 1, edges), destination, max_budget)
  length = 1 + rng.below(40)
  (start, route) = random_route(edit rng, edges, destination, length)
  var truth = List.filled(max_budget + 1, whole)
  for _, number in reverse route {
    truth = List.filled_by(max_budget + 1, budget => average(edges[number], budget, truth))
  }

  both = policy.compare(start, route)
  luckiest = route.sum(number => fewest_ticks(edges[number]))
  unluckiest = route.sum(number => most_ticks(edges[number]))
  for budget in 0..=max_budget {
    chance = both.route.chance(budget)
    expect is_close(chance, truth[budget], route.size)
    expect (chance > 0) == (luckiest <= budget) and (chance == 1) == (unluckiest <= budget)
    expect chance <= both.policy.chance(budget)
  }
}
