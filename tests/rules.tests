// The rules in NOTES.md, tried on random networks.

import odds { Advice, Chance, Edge, Network, Policy }
import ./exact { Node, Sketch, max_budget, node_count }

fn solve(edges: List<Edge>, destination: Int) -> Policy {
  Policy(Network(node_count, edges), destination, max_budget)
}

test "each chance is the best possible, and never falls" (sketches: List<Sketch>, goal: Node) {
  edges = exact.edges_of(sketches)
  policy = solve(edges, goal)
  for budget, row in exact.best_chances(edges, goal) {
    for node, best in row {
      expect exact.is_close(policy.chance(node, budget), best, budget)
      expect policy.chance(node, budget) >= policy.chance(node, budget - 1)
    }
  }
}

// Returns the exact chance for a traveler who does as the policy says.
fn chance_by_obeying(policy: Policy, edges: [Edge], node: Int, budget: Int) -> i128 {
  match policy.advice(node, budget) {
    :hopeless => 0
    :wait => chance_by_obeying(policy, edges, node, budget - 1)
    :arrived => {
      expect node == policy.destination
      exact.whole
    }
    :follow(number) => {
      edge = edges[number]
      expect edge.from == node
      exact.average(edge, budget, left => chance_by_obeying(policy, edges, edge.to, left))
    }
  }
}

test "following the advice gives the chance that was quoted" (sketches: List<Sketch>, goal: Node) {
  edges = exact.edges_of(sketches)
  policy = solve(edges, goal)
  for node in 0..node_count {
    for budget in 0..=max_budget {
      obeyed = chance_by_obeying(policy, edges, node, budget)
      expect exact.is_close(policy.chance(node, budget), obeyed, budget)
    }
  }
}

test "hopeless and certain match the best and worst luck" (sketches: List<Sketch>, goal: Node) {
  edges = exact.edges_of(sketches)
  policy = solve(edges, goal)
  luckiest = exact.least_times(edges, goal, exact.fewest_ticks)
  safest = exact.least_times(edges, goal, exact.most_ticks)
  for node in 0..node_count {
    for budget in -1..=max_budget {
      is_possible = luckiest[node] is some(time) and time <= budget
      expect (policy.advice(node, budget) == :hopeless) == not is_possible
      expect (policy.chance(node, budget) > 0) == is_possible
      expect (policy.chance(node, budget) == 1) == (safest[node] is some(time) and time <= budget)

      // Each edge that's advised with certainty gets closer, so such advice has no circles.
      if policy.chance(node, budget) == 1 and policy.advice(node, budget) is :follow(number) {
        expect safest[edges[number].to] is some(after) and safest[node] is some(now) and after < now
      }
    }
  }
}

test "a tie keeps the advice, or else goes to the lowest edge" (
  sketches: List<Sketch>,
  goal: Node,
) {
  // With totals of 1, 2 and 5 nothing is rounded, so the ties are those of the exact chances. Each
  // edge has a twin, so that there's always one to tie with.
  unrounded =
    sketches.map(sketch => Sketch { ..sketch, draw_count: [5, 1, 2][sketch.draw_count % 3] })
  edges = exact.edges_of(unrounded + unrounded.reversed())
  policy = solve(edges, goal)
  best = exact.best_chances(edges, goal)
  for node in 0..node_count {
    if node == goal { continue }
    var expected = Advice.hopeless
    for budget in 0..=max_budget {
      var tied = List<Advice>()
      for number, edge in edges {
        chance = exact.average(edge, budget, left => best[left][edge.to])
        if edge.from == node and 0 < chance == best[budget][node] { tied.push(:follow(number)) }
      }

      if not tied.has(expected) { expected = tied.first() else :hopeless }
      expect policy.advice(node, budget) == expected
    }
  }
}

test "the ranges cover every budget once" (sketches: List<Sketch>, goal: Node, node: Node) {
  policy = solve(exact.edges_of(sketches), goal)
  ranges = policy.ranges(node)
  for i in 1..ranges.size {
    expect ranges[i].first == ranges[i - 1].last + 1 and ranges[i].advice != ranges[i - 1].advice
  }

  for budget in -1..=max_budget + 1 {
    covering = ranges.filter(range => range.first <= budget <= range.last)
    expect covering.size == Int(0 <= budget <= max_budget)
    for range in covering { expect range.advice == policy.advice(node, budget) }
  }
}

test "a confidence gets the least budget that's enough" (
  sketches: List<Sketch>,
  goal: Node,
  node: Node,
  any_confidence: Chance,
) {
  policy = solve(exact.edges_of(sketches), goal)
  chances = List.filled_by(max_budget + 1, budget => policy.chance(node, budget))
  for confidence in chances + [any_confidence] {
    expect policy.budget_for(node, confidence) == chances.find_where(chance => chance >= confidence)
  }
}

test "a confidence that's only just met gets the budget that it truly needs" (
  sketches: List<Sketch>,
  goal: Node,
) {
  edges = exact.edges_of(sketches)
  policy = solve(edges, goal)
  best = exact.best_chances(edges, goal)
  for node in 0..node_count {
    chances = best.map(row => row[node])
    for confidence in chances.map(exact.confidence_met_by) {
      needed = chances.find_where(chance => exact.meets(chance, confidence))
      expect policy.budget_for(node, confidence) == needed
    }
  }
}
