import odds { Edge, Network, Policy }
import ./exact { Node, Sketch, max_budget, node_count }
import ./samples { chain, edge, junction, shuttle }

test "adapting beats both fixed routes through the junction" {
  policy = Policy(junction(), 2, 30)
  gamble = policy.compare(0, [0, 1])
  sure = policy.compare(0, [0, 2])
  expect gamble.policy.chance(7) == 0.8 and sure.policy.chance(7) == 0.8
  expect gamble.route.chance(7) == 0.6 and sure.route.chance(7) == 0.5
  expect gamble.policy.budget_for(0.8) == 7
  expect gamble.route.budget_for(0.8) == 21 and sure.route.budget_for(0.8) == 11
  expect sure.route.chance(30) == 1
  expect sure.route.chance(31) == 1
}

test "the only route ties with the policy to the last digit" {
  both = Policy(chain(30, [(1, 1), (2, 5), (4, 1)]), 30, 130).compare(0, List.filled_by(30, i => i))
  for budget in 0..=130 {
    expect both.route.chance(budget) == both.policy.chance(budget)
  }
}

test "a route's long shot isn't rounded to 0, nor its tiny risk to certainty" {
  network = chain(100, [(1, 0), (2, 1), (3, 999_998), (4, 1), (5, 0)])
  route = Policy(network, 100, 500).compare(0, List.filled_by(100, i => i)).route
  expect route.chance(199) == 0 and route.chance(200) > 0
  expect route.chance(399) < 1 and route.chance(400) == 1
  expect route.budget_for(1) == 400
}

test "a route that starts at the destination may stay, or go out and back" {
  policy = Policy(Network(2, [edge(0, 1, [(2, 1)]), edge(1, 0, [(3, 1)])]), 0, 9)
  expect policy.compare(0, []).route.budget_for(1) == 0
  expect policy.compare(0, [0, 1]).route.budget_for(1) == 5
}

test "a route may pass through the destination, and is on time only if its last edge is" {
  policy = Policy(shuttle(), 1, 30)
  both = policy.compare(0, [0, 1, 0])
  expect both.route.chance(12) == 0 and both.route.chance(13) == 0.5625
  expect both.route.budget_for(1) == 21 and both.policy.budget_for(1) == 9
}

test "a route has to lead from the start to the destination" {
  policy = Policy(junction(), 2, 30)
  expect policy.compare(4, []) fails :no_such_node(4)
  expect policy.compare(0, [0, 3]) fails :no_such_edge(3)
  expect policy.compare(0, [-1]) fails :no_such_edge(-1)
  expect policy.compare(0, [1]) fails :route_has_gap(0)
  expect policy.compare(0, [0, 0, 1]) fails :route_has_gap(1)
  expect policy.compare(0, [0]) fails :route_ends_elsewhere(1)
  expect policy.compare(0, []) fails :route_ends_elsewhere(0)
}

fn exact_chance(edges: [Edge], route: [Int], budget: Int) -> i128 {
  number = route.first() else return exact.whole
  exact.average(edges[number], budget, left => exact_chance(edges, route[1..], left))
}

test "no route beats the policy" (sketches: List<Sketch>, start: Node, turns: [u8; 5]) {
  edges = exact.edges_of(sketches)

  // Wander, and treat each node along the way as the destination.
  var route = List<Int>(), node = start
  for turn in turns {
    exits = List.filled_by(edges.size, i => i).filter(i => edges[i].from == node)
    if exits.is_empty() { break }
    number = exits[turn % exits.size]
    route.push(number)
    node = edges[number].to

    policy = Policy(Network(node_count, edges), node, max_budget)
    both = policy.compare(start, route)
    luckiest = route.sum(taken => exact.fewest_ticks(edges[taken]))
    unluckiest = route.sum(taken => exact.most_ticks(edges[taken]))
    chances = List.filled_by(max_budget + 1, budget => exact_chance(edges, route, budget))
    for confidence in chances.map(exact.confidence_met_by) {
      needed = chances.find_where(chance => exact.meets(chance, confidence))
      expect both.route.budget_for(confidence) == needed
    }

    for budget in 0..=max_budget {
      expect (both.route.chance(budget) > 0) == (luckiest <= budget)
      expect (both.route.chance(budget) == 1) == (unluckiest <= budget)
      expect exact.is_close(both.route.chance(budget), chances[budget], budget)
      expect both.policy.chance(budget) == policy.chance(start, budget)
      expect both.route.chance(budget) <= both.policy.chance(budget)
    }
  }
}
