// Questions about a budget above the largest.

import odds { Edge, Policy }
import ./samples {
  closed, edge, junction, open, ranges, risky_train, rush_road, solve, train, walk,
}

test "with no periods, an early traveler who is certain gets the last edge that was advised" {
  policy = solve(junction().edges, 30)
  budget = each(31, Int.max_value())
  expect policy.advice(0, budget) == :follow(0) and policy.advice(1, budget) == :follow(2)
  expect policy.advice(2, budget) == :arrived
  for node in 0..3 { expect policy.chance(node, budget) == 1 }
}

test "both sides of a comparison answer an early traveler" {
  both = solve(junction().edges, 30).compare(0, [0, 1])
  expect both.policy.chance(1000) == 1 and both.route.chance(1000) == 1
  expect both.policy.max_budget == 30 and both.route.max_budget == 30
}

test "ranges and confidences end at the largest budget, and bad questions are as before" {
  policy = solve(junction().edges, 30)
  expect ranges(policy, 1) == "0-1 hopeless, 2-5 follow(1), 6-30 follow(2)"
  expect policy.advice(3, 31) fails :no_such_node(3)
  expect policy.chance(3, 31) fails :no_such_node(3)
  expect policy.advice(0, -1) == :hopeless
  expect solve(junction().edges, 7).budget_for(0, 0.95) is none
}

test "an early traveler walks to the station, and waits there" {
  policy = solve([walk, train(1, 2, [(20, 1)], [100, 110])], 60, deadline: 130)
  expect policy.advice(0, 75) == :follow(0) and policy.advice(1, 75) == :wait
  expect policy.chance(0, 75) == 1 and policy.chance(1, 75) == 1
  expect policy.compare(0, [0, 1]).route.chance(75) == 1
}

test "an early traveler boards the train that's at the platform" {
  policy = solve([train(0, 1, [(20, 1)], [55, 100])], each(30, 60, 75), deadline: 130)
  expect policy.advice(0, 75) == :follow(0) and policy.chance(0, 75) == 1
  for budget in [74, 76, Int.max_value()] {
    expect policy.advice(0, budget) == :wait and policy.chance(0, budget) == 1
  }
}

test "an early traveler boards a risky train that's as good as the last" {
  policy = solve([train(0, 1, [(20, 1), (200, 1)], [55, 100])], 60, deadline: 130)
  expect policy.advice(0, 75) == :follow(0) and policy.chance(0, 75) == 0.5
  for budget in [74, 76, Int.max_value()] {
    expect policy.advice(0, budget) == :wait and policy.chance(0, budget) == 0.5
  }
}

test "an early traveler lets a train go by if it could make them late" {
  line = train(0, 1, [(20, 1)], [55, 100])
  risky = open(40, 40, [(20, 1), (200, 1)])
  policy = solve([Edge { ..line, periods: line.periods + [risky] }], 60, deadline: 130)
  expect policy.advice(0, 90) == :wait and policy.chance(0, 90) == 1
}

test "an early traveler isn't kept off a clear road until the rush hour is over" {
  policy = solve([rush_road], 20, deadline: 555)
  expect ranges(policy, 0) == "0-9 hopeless, 10-15 follow(0), 16-20 wait"
  expect policy.advice(0, 29) == :wait
  expect policy.advice(0, each(30, 100, Int.max_value())) == :follow(0)
}

test "an early traveler drives into a rush hour that can't make them late" {
  policy = solve([rush_road], 60, deadline: 555)
  budget = each(75, 100)
  expect policy.advice(0, budget) == :follow(0) and policy.chance(0, budget) == 1
}

test "an early traveler waits while the edge is closed, or could make them late" {
  period = each(closed(0, 10), open(0, 10, [(200, 1)]), open(0, 10, [(10, 99), (101, 1)]))
  policy = solve([edge(0, 1, [(10, 1)], [period])], 60, deadline: 100)
  for budget in 61..=110 {
    expect policy.advice(0, budget) == if 90 <= budget <= 100 { :wait } else { :follow(0) }
    expect policy.chance(0, budget) == 1
  }
}

test "an early traveler's clock doesn't wrap around" {
  (smallest, largest) = (Int.min_value(), Int.max_value())
  road = edge(0, 1, [(1, 1)], [closed(smallest, smallest), closed(0, largest)])
  policy = solve([road], 5, deadline: smallest + 10)
  expect policy.advice(0, 10) == :wait and policy.advice(0, each(9, 11, largest)) == :follow(0)
}

test "a route is answered until more time would raise its chance" {
  gamble = solve(junction().edges, 15).compare(0, [0, 1])
  expect gamble.route.chance(each(16..=20)) == 0.6 and gamble.policy.chance(1000) == 1
  expect gamble.route.chance(each(21, Int.max_value())) fails :beyond_max_budget(15)
}

test "a route's chance is 0 only while it's late with the best luck" {
  sure = solve(junction().edges, 2).compare(0, [0, 2]).route
  expect sure.chance(6) == 0
  expect sure.chance(7) fails :beyond_max_budget(2)
}

test "a route that more time can't help is always answered" {
  policy = solve([walk, risky_train([100]), train(1, 2, [], [])], 60, deadline: 130)
  expect policy.compare(0, [0, 1]).route.chance(Int.max_value()) == 0.5
  expect policy.compare(0, [0, 2]).route.chance(Int.max_value()) == 0
}

test "a node with no way to the destination is hopeless, however early" {
  policy = solve([edge(1, 2, [(4, 1)])], 10)
  expect policy.advice(0, 1_000_000) == :hopeless and policy.chance(0, 1_000_000) == 0
  expect policy.advice(1, 1_000_000) == :follow(0) and policy.chance(1, 1_000_000) == 1

  // That's so even while the other nodes' chances are still rising.
  expect Policy(junction(), 2, 3).advice(3, Int.max_value()) == :hopeless
}

test "an early traveler who could arrive is never told that it's hopeless" {
  far = 1_000_000_000_000
  slow = each(edge(1, 2, [(far, 1), (1, 0)]), train(1, 2, [(1, 1)], [-far]))
  policy = solve([walk, slow], 10, deadline: 0)
  expect policy.advice(0, each(11, far + 4)) == :hopeless and policy.chance(0, far + 4) == 0
  expect policy.advice(0, each(far + 5, Int.max_value())) fails :beyond_max_budget(10)
}

test "a traveler who isn't certain is answered until more time would raise their chance" {
  policy = solve(junction().edges, 7)
  side = policy.compare(0, [0, 1]).policy
  expect policy.advice(0, 10) == :follow(0) and policy.chance(0, 10) == 0.8 == side.chance(10)

  budget = each(11, Int.max_value())
  expect policy.advice(0, budget) fails :beyond_max_budget(7)
  expect policy.chance(0, budget) fails :beyond_max_budget(7)
  expect side.chance(budget) fails :beyond_max_budget(7)
}

test "a traveler whom more time can't help is always answered" {
  policy = solve([walk, risky_train([100]), edge(1, 0, [(1, 1)])], 60, deadline: 130)
  budget = each(61, Int.max_value())
  expect policy.advice(0, budget) == :follow(0) and policy.advice(1, budget) == :wait
  expect policy.chance(0, budget) == 0.5 and policy.chance(1, budget) == 0.5
}

test "a traveler is refused once more time would raise the chance at a node within reach" {
  edges = [
    train(0, 2, [(10, 9), (50, 1)], [80]),
    edge(0, 1, [(1, 1)]),
    train(1, 2, [(10, 1), (99, 9)], [30]),
  ]
  policy = solve(edges, 60, deadline: 100)
  expect policy.advice(0, 70) == :wait and policy.chance(0, 70) == 0.9
  expect policy.advice(0, 71) fails :beyond_max_budget(60)
  expect policy.chance(0, 71) fails :beyond_max_budget(60)

  // Node 0's own chance doesn't rise, as a larger solve shows.
  larger = solve(edges, 200, deadline: 100)
  for budget in [70, 71] {
    expect larger.advice(0, budget) == :wait and larger.chance(0, budget) == 0.9
  }
}
