// Rush hours, closures and timetables.

import odds { Edge, Policy }
import ./samples { closed, edge, junction, open, ranges, rush_road, solve, train, walk }

const railway = train(1, 2, [(20, 1)], [100, 110])

test "a rush hour changes the best edge" {
  edges = [rush_road, edge(0, 1, [(15, 3), (40, 1)])]
  policy = solve(edges, deadline: 500)
  expect ranges(policy, 0) == "0-14 hopeless, 15-20 follow(1), 21-60 follow(0)"
  for budget in 15..=60 {
    expect policy.chance(0, budget) == if budget <= 20 { 0.75 } else { 1 }
  }

  expect ranges(solve(edges, deadline: 400), 0) == "0-9 hopeless, 10-60 follow(0)"
}

test "it can pay to wait for the rush hour to end" {
  policy = solve([rush_road], deadline: 555)
  expect ranges(policy, 0) == "0-9 hopeless, 10-15 follow(0), 16-29 wait, 30-60 follow(0)"
  for budget in 10..=60 { expect policy.chance(0, budget) == 1 }
}

test "a traveler waits for a train, and takes the first that comes" {
  policy = solve([walk, railway], deadline: 130)
  expect ranges(policy, 1)
    == "0-19 hopeless, 20-20 follow(1), 21-29 wait, 30-30 follow(1), 31-60 wait"
  expect ranges(policy, 0) == "0-24 hopeless, 25-60 follow(0)"
  expect policy.budget_for(0, 0.75) == 25 and policy.budget_for(0, 0.95) == 35
}

test "a traveler who misses the last train gambles on a taxi" {
  policy = solve([walk, railway, edge(1, 2, [(8, 1), (40, 1)])], deadline: 130)
  expect ranges(policy, 1)
    == "0-7 hopeless, 8-19 follow(2), 20-20 follow(1), 21-29 wait, 30-30 follow(1), 31-60 wait"
  expect policy.chance(0, 28) == 0.875
  expect policy.compare(0, [0, 1]).route.chance(28) == 0.75
  expect policy.compare(0, [0, 2]).route.chance(28) == 0.5
}

test "nobody drives around the block to pass the time" {
  plain = solve([walk, railway], deadline: 130)
  policy = solve([walk, railway, edge(1, 0, [(1, 1)])], deadline: 130)
  for node in 0..3 { expect policy.ranges(node) == plain.ranges(node) }
}

test "waiting comes before another line that's just as good" {
  policy = solve([train(0, 1, [(20, 1)], [100]), train(0, 1, [(20, 1)], [110])], deadline: 130)
  expect ranges(policy, 0) == "0-19 hopeless, 20-20 follow(1), 21-60 wait"
}

test "a road can be entered until it closes" {
  road = edge(0, 1, [(10, 1)], [closed(-5, 1_000_000_000_000)])
  expect ranges(solve([road], deadline: 10), 0) == "0-15 hopeless, 16-60 follow(0)"
  expect ranges(solve([road], deadline: 1000), 0) == "0-60 hopeless"
  expect solve([road], deadline: 1000).compare(0, [0]).route.chance(60) == 0
}

test "an edge that's always closed needs no deadline, and its table isn't used" {
  shut = Edge { ..edge(0, 1, [(1, 1)]), is_closed: true }
  expect ranges(solve([shut, edge(0, 1, [(9, 1)])]), 0) == "0-8 hopeless, 9-60 follow(1)"
}

test "the clock doesn't wrap around or stick at the ends of an Int" {
  (smallest, largest) = (Int.min_value(), Int.max_value())
  line = train(0, 1, [(1, 1)], [largest, smallest, largest - 2])
  policy = solve([line], deadline: each(smallest + 2, largest))
  expect ranges(policy, 0) == "0-1 hopeless, 2-2 follow(0), 3-60 wait"

  road = edge(0, 1, [(1, 1)], [closed(smallest, largest)])
  expect ranges(solve([road], deadline: smallest + 2), 0) == "0-2 hopeless, 3-60 follow(0)"
  expect ranges(solve([road], deadline: largest), 0) == "0-60 hopeless"
}

test "a deadline changes nothing if there are no periods" {
  plain = Policy(junction(), 2, 60)
  timed = Policy(junction(), 2, 60, deadline: each(500, Int.min_value(), Int.max_value()))
  for node in 0..4 {
    expect timed.ranges(node) == plain.ranges(node)
    for budget in 0..=60 {
      expect timed.chance(node, budget) == plain.chance(node, budget)
    }
  }

  expect timed.budget_for(0, 0.95) == 11 and timed.compare(0, [0, 1]).route.chance(7) == 0.6
}
