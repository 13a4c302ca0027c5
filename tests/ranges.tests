import odds { Network, Policy }
import ./samples { edge, junction, ranges }

test "the junction gambles only when the sure edge would be late" {
  policy = Policy(junction(), 2, 30)
  expect ranges(policy, 1) == "0-1 hopeless, 2-5 follow(1), 6-30 follow(2)"
  expect policy.advice(1, each(-1, 0, 1)) == :hopeless
  expect policy.advice(1, each(2, 5)) == :follow(1)
  expect policy.advice(1, each(6, 30)) == :follow(2)
}

test "the destination has one range, and so does a node that's cut off" {
  policy = Policy(junction(), 2, 30)
  expect ranges(policy, 2) == "0-30 arrived"
  expect ranges(policy, 3) == "0-30 hopeless"
  expect policy.advice(2, -1) == :hopeless
}

test "a tie keeps the edge that was already advised" {
  network = Network(2, [edge(0, 1, [(4, 1), (50, 1)]), edge(0, 1, [(2, 1), (50, 1)])])
  expect Policy(network, 1, 60).advice(0, each(2, 4, 60)) == :follow(1)
}

test "a tie between new edges goes to the lower number" {
  network = Network(2, [edge(0, 1, [(3, 1)]), edge(0, 1, [(3, 7)])])
  expect Policy(network, 1, 9).advice(0, 9) == :follow(0)
}

test "edges tie by their chances as rounded" {
  // Both ways are on time once in four trips, but the second gets there by way of a third.
  network = Network(3, [
    edge(0, 2, [(2, 1), (9, 3)]),
    edge(0, 1, [(1, 3), (9, 1)]),
    edge(1, 2, [(1, 1), (9, 2)]),
  ])

  policy = Policy(network, 2, 2)
  expect policy.compare(0, [0]).route.chance(2) == 0.25
  expect policy.advice(0, 2) == :follow(1) and policy.chance(0, 2) == 0.250000000000000001
}

test "long shots below the last place tie, however different they are" {
  // The first way is on time about once in 10^36 trips, and the second once in 10^20.
  worse = [(1, 1), (9, 1_000_000_000_000_000_000)]
  better = [(1, 1), (9, 10_000_000_000)]
  network =
    Network(4, [edge(0, 1, worse), edge(1, 3, worse), edge(0, 2, better), edge(2, 3, better)])
  policy = Policy(network, 3, 2)
  expect policy.advice(0, 2) == :follow(0) and policy.chance(0, 2) == 0.000000000000000001
}

test "time to spare isn't spent going in circles" {
  network = Network(3, [
    edge(0, 0, [(1, 1)]),
    edge(0, 1, [(1, 1)]),
    edge(1, 0, [(1, 1)]),
    edge(0, 2, [(1, 1), (9, 1)]),
  ])

  expect Policy(network, 2, 40).advice(0, each(1..=40)) == :follow(3)
}

test "turning back can be best after bad luck" {
  network = Network(3, [
    edge(0, 1, [(1, 9), (2, 1)]),
    edge(1, 2, [(3, 1)]),
    edge(1, 0, [(1, 1)]),
    edge(0, 2, [(1, 1), (9, 9)]),
  ])

  policy = Policy(network, 2, 4)
  expect policy.advice(0, 4) == :follow(0) and policy.advice(1, 2) == :follow(2)
  expect policy.chance(0, 4) == 0.91
}

test "advice outside the policy is refused" {
  policy = Policy(junction(), 2, 10)
  expect policy.ranges(4) fails :no_such_node(4)
  expect policy.advice(-1, 5) fails :no_such_node(-1)
  expect policy.advice(0, 11) fails :beyond_max_budget(10)
}
