import odds { Network, Policy }
import ./samples { chain, edge, junction, shuttle }

test "the chance comes from choosing again at the junction" {
  policy = Policy(junction(), 2, 12)
  expect policy.chance(0, 2) == 0
  expect policy.chance(0, 3) == 0.3
  expect policy.chance(0, 6) == 0.3

  // A quick start leaves time for the sure edge, and a slow one only for the gamble.
  expect policy.chance(0, 7) == 0.8
  expect policy.chance(0, 10) == 0.8
  expect policy.chance(0, 11) == 1
}

test "the destination is certain unless the deadline has passed" {
  policy = Policy(junction(), 2, 0)
  expect policy.chance(2, 0) == 1 and policy.chance(2, -1) == 0
}

test "the budget for a confidence" {
  policy = Policy(junction(), 2, 10)
  expect policy.budget_for(0, 0.3) == 3
  expect policy.budget_for(0, 0.8) == 7
  expect policy.budget_for(0, 0.81) is none
  expect policy.budget_for(3, 0.01) is none
}

test "rows with the same duration add up" {
  policy = Policy(shuttle(), 1, 30)
  expect policy.chance(0, 5) == 0.75
}

test "a node that can never arrive has a budget only for a confidence of 0" {
  policy = Policy(shuttle(), 1, 30)
  expect policy.budget_for(2, 0) == 0 and policy.budget_for(2, 0.000000000000000001) is none
}

test "percentages add up to a confidence exactly" {
  policy = Policy(chain(1, [(1, 70), (2, 20), (3, 10)]), 1, 5)
  expect policy.budget_for(0, 0.9) == 2
}

test "a confidence that's met exactly, by way of thirds, needs no more time" {
  // Both edges are quick on 3/4 * 2/3 of all trips, which is half.
  network = Network(3, [edge(0, 1, [(10, 3), (60, 1)]), edge(1, 2, [(10, 2), (60, 1)])])
  policy = Policy(network, 2, each(200, 60))
  expect policy.budget_for(0, 0.5) == 20
  expect policy.compare(0, [0, 1]).route.budget_for(0.5) == 20
}

test "three dice come to 10 or less half of the time" {
  dice = chain(3, List.filled_by(6, face => (face + 1, 1)))
  expect Policy(dice, 3, 18).budget_for(0, 0.5) == 10
}

test "a long shot isn't rounded to 0, nor a tiny risk to certainty" {
  policy = Policy(chain(100, [(1, 1), (2, 999_998), (3, 1)]), 100, 300)
  expect policy.chance(0, 99) == 0 and policy.chance(0, 100) > 0
  expect policy.chance(0, 299) < 1 and policy.chance(0, 300) == 1
}

test "rounding stays small over a long trip" {
  // By symmetry, at most 150 of the 301 edges are slow on exactly half of all trips.
  chance = Policy(chain(301, [(1, 1), (2, 1)]), 301, 451).chance(0, 451)
  expect (chance - 0.5).units.abs() <= 301
}

test "an outcome with no weight is neither a hope nor a risk" {
  policy = Policy(chain(1, [(9, 0), (4, 1), (1, 0)]), 1, 10)
  expect policy.chance(0, 3) == 0 and policy.chance(0, 4) == 1
}

test "the largest durations and weights don't overflow" {
  largest = Int.max_value()
  policy = Policy(chain(2, [(1, largest - 1), (largest, 1)]), 2, 3)
  expect policy.chance(0, 2) == 0.999999999999999999
}

test "a question outside the policy is refused" {
  expect Policy(junction(), each(-1, 4), 10) fails :no_such_node(_)
  expect Policy(Network(0, []), 0, 10) fails :no_such_node(0)
  expect Policy(junction(), 2, -1) fails :negative_max_budget
  policy = Policy(junction(), 2, 10)
  expect policy.chance(4, 5) fails :no_such_node(4)
  expect policy.budget_for(-1, 0.5) fails :no_such_node(-1)
  expect policy.chance(0, 11) fails :beyond_max_budget(10)
}
