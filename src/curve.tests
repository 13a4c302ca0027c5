fn curve_of(chances: [Chance]) -> Curve {
  require chances.is_sorted()

  var curve = Curve.empty()
  for chance in chances { curve.push(chance) }
  curve
}

test "a curve gives back the chances that it was given" (unsorted: List<Chance>) {
  chances = unsorted.sorted()
  curve = curve_of(chances)
  for budget, chance in chances { expect curve.chance(budget) == chance }
  expect curve.chance(-1) == 0 and curve.chance(Int.min_value()) == 0
  expect curve.chance(chances.size) fails :beyond_max_budget(_)
}

test "the budget for a confidence is the first that reaches it" {
  curve = curve_of([0, 0, 0.5, 0.5, 0.9, 1, 1])
  expect curve.budget_for(0) == 0
  expect curve.budget_for(0.000000000000000001) == 2
  expect curve.budget_for(0.5) == 2
  expect curve.budget_for(0.500000000000000001) == 4
  expect curve.budget_for(1) == 5
}

test "no budget is given for a confidence that the curve doesn't reach" {
  expect curve_of([0, 0.5]).budget_for(0.6) is none
  expect curve_of([0, 0.5]).budget_for(1) is none
  expect curve_of([0, 0]).budget_for(0.1) is none
}
