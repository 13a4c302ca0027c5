fn curve_of(chances: [Chance]) -> Curve {
  require chances.is_sorted()

  var curve = Curve.empty()
  for chance in chances { curve.push(chance) }
  curve
}

test "a curve gives back the chances that it was given" (unsorted: List<Chance>) {
  chances = unsorted.sorted()
  curve = curve_of(chances)
  for budget, chance in chances { expect curve.chance(budget) == chance }
  expect curve.chance(-1) == 0 and curve.chance(Int.min_value()) == 0
  expect curve.chance(chances.size) fails :beyond_max_budget(_)
}

test "the budget for a confidence is the first that reaches it" {
  curve = curve_of([0, 0, 0.5, 0.5, 0.9, 1, 1])
  expect curve.budget_for(0) == 0
  expect curve.budget_for(0.000000000000000001) == 2
  expect curve.budget_for(0.5) == 2
  expect curve.budget_for(0.500000000000000001) == 4
  expect curve.budget_for(1) == 5
}

test "no budget is given for a confidence that the curve doesn't reach" {
  expect curve_of([0, 0.5]).budget_for(0.6) is none
  expect curve_of([0, 0.5]).budget_for(1) is none
  expect curve_of([0, 0]).budget_for(0.1) is none
}

type Quarters = Int where 0 <= it <= 4
type Pause = Int where 0 <= it <= 2 * short_pause

test "any chance can be held, and then rise again" (steps: List<(Quarters, Pause)>) {
  var curve = Curve.empty(), chances = List<Chance>()
  for (quarters, pause) in steps.sorted_by(step => step.0) {
    chance = Chance.units(quarters * 250_000_000_000_000_000)
    curve.push(chance)
    curve.hold_until(curve.max_budget + pause)
    chances.grow_by(pause + 1, chance)
  }

  for budget, chance in chances {
    expect curve.chance(budget) == chance
    expect curve.budget_for(chance) == chances.find(chance)
  }
}

test "a chance that's held takes no memory" {
  var curve = curve_of([0, 0.25])
  curve.hold_until(1_000_000_000_000)
  curve.push(0.5)
  curve.hold_until(Int.max_value())
  expect curve.chance(1_000_000_000_000) == 0.25 and curve.chance(Int.max_value()) == 0.5
  expect curve.budget_for(0.5) == 1_000_000_000_001 and curve.budget_for(0.6) is none
}
