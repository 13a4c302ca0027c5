// How the chance of arriving grows with the budget.

import ./model { certain }
import ./problem { Problem }

// Chances are decimals and not floats, so that 70% and 20% add up to a confidence of exactly 0.9.
pub type Chance = Decimal(18) where 0 <= it <= 1

// The chance of arriving on time, for each budget up to `max_budget`. Only the chances between 0
// and 1 are stored, since most budgets are either hopeless or more than enough.
pub type Curve {
  pub readonly max_budget: Int,
  last_hopeless: Int,
  // The chances for the budgets after `last_hopeless`. Those past the end of this list are certain.
  uncertain: List<Chance>,
}
  claim -1 <= @last_hopeless and @last_hopeless + @uncertain.size <= @max_budget
  claim every chance in @uncertain { 0 < chance < 1 }
  claim every j in 0..@uncertain.size {
    every i in 0..j { @uncertain[i] <= @uncertain[j] }
  }

// A negative budget is already late, so its chance is 0.
pub fn Curve.chance(self, budget: Int) -> Chance fails Problem {
  claim fails == (budget > @max_budget)
  claim if succeeds { result == @at(budget) }

  if budget > @max_budget { fail :beyond_max_budget(@max_budget) }
  @at(budget)
}

// Returns the smallest budget whose chance is at least `confidence`, or none if even `max_budget`
// isn't enough.
pub fn Curve.budget_for(self, confidence: Chance) -> Int? {
  claim if result is some(needed) { 0 <= needed <= @max_budget }
  claim every budget in 0..=@max_budget {
    (@at(budget) >= confidence) == (result is some(needed) and needed <= budget)
  }

  last_too_small = if confidence == 0 {
    -1
  } else {
    @last_hopeless + @uncertain.partition_point(chance => chance < confidence)
  }

  if last_too_small < @max_budget { last_too_small + 1 } else { none }
}

// Returns a curve that covers no budgets yet.
internal fn Curve.empty() -> Curve {
  claim result.max_budget == -1

  Curve { max_budget: -1, last_hopeless: -1, uncertain: [] }
}

// The answer means nothing for a budget above `max_budget`.
internal fn Curve.at(self, budget: Int) -> Chance {
  claim result.units == @units_at(budget)

  if budget <= @last_hopeless { return 0 }
  position = budget - (@last_hopeless + 1)
  if position < @uncertain.size { @uncertain[position] } else { 1 }
}

// The same, for proofs, whose numbers have no limits.
internal spec fn Curve.units_at(self, budget: Int) -> Int {
  position = budget - @last_hopeless - 1
  if position < 0 {
    0
  } else if position < @uncertain.size {
    @uncertain[position].units
  } else {
    certain
  }
}

// Returns the chance for the largest budget that's covered so far.
internal fn Curve.latest(self) -> Chance { @at(@max_budget) }

// Adds the chance for one more tick of budget.
internal fn Curve.push(edit self, chance: Chance) {
  proved require @max_budget < Int.max_value() and chance >= @latest()
  claim @max_budget == old @max_budget + 1 and @at(@max_budget) == chance
  claim every budget: Int {
    if budget < @max_budget { @at(budget) == (old self).at(budget) }
  }

  @max_budget += 1
  if chance == 0 { @last_hopeless += 1 } else if chance < 1 { @uncertain.push(chance) }
}

// Covers the budgets up to `max_budget` with the latest chance, which has to be 0 or 1.
internal fn Curve.hold_until(edit self, max_budget: Int) {
  proved require max_budget >= @max_budget
  proved require max_budget == @max_budget or @latest() == 0 or @latest() == 1
  claim @max_budget == max_budget
  claim every budget: Int {
    if budget <= max_budget { @at(budget) == (old self).at(min(budget, old @max_budget)) }
  }

  if @latest() == 0 { @last_hopeless = max_budget }
  @max_budget = max_budget
}
