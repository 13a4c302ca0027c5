// How the chance of arriving grows with the budget.

import ./chance { Chance }
import ./problem { Problem }

// The chances for the budgets above `after`. Those past the end of the list have the chance `held`.
data Run { after: Int, chances: List<Chance>, held: Chance }

// A chance that lasts for up to this many budgets is repeated in its run's list. That takes about
// as much memory as another run would, and is quicker to read.
const short_pause = 8

// How many of its latest runs a curve searches by themselves, if the budget is among them.
const last_few = 32

// The chance of arriving on time, for each budget up to `max_budget`. Its memory goes by how often
// the chance rises, and not by how long it stays the same.
pub type Curve {
  pub readonly max_budget: Int,
  // The largest budget that's answered. Those from `max_budget` up to it are known to have the same
  // chance. It keeps pace with `max_budget` until the curve is finished, and is then set further.
  internal readonly horizon: Int,
  // A run lasts until the next begins, and the budgets before the first are hopeless. The last run
  // is kept apart for speed, since it's the one that's read most.
  recent: Run,
  earlier: List<Run>,
}
  claim @horizon >= @max_budget
  claim @recent.after >= -1 and @recent.end() <= @max_budget
  claim every run in @earlier { run.after >= -1 and run.end() < @recent.after }
  claim are_in_order(@earlier)
  claim @recent.held.units == @units_at(@max_budget)
  claim if @recent.held == 0 {
    @recent.after == @max_budget and @earlier.size == 0
  } else {
    @recent.after < @max_budget
  }
  claim every less: Int {
    every more: Int {
      if less <= more { @units_at(less) <= @units_at(more) }
    }
  }

spec fn Run.end(self) -> Int { @after + @chances.size }

spec fn are_in_order(runs: [Run]) -> Bool {
  every j in 0..runs.size {
    every i in 0..j { runs[i].end() < runs[j].after }
  }
}

// A negative budget is already late, so its chance is 0. A budget above `max_budget` has the chance
// of `max_budget`, and is refused if the extra time may raise it.
pub fn Curve.chance(self, budget: Int) -> Chance fails Problem {
  claim fails == (budget > @horizon)
  claim if succeeds { result == @at(min(budget, @max_budget)) }

  if budget > @horizon { fail :beyond_max_budget(@max_budget) }
  @at(budget)
}

// Returns the smallest budget whose chance is at least `confidence`, or none if even `max_budget`
// isn't enough.
pub fn Curve.budget_for(self, confidence: Chance) -> Int? {
  claim if result is some(needed) { 0 <= needed <= @max_budget }
  claim every budget in 0..=@max_budget {
    (@at(budget) >= confidence) == (result is some(needed) and needed <= budget)
  }

  if @max_budget < 0 or @latest() < confidence { return none }
  if confidence == 0 { return 0 }
  too_low = @earlier.partition_point(each => each.held < confidence)
  run = @earlier.get(too_low) else @recent
  first = run.after + 1 + run.chances.partition_point(chance => chance < confidence)
  proof last_begun_decides(@earlier, too_low, run.after)
  prove if too_low < @earlier.size {
    @units_at(first - 1) < confidence.units <= @units_at(first)
  } by {
    last_begun_decides(@earlier, too_low + 1, first)
  }

  first
}

// Returns a curve that covers no budgets yet.
internal fn Curve.empty() -> Curve {
  claim result.max_budget == -1

  Curve {
    max_budget: -1,
    horizon: -1,
    recent: Run { after: -1, chances: [], held: 0 },
    earlier: [],
  }
}

// Above `max_budget` this gives the latest chance, though the true one may be higher.
internal fn Curve.at(self, budget: Int) -> Chance {
  claim result.units == @units_at(budget)

  if budget > @recent.after { return @recent.at(budget) }
  if @earlier.is_empty() { 0 } else { chance_in(@earlier, budget) }
}

fn chance_in(runs: [Run], budget: Int) -> Chance {
  proved require are_in_order(runs) and every run in runs { run.after >= -1 }
  claim result.units == units_in(runs, budget)

  begun = count_begun(runs, budget)
  if begun == 0 { 0 } else { runs[begun - 1].at(budget) }
}

// Returns how many of the runs begin at or before `budget`. The solver mostly asks about one of the
// last few, and a search of them all would wait for memory at each step.
fn count_begun(runs: [Run], budget: Int) -> Int {
  proved require are_in_order(runs)
  claim 0 <= result <= runs.size
  claim result == 0 or runs[result - 1].after < budget
  claim result == runs.size or budget <= runs[result].after

  is_recent = runs.size > last_few and runs[runs.size - last_few].after < budget
  skipped = if is_recent { runs.size - last_few } else { 0 }
  skipped + runs[skipped..].partition_point(run => run.after < budget)
}

fn Run.at(self, budget: Int) -> Chance {
  proved require -1 <= @after < budget

  position = budget - (@after + 1)
  if position < @chances.size { @chances[position] } else { @held }
}

// What `at` gives, in units, for proofs, whose numbers have no limits.
internal spec fn Curve.units_at(self, budget: Int) -> Int {
  if budget > @recent.after { @recent.units_at(budget) } else { units_in(@earlier, budget) }
}

spec fn units_in(runs: [Run], budget: Int) -> Int {
  decreases runs.size

  last = runs.last() else return 0
  if budget > last.after { last.units_at(budget) } else { units_in(runs[..runs.size - 1], budget) }
}

spec fn Run.units_at(self, budget: Int) -> Int {
  position = budget - @after - 1
  if 0 <= position < @chances.size { @chances[position].units } else { @held.units }
}

// Returns the chance for the largest budget that's covered so far.
internal fn Curve.latest(self) -> Chance { @recent.held }

// Returns how many of the budgets that are covered have the latest chance, unless that's 0.
fn Curve.pause(self) -> Int {
  proved require @max_budget - @recent.end() <= Int.max_value()

  @max_budget - @recent.chances.size - @recent.after
}

// Whether the chance has been rising every few budgets. It's then quicker to try the next budget
// than to look for one to skip to. Only the speed depends on this.
internal fn Curve.is_rising(self) -> Bool {
  not @recent.chances.is_empty() and @pause() <= short_pause and @latest() < 1
}

// Returns a budget up to which `at` gives what it does at `budget`. It's larger if that chance is
// being held, and the largest Int if it's held for good.
internal fn Curve.held_until(self, budget: Int) -> Int {
  claim budget <= result and @at(result) == @at(budget)

  if @latest() == 0 { return Int.max_value() }
  if budget > @recent.after {
    return if @recent.is_held_at(budget) { Int.max_value() } else { budget }
  }

  begun = count_begun(@earlier, budget)
  if begun > 0 and not @earlier[begun - 1].is_held_at(budget) { return budget }
  @earlier.get(begun)?.after else @recent.after
}

fn Run.is_held_at(self, budget: Int) -> Bool {
  proved require budget >= 0

  budget - @chances.size > @after
}

// Adds the chance for one more tick of budget.
internal fn Curve.push(edit self, chance: Chance) {
  proved require @max_budget < Int.max_value() and chance >= @latest()
  claim @max_budget == old @max_budget + 1 and @at(@max_budget) == chance
  claim every budget: Int {
    if budget < @max_budget { @at(budget) == (old self).at(budget) }
  }

  if chance == 0 {
    @recent.after += 1
  } else if chance > @recent.held {
    pause = @pause()
    if pause == 1 {
      @recent.chances.push(@recent.held)  // This is the usual case, and quicker than `grow_by`.
    } else if pause <= short_pause {
      @recent.chances.grow_by(pause, @recent.held)
    } else {
      @earlier.push(replace(edit @recent, Run { after: @max_budget, chances: [], held: chance }))
    }
  }

  @recent.held = chance
  @max_budget += 1
  @horizon = @max_budget
}

// Covers the budgets up to `max_budget` with the latest chance.
internal fn Curve.hold_until(edit self, max_budget: Int) {
  proved require max_budget >= @max_budget
  claim @max_budget == max_budget
  claim every budget: Int {
    if budget <= max_budget { @at(budget) == (old self).at(min(budget, old @max_budget)) }
  }

  if @latest() == 0 { @recent.after = max_budget }
  @max_budget = max_budget
  @horizon = max_budget
}

internal fn Curve.set_horizon(edit self, horizon: Int) {
  proved require horizon >= @max_budget

  @horizon = horizon
}

proof fn last_begun_decides(runs: [Run], begun: Int, budget: Int) {
  require are_in_order(runs) and 0 <= begun <= runs.size
  require begun == 0 or runs[begun - 1].after < budget
  require begun == runs.size or budget <= runs[begun].after
  claim units_in(runs, budget) == if begun == 0 { 0 } else { runs[begun - 1].units_at(budget) }
  decreases runs.size

  if begun < runs.size { last_begun_decides(runs[..runs.size - 1], begun, budget) }
}
