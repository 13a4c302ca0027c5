// How far the solver has come with each node.

import ./averages { average }
import ./best { is_best_curve, is_best_schedule }
import ./chance { Chance }
import ./curve { Curve }
import ./laws
import ./model { Goal, advised, best_chance, chance_via, is_best_advice, table_of }
import ./network { Network, Outcome }
import ./schedule { Advice, Schedule }
import ./ties
import ./timetable { Stretch, stretch_from }

// A node's curve and schedule reach the same budget, and are right as far as they go. That's less
// far for a node that's resting.
internal type Progress {
  pub readonly network: read Network,
  pub readonly goal: Goal,
  pub readonly curves: List<Curve>,
  pub readonly schedules: List<Schedule>,
  // The stretch that was last found for each edge. An edge that nobody asks about costs nothing,
  // however often its table changes.
  pub readonly stretches: List<Stretch>,
}
  claim @stretches.size == @network.edges.size
  claim every number, stretch in @stretches {
    stretch.is_of(@network.edges[number], @goal.deadline)
  }
  claim @curves.size == @schedules.size == @network.exits.size
  claim every node in 0..@curves.size {
    @schedules[node].max_budget == @curves[node].max_budget
      and is_best_curve(@network, @goal, node, @curves[node])
      and is_best_schedule(@network, @goal, node, @schedules[node])
  }

internal fn Progress.new(network: Network, goal: Goal) -> Progress {
  claim result.is_for(network, goal)
  claim every curve in result.curves { curve.max_budget == -1 }

  unknown = Stretch { first: 0, last: -1, outcomes: [], earlier_periods: 0 }
  Progress {
    network,
    goal,
    curves: List.filled(network.node_count(), Curve.empty()),
    schedules: List.filled(network.node_count(), Schedule.empty()),
    stretches: List.filled(network.edges.size, unknown),
  }
}

internal spec fn Progress.is_for(self, network: Network, goal: Goal) -> Bool {
  identical(@network, network) and @goal == goal
}

// No node's chance has risen during a rest, up to the budget `last`. So each curve can be read that
// far, even if it ends sooner.
internal spec fn Progress.has_missed_no_rise(self, last: Int) -> Bool {
  every node, curve in @curves {
    best_chance(@network, @goal, node, last) <= curve.latest().units
  }
}

// Makes sure that the stretch of edge `number` has this budget in it.
internal inline fn Progress.look_up(edit self, number: Int, budget: Int) {
  proved require 0 <= number < @network.edges.size
  claim @stretches[number].first <= budget <= @stretches[number].last

  known = @stretches[number]
  if known.first <= budget <= known.last { return }
  guess = known.earlier_periods
  @stretches[number] = stretch_from(@network.edges[number], @goal.deadline, budget, guess)
}

// Adds a node's chance and advice for one more tick of budget.
internal inline fn Progress.push(edit self, node: Int, chance: Chance, advice: Advice) {
  proved require 0 <= node < @curves.size and @curves[node].max_budget < Int.max_value()

  spec budget = (old @curves)[node].max_budget + 1

  proved require chance.units == best_chance(@network, @goal, node, @curves[node].max_budget + 1)
  proved require advice == advised(@network, @goal, node, @curves[node].max_budget + 1)
  claim @curves[node].max_budget == budget
    and @curves[node].latest() == chance >= (old @curves)[node].latest()
  claim @curves.size == (old @curves).size
  claim every other, curve in @curves { other == node or identical(curve, (old @curves)[other]) }

  proof laws.more_time_never_hurts(@network, @goal, node, budget - 1, budget)
  proof ties.advised_is_best(@network, @goal, node, budget)
  @curves[node].push(chance)
  @schedules[node].extend_to(@curves[node].max_budget, advice)
  prove is_best_schedule(@network, @goal, node, @schedules[node])
}

// Brings a node up to the budget `last`, with its latest chance and this advice all the way.
internal fn Progress.hold_until(edit self, node: Int, last: Int, advice: Advice) {
  proved require 0 <= node < @curves.size and @curves[node].max_budget < last
  proved require best_chance(@network, @goal, node, last) <= @curves[node].latest().units
  proved require every budget in @curves[node].max_budget + 1..last + 1 {
    advice == advised(@network, @goal, node, budget)
  }

  claim @curves.size == (old @curves).size
  claim every other, curve in @curves {
    curve.latest() == (old @curves)[other].latest()
      and curve.max_budget == if other == node { last } else { (old @curves)[other].max_budget }
  }

  proof unbeaten_curve_is_right(@network, @goal, node, @curves[node], last)
  prove every budget in @curves[node].max_budget + 1..last + 1 {
    is_best_advice(@network, @goal, node, budget, advice)
  } by {
    ties.advised_is_best(@network, @goal, node, budget)
  }

  @curves[node].hold_until(last)
  @schedules[node].extend_to(last, advice)
  prove is_best_schedule(@network, @goal, node, @schedules[node])
}

internal fn Progress.finish(take self) -> (List<Curve>, List<Schedule>) {
  claim identical(result.0, old @curves) and identical(result.1, old @schedules)

  Progress { curves, schedules, .. } = take self
  (curves, schedules)
}

// A curve is right past its end too, for as long as the node's chance doesn't rise.
proof fn unbeaten_curve_is_right(network: Network, goal: Goal, node: Int, curve: Curve, last: Int) {
  require is_best_curve(network, goal, node, curve)
  require best_chance(network, goal, node, last) <= curve.latest().units
  claim every budget: Int {
    if budget <= last {
      curve.units_at(budget) == best_chance(network, goal, node, budget)
    }
  }

  prove every budget in curve.max_budget..last + 1 {
    best_chance(network, goal, node, budget) == curve.latest().units
  } by {
    laws.more_time_never_hurts(network, goal, node, curve.max_budget, budget)
    laws.more_time_never_hurts(network, goal, node, budget, last)
  }
}

// An edge's chance can be read from the curve at its far end, unless that has missed a rise.
internal proof fn average_is_chance_via(
  network: Network,
  goal: Goal,
  number: Int,
  outcomes: [Outcome],
  onward: Curve,
  budget: Int,
) {
  require 0 <= budget <= Int.max_value() and 0 <= number < network.edges.size
  require is_best_curve(network, goal, network.edges[number].to, onward)
  require best_chance(network, goal, network.edges[number].to, budget - 1) <= onward.latest().units
  require outcomes == table_of(network, goal.deadline, number, budget)
  claim average(outcomes, ticks => onward.units_at(budget - ticks))
    == chance_via(network, goal, number, budget)

  next = network.edges[number].to
  unbeaten_curve_is_right(network, goal, next, onward, budget - 1)
  laws.chance_via_is_average(network, goal, number, next, budget)
}
