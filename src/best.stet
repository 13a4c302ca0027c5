// What it means for a curve or a schedule to be right, which is to agree with model.stet at each
// budget that it covers. These definitions are only used in claims.

import ./curve { Curve }
import ./model { Goal, advised, advised_move, best_chance, is_best_advice }
import ./network { Network }
import ./schedule { Schedule }
import ./ties

pub spec fn is_best_curve(network: Network, goal: Goal, node: Int, curve: Curve) -> Bool {
  every budget: Int {
    if budget <= curve.max_budget {
      curve.units_at(budget) == best_chance(network, goal, node, budget)
    }
  }
}

pub spec fn is_best_schedule(network: Network, goal: Goal, node: Int, schedule: Schedule) -> Bool {
  every range in schedule.ranges {
    every budget: Int {
      if range.covers(budget) {
        is_best_advice(network, goal, node, budget, range.advice)
          and range.advice == advised(network, goal, node, budget)
      }
    }
  }
}

// Each node has one, and they all reach `max_budget`.
pub spec fn are_best_curves(
  network: Network,
  goal: Goal,
  curves: [Curve],
  max_budget: Int,
) -> Bool {
  curves.size == network.exits.size and every node, curve in curves {
    curve.max_budget == max_budget and is_best_curve(network, goal, node, curve)
  }
}

pub spec fn are_best_schedules(
  network: Network,
  goal: Goal,
  schedules: [Schedule],
  max_budget: Int,
) -> Bool {
  schedules.size == network.exits.size and every node, schedule in schedules {
    schedule.max_budget == max_budget and is_best_schedule(network, goal, node, schedule)
  }
}

internal proof fn latest_move_is_advised(
  network: Network,
  goal: Goal,
  node: Int,
  schedule: Schedule,
) {
  require is_best_schedule(network, goal, node, schedule)
  claim schedule.latest() == advised(network, goal, node, schedule.max_budget)
  claim schedule.latest_move() == advised_move(network, goal, node, schedule.max_budget)

  last = schedule.ranges.last() else return
  if last.advice != :wait { return }

  ties.waits_are_skipped(network, goal, node, last.first - 1, last.last)
}
