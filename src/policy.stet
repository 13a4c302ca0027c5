// A solved network, and the questions that it answers.

import ./best { are_best_curves, are_best_schedules, is_best_curve, latest_move_is_advised }
import ./chance { Chance }
import ./choice { keep_or_wait }
import ./curve { Curve }
import ./horizon {
  horizons_admit_certain_and_hopeless, edges_allow_horizons, chance_stays, curve_gives_chance_via,
  set_horizons,
}
import ./model { Goal, advised, best_chance, is_best_advice, is_route, table_of }
import ./network { Network }
import ./problem { Problem }
import ./route { check_route, has_route_horizon, is_curve_of_route, route_curve }
import ./schedule {
  Advice, Schedule, TimeRange, covers_exactly_once, covers_in_order, in_order_covers_once,
}
import ./solver { solve }
import ./ties
import ./timetable { stretch_from }

// The best way to reach one destination, from every node and with any budget up to `max_budget`.
pub type Policy {
  pub readonly network: Network,
  pub readonly destination: Int,
  pub readonly max_budget: Int,
  pub readonly deadline: Int?,
  curves: List<Curve>,
  schedules: List<Schedule>,
}
  claim @max_budget >= 0 and are_best_curves(@network, @goal(), @curves, @max_budget)
  claim are_best_schedules(@network, @goal(), @schedules, @max_budget)
  claim horizons_admit_certain_and_hopeless(@network, @goal(), @curves, @max_budget)
  claim edges_allow_horizons(@network, @goal(), @curves, @max_budget)
  claim @deadline is not none or not @network.has_periods()

fn Policy.goal(self) -> Goal { Goal(@destination, @deadline) }

// Whether `advice` and `chance` answer this question. proved.stet says when they're sure to.
pub spec fn Policy.answers(self, node: Int, budget: Int) -> Bool {
  @network.has_node(node) and budget <= @curves[node].horizon
}

// Solves the network for every budget from 0 to `max_budget`. The work goes by how often the
// chances rise, and not by how long a duration or a period is.
//
// A network with periods needs a `deadline`. With B ticks left, the clock reads `deadline` minus B.
pub fn Policy.new(
  take network: Network,
  destination: Int,
  max_budget: Int,
  deadline: Int? = none,
) -> Policy fails Problem {
  spec lacks_deadline = deadline is none and (old network).has_periods()

  claim succeeds == ((old network).has_node(destination) and max_budget >= 0 and not lacks_deadline)
  claim if succeeds {
    identical(result.network, old network)
      and result.destination == destination
      and result.max_budget == max_budget
      and result.deadline == deadline
  }

  network.check_node(destination)
  if max_budget < 0 { fail :negative_max_budget }
  if deadline is none and network.has_periods() { fail :deadline_needed }

  goal = Goal(destination, deadline)
  var (curves, schedules) = solve(network, goal, max_budget)
  set_horizons(network, goal, max_budget, edit curves)
  Policy { network, destination, max_budget, deadline, curves, schedules }
}

// Returns what to do at `node` for every budget from 0 to `max_budget`, in order.
pub fn Policy.ranges(self, node: Int) -> [TimeRange] fails Problem {
  claim succeeds == @network.has_node(node)
  claim if succeeds { covers_exactly_once(result, @max_budget) }
  claim if succeeds { covers_in_order(result, @max_budget) }
  claim if succeeds {
    every range in result {
      every budget: Int {
        if range.covers(budget) {
          is_best_advice(@network, @goal(), node, budget, range.advice)
            and range.advice == advised(@network, @goal(), node, budget)
        }
      }
    }
  }

  @network.check_node(node)
  proof in_order_covers_once(@schedules[node].ranges, @max_budget)
  @schedules[node].ranges
}

// Returns what to do at `node`, with `budget` ticks left. A negative budget is hopeless.
//
// Above `max_budget` it's the advice that a large enough solve would give, and is refused wherever
// `chance` is.
pub fn Policy.advice(self, node: Int, budget: Int) -> Advice fails Problem {
  claim succeeds == @answers(node, budget)
  claim if succeeds { is_best_advice(@network, @goal(), node, budget, result) }
  claim if succeeds { result == advised(@network, @goal(), node, budget) }

  // Nobody is sent to where they'd be refused.
  claim if succeeds and result is :follow(taken) {
    every outcome in table_of(@network, @goal().deadline, taken, budget) {
      outcome.weight == 0 or @answers(@network.edges[taken].to, budget - outcome.ticks)
    }
  }

  @network.check_node(node)
  proof ties.advised_is_best(@network, @goal(), node, budget)
  if budget <= @max_budget { return @schedules[node].at(budget) }

  // The chance is still that of `max_budget`, or else this refuses the question.
  quoted = @curves[node].chance(budget)
  kept = @schedules[node].latest_move()
  proof chance_stays(@network, @goal(), @curves, @max_budget, node, budget)
  proof latest_move_is_advised(@network, @goal(), node, @schedules[node])
  proof ties.advised_move_stays(@network, @goal(), node, @max_budget, budget)
  proof ties.advised_move_is_sound(@network, @goal(), node, @max_budget)
  :follow(number) = kept else return kept
  edge = @network.edges[number]
  onward = @curves[edge.to]
  outcomes = stretch_from(edge, @goal().deadline, budget).outcomes
  proof curve_gives_chance_via(@network, @goal(), @curves, @max_budget, number, onward, budget)
  keep_or_wait(number, outcomes, onward, budget, quoted)
}

// Returns the chance of arriving on time from `node`, with `budget` ticks left. A budget above
// `max_budget` has the chance of `max_budget`, and is refused if the extra time may raise it.
pub fn Policy.chance(self, node: Int, budget: Int) -> Chance fails Problem {
  claim succeeds == @answers(node, budget)
  claim if succeeds { result.units == best_chance(@network, @goal(), node, budget) }
  claim if succeeds {
    result.units == best_chance(@network, @goal(), node, min(budget, @max_budget))
  }

  @network.check_node(node)
  proof chance_stays(@network, @goal(), @curves, @max_budget, node, budget)
  @curves[node].chance(budget)
}

// Returns the smallest budget that gives at least this chance of arriving from `node`, or none if
// even `max_budget` isn't enough.
pub fn Policy.budget_for(self, node: Int, confidence: Chance) -> Int? fails Problem {
  claim succeeds == @network.has_node(node)

  @network.check_node(node)
  @curves[node].budget_for(confidence)
}

// The chances from one starting node, for every budget up to the policy's `max_budget`.
pub data Comparison { policy: Curve, route: Curve }

// Sets the policy beside a fixed route, which is the numbers of the edges that lead from `start` to
// the destination. Its traveler has the same deadline, and waits before an edge whenever that
// helps.
pub fn Policy.compare(self, start: Int, route: [Int]) -> Comparison fails Problem {
  claim succeeds == (@network.has_node(start) and is_route(@network, start, route, @destination))
  claim if succeeds {
    result.policy.max_budget == @max_budget
      and is_best_curve(@network, @goal(), start, result.policy)
      and every budget: Int { (budget <= result.policy.horizon) == @answers(start, budget) }
  }

  claim if succeeds {
    every budget: Int {
      if @answers(start, budget) {
        result.policy.units_at(budget) == best_chance(@network, @goal(), start, budget)
      }
    }
  }

  claim if succeeds {
    result.route.max_budget == @max_budget
      and is_curve_of_route(result.route, @network, @goal().deadline, route)
      and has_route_horizon(result.route, @network, @goal().deadline, route)
  }

  check_route(@network, start, route, @destination)
  prove every budget in @max_budget..@curves[start].horizon + 1 {
    best_chance(@network, @goal(), start, budget)
      == best_chance(@network, @goal(), start, @max_budget)
  } by {
    chance_stays(@network, @goal(), @curves, @max_budget, start, budget)
  }

  Comparison {
    policy: @curves[start],
    route: route_curve(@network, @goal().deadline, route, @max_budget),
  }
}
