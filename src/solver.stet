// Finds the best next edge at each node, by working upward through the budgets. A node rests for as
// long as none of its edges can raise its chance, so the work goes by how often the chances rise.

import ./agenda { Agenda }
import ./averages { average }
import ./choice { keep_or_wait }
import ./curve { Curve }
import ./laws { is_no_help }
import ./model { Goal, advised, best_chance, chance_via, is_best_advice, table_of }
import ./network { Network, Outcome }
import ./schedule { Advice, Schedule }
import ./step { better_chance_by_edge, chance_by_edge, same_chance_until }
import ./ties { only_advised_wins_ties, wins_ties }
import ./timetable { Timetable }
import ./best {
  are_best_curves, are_best_schedules, is_best_curve, is_best_schedule, latest_move_is_advised,
}
import ./chance { Chance }

data Choice { advice: Advice, chance: Chance }

// Returns a curve and a schedule for each node.
internal fn solve(network: Network, goal: Goal, max_budget: Int) -> (List<Curve>, List<Schedule>) {
  proved require max_budget >= 0
  claim are_best_curves(network, goal, result.0, max_budget)
  claim are_best_schedules(network, goal, result.1, max_budget)

  var curves = List.filled(network.node_count(), Curve.empty())
  var schedules = List.filled(network.node_count(), Schedule.empty())
  var timetable = Timetable(network, goal.deadline)
  var agenda = Agenda(network.node_count(), max_budget)
  entrances = network.entrances()
  while agenda.budget < max_budget {
    invariant is_under_way(network, goal, curves, schedules, agenda)
      and agenda.max_budget == max_budget
    invariant every last in agenda.rests_until { last >= agenda.budget }
    decreases max_budget - agenda.budget

    // Every edge takes at least a tick, so a node's choice depends only on smaller budgets, and the
    // nodes can go in any order.
    due = agenda.advance()
    for at, node in due {
      invariant every other, last in agenda.rests_until {
        last >= agenda.budget or due[at..].has(other)
      }

      if agenda.rests_until[node] >= agenda.budget { continue }
      work_on(
        network,
        goal,
        node,
        entrances[node],
        edit timetable,
        edit curves,
        edit schedules,
        edit agenda,
      )
    }
  }

  proof rests_miss_nothing(network, goal, curves, max_budget)
  for node in 0..curves.size {
    invariant every other, curve in curves {
      0 <= curve.max_budget <= max_budget and (other >= node or curve.max_budget == max_budget)
    }

    end_rest(network, goal, node, max_budget, edit timetable, edit curves, edit schedules)
  }

  (curves, schedules)
}

// Gives a node that's due its chance and advice at the agenda's budget, and plans what comes next.
// `entrances` has the numbers of the edges that lead to it.
inline fn work_on(
  network: Network,
  goal: Goal,
  node: Int,
  entrances: [Int],
  edit timetable: Timetable,
  edit curves: [Curve],
  edit schedules: [Schedule],
  edit agenda: Agenda,
) {
  proved require is_under_way(network, goal, curves, schedules, agenda)
    and timetable.is_for(network, goal.deadline)
  proved require 0 <= node < curves.size and agenda.rests_until[node] < agenda.budget
  proved require every number in entrances { 0 <= number < network.edges.size }
  proved require every number, edge in network.edges { edge.to != node or entrances.has(number) }
  claim is_under_way(network, goal, curves, schedules, agenda)
    and timetable.is_for(network, goal.deadline)
  claim agenda.budget == (old agenda).budget and agenda.max_budget == (old agenda).max_budget
  claim every other, last in agenda.rests_until {
    last >= agenda.budget or (other != node and (old agenda).rests_until[other] < agenda.budget)
  }

  budget = agenda.budget
  before = curves[node].latest()
  proof rests_miss_nothing(network, goal, curves, budget - 1)
  if curves[node].max_budget < budget - 1 {
    end_rest(network, goal, node, budget - 1, edit timetable, edit curves, edit schedules)
  }

  add_budget(network, goal, node, budget, edit timetable, edit curves, edit schedules)
  agenda.rest_until(
    node,
    rest_for(network, goal, node, edit timetable, curves, budget, agenda.max_budget),
  )
  prove every number, edge in network.edges {
    last = agenda.rests_until[edge.from]
    can_rest(network, goal, curves, number, min(last, budget))
      and (can_rest(network, goal, curves, number, last)
        or (edge.to == node and curves[node].latest() > before))
  }

  if curves[node].latest() > before {
    shorten_rests(network, goal, entrances, edit timetable, curves, edit agenda)
  }
}

// Brings a node up to the budget `last`, over budgets at which its chance doesn't change.
fn end_rest(
  network: Network,
  goal: Goal,
  node: Int,
  last: Int,
  edit timetable: Timetable,
  edit curves: [Curve],
  edit schedules: [Schedule],
) {
  proved require are_in_step(network, goal, curves, schedules)
    and are_known(network, goal, curves, last)
  proved require 0 <= node < curves.size and 0 <= curves[node].max_budget <= last
  proved require timetable.is_for(network, goal.deadline)
  claim are_in_step(network, goal, curves, schedules) and are_known(network, goal, curves, last)
  claim timetable.is_for(network, goal.deadline)
  claim every other, curve in curves {
    curve.latest() == (old curves)[other].latest()
      and curve.max_budget == if other == node { last } else { (old curves)[other].max_budget }
  }

  curves[node].hold_until(last)
  extend_schedule(network, goal, edit timetable, curves, node, edit schedules[node])
}

inline fn add_budget(
  network: Network,
  goal: Goal,
  node: Int,
  budget: Int,
  edit timetable: Timetable,
  edit curves: [Curve],
  edit schedules: [Schedule],
) {
  proved require budget >= 0
    and are_in_step(network, goal, curves, schedules)
    and are_known(network, goal, curves, budget - 1)
  proved require 0 <= node < curves.size and curves[node].max_budget == budget - 1
  proved require timetable.is_for(network, goal.deadline)
  claim are_in_step(network, goal, curves, schedules)
    and are_known(network, goal, curves, budget - 1)
  claim timetable.is_for(network, goal.deadline)
  claim curves[node].max_budget == budget and curves[node].latest() >= (old curves)[node].latest()
  claim every other, curve in curves { other == node or identical(curve, (old curves)[other]) }

  proof laws.more_time_never_hurts(network, goal, node, budget - 1, budget)
  choice = choose(network, goal, edit timetable, curves, node, budget, schedules[node])
  proof only_advised_wins_ties(network, goal, node, budget, choice.advice)
  curves[node].push(choice.chance)
  prove is_best_curve(network, goal, node, curves[node])
  schedules[node].push(choice.advice)
  prove is_best_schedule(network, goal, node, schedules[node])
}

// Returns a budget, from `budget` to `limit`, until which a node that's up to date can rest.
fn rest_for(
  network: Network,
  goal: Goal,
  node: Int,
  edit timetable: Timetable,
  curves: [Curve],
  budget: Int,
  limit: Int,
) -> Int {
  proved require 0 <= budget <= limit and are_known(network, goal, curves, budget - 1)
  proved require 0 <= node < curves.size and curves[node].max_budget == budget
  proved require timetable.is_for(network, goal.deadline)
  claim budget <= result <= limit and timetable.is_for(network, goal.deadline)
  claim every number in network.exits[node] { can_rest(network, goal, curves, number, result) }

  exits = network.exits[node]
  prove every number in exits { can_rest(network, goal, curves, number, budget) } by {
    laws.edge_is_no_better_than_its_start(network, goal, number, budget)
  }

  if curves[node].is_rising() { return budget }
  var last = limit
  for number in exits {
    last = no_help_until(network, goal, number, edit timetable, curves, budget, last)
    if last == budget { return budget }
  }

  last
}

// The chance at the far end of these edges has just risen, so they may help sooner than was
// thought.
fn shorten_rests(
  network: Network,
  goal: Goal,
  numbers: [Int],
  edit timetable: Timetable,
  curves: [Curve],
  edit agenda: Agenda,
) {
  proved require agenda.budget >= 0 and are_known(network, goal, curves, agenda.budget - 1)
  proved require agenda.rests_until.size == curves.size and timetable.is_for(network, goal.deadline)
  proved require every number in numbers { 0 <= number < network.edges.size }
  proved require are_rests_safe(network, goal, curves, agenda, numbers)
  claim agenda.budget == (old agenda).budget and agenda.max_budget == (old agenda).max_budget
  claim agenda.rests_until.size == curves.size and timetable.is_for(network, goal.deadline)
  claim every node, last in agenda.rests_until {
    min((old agenda).rests_until[node], agenda.budget) <= last <= (old agenda).rests_until[node]
  }

  claim every number, edge in network.edges {
    can_rest(network, goal, curves, number, agenda.rests_until[edge.from])
  }

  budget = agenda.budget
  for at, number in numbers {
    invariant are_rests_safe(network, goal, curves, agenda, numbers[at..])

    node = network.starts[number]
    planned = agenda.rests_until[node]
    if planned <= budget { continue }
    last = no_help_until(network, goal, number, edit timetable, curves, budget, planned)
    if last < planned { agenda.rest_until(node, last) }
  }
}

// Returns a budget, from `budget` to `limit`, up to which edge `number` can't raise its node's
// chance unless the chance at its far end rises again.
fn no_help_until(
  network: Network,
  goal: Goal,
  number: Int,
  edit timetable: Timetable,
  curves: [Curve],
  budget: Int,
  limit: Int,
) -> Int {
  proved require 0 <= number < network.edges.size and timetable.is_for(network, goal.deadline)
  proved require 0 <= budget <= limit and are_known(network, goal, curves, budget - 1)
  proved require can_rest(network, goal, curves, number, budget)
  claim budget <= result <= limit and timetable.is_for(network, goal.deadline)
  claim can_rest(network, goal, curves, number, result)

  onward = curves[network.ends[number]]
  if onward.latest() <= curves[network.starts[number]].latest() {
    prove every later in 0..limit + 1 {
      chance_via(network, goal, number, later)
        <= best_chance(network, goal, network.ends[number], later - 1)
    } by {
      laws.edge_is_no_better_than_its_end(network, goal, number, later)
    }

    return limit
  }

  timetable.look_up(number, budget)
  stretch = timetable.stretches[number]
  last = same_chance_until(stretch.outcomes, onward, budget, min(stretch.last, limit))
  proof average_is_chance_via(network, goal, number, stretch.outcomes, onward, budget)
  prove every later in budget..last + 1 {
    best_chance(network, goal, network.ends[number], later - 1) > onward.latest().units
      or chance_via(network, goal, number, later) <= chance_via(network, goal, number, budget)
  } by {
    if best_chance(network, goal, network.ends[number], later - 1) <= onward.latest().units {
      unbeaten_curve_is_known(network, goal, network.ends[number], onward, later - 1)
      average_is_chance_via(network, goal, number, stretch.outcomes, onward, later)
    }
  }

  last
}

// Brings a node's schedule level with its curve, over budgets at which its chance doesn't change.
fn extend_schedule(
  network: Network,
  goal: Goal,
  edit timetable: Timetable,
  curves: [Curve],
  node: Int,
  edit schedule: Schedule,
) {
  proved require 0 <= node < curves.size and timetable.is_for(network, goal.deadline)
  proved require are_known(network, goal, curves, curves[node].max_budget)
  proved require 0 <= schedule.max_budget <= curves[node].max_budget
  proved require is_best_schedule(network, goal, node, schedule)
  proved require best_chance(network, goal, node, schedule.max_budget)
    == curves[node].latest().units
  claim timetable.is_for(network, goal.deadline) and schedule.max_budget == curves[node].max_budget
  claim is_best_schedule(network, goal, node, schedule)

  spec start = schedule.max_budget
  last = curves[node].max_budget
  kept = schedule.latest_move()
  proof latest_move_is_advised(network, goal, node, schedule)
  proof ties.advised_move_is_sound(network, goal, node, start)
  proof ties.advised_stays(network, goal, node, start, last)
  :follow(number) = kept else {
    schedule.hold_until(last)
    return
  }

  onward = curves[network.ends[number]]
  var budget = schedule.max_budget
  while budget < last {
    invariant start <= budget <= last and budget == schedule.max_budget
    invariant is_best_schedule(network, goal, node, schedule)
    decreases last - budget

    budget += 1
    timetable.look_up(number, budget)
    stretch = timetable.stretches[number]
    proof average_is_chance_via(network, goal, number, stretch.outcomes, onward, budget)
    advice = keep_or_wait(number, stretch.outcomes, onward, budget, curves[node].latest())

    // An edge that's too slow for now may be quick enough later in the same stretch.
    end = min(stretch.last, last)
    until = if advice == kept {
      end
    } else {
      same_chance_until(stretch.outcomes, onward, budget, end)
    }

    prove every later in budget..until + 1 {
      is_best_advice(network, goal, node, later, advice)
        and advice == advised(network, goal, node, later)
    } by {
      laws.more_time_never_hurts_an_edge(network, goal, number, budget, later)
      average_is_chance_via(network, goal, number, stretch.outcomes, onward, later)
      laws.best_of_first_is_largest(network, goal, node, later, network.edges.size)
      ties.advised_is_best(network, goal, node, later)
    }

    schedule.push(advice)
    prove is_best_schedule(network, goal, node, schedule)
    if until > budget {
      schedule.hold_until(until)
      budget = until
    }
  }
}

// The edge that the node's `schedule` last advised wins any tie, and after it waiting does. That
// keeps the ranges few, and stops a traveler with time to spare from being sent around in circles.
inline fn choose(
  network: Network,
  goal: Goal,
  edit timetable: Timetable,
  curves: [Curve],
  node: Int,
  budget: Int,
  schedule: Schedule,
) -> Choice {
  proved require budget >= 0
    and 0 <= node < curves.size
    and are_known(network, goal, curves, budget - 1)
  proved require schedule.max_budget == curves[node].max_budget == budget - 1
  proved require is_best_schedule(network, goal, node, schedule)
  proved require timetable.is_for(network, goal.deadline)
  claim timetable.is_for(network, goal.deadline)
  claim result.chance.units == best_chance(network, goal, node, budget)
  claim wins_ties(network, goal, node, budget, result.advice)

  if node == goal.destination { return Choice { advice: :arrived, chance: 1 } }

  by_waiting = curves[node].latest()
  var best = Choice { advice: if by_waiting > 0 { :wait } else { :hopeless }, chance: by_waiting }
  kept = schedule.latest_move()
  proof latest_move_is_advised(network, goal, node, schedule)
  proof ties.advised_move_is_sound(network, goal, node, budget - 1)
  if kept is :follow(number) {
    chance = chance_by_number(network, goal, edit timetable, curves, number, budget)
    if chance >= by_waiting { best = Choice { advice: kept, chance } }
  }

  exits = network.exits[node]
  for at, number in exits {
    invariant is_on_offer(network, goal, node, budget, best) and best.chance >= by_waiting
    invariant every i in 0..at {
      chance_via(network, goal, exits[i], budget) <= best.chance.units
    }

    // A choice has only taken the lead by beating all that come before it in the rule for ties.
    invariant if best.advice != kept and kept is :follow(other) {
      chance_via(network, goal, other, budget) < best.chance.units
    }

    invariant if best.advice != kept and best.advice is :follow(leader) {
      by_waiting < best.chance and every other in 0..network.edges.size {
        if network.edges[other].from == node and other < leader {
          chance_via(network, goal, other, budget) < best.chance.units
        }
      }
    }

    if kept == :follow(number) { continue }
    onward = curves[network.ends[number]]

    // Most edges can't win even if they take no time, and need no arithmetic.
    proof laws.edge_is_no_better_than_its_end(network, goal, number, budget)
    if onward.latest() <= best.chance { continue }
    timetable.look_up(number, budget)
    outcomes = timetable.stretches[number].outcomes
    proof average_is_chance_via(network, goal, number, outcomes, onward, budget)
    if better_chance_by_edge(outcomes, onward, budget, best.chance) is some(chance) {
      best = Choice { advice: :follow(number), chance }
    }
  }

  proof laws.best_of_first_is_largest(network, goal, node, budget, network.edges.size)
  best
}

inline fn chance_by_number(
  network: Network,
  goal: Goal,
  edit timetable: Timetable,
  curves: [Curve],
  number: Int,
  budget: Int,
) -> Chance {
  proved require 0 <= number < network.edges.size and timetable.is_for(network, goal.deadline)
  proved require budget >= 0 and are_known(network, goal, curves, budget - 1)
  claim timetable.is_for(network, goal.deadline)
  claim result.units == chance_via(network, goal, number, budget)

  timetable.look_up(number, budget)
  outcomes = timetable.stretches[number].outcomes
  onward = curves[network.ends[number]]
  proof average_is_chance_via(network, goal, number, outcomes, onward, budget)
  chance_by_edge(outcomes, onward, budget)
}

// The choice is to wait or take one of the node's exits, with its true chance, or else it promises
// nothing.
spec fn is_on_offer(network: Network, goal: Goal, node: Int, budget: Int, choice: Choice) -> Bool {
  match choice.advice {
    :arrived => false
    :hopeless => choice.chance == 0
    :wait => 0 < choice.chance.units == best_chance(network, goal, node, budget - 1)
    :follow(number) => budget >= 0
      and 0 <= number < network.edges.size
      and network.edges[number].from == node
      and 0 < choice.chance.units == chance_via(network, goal, number, budget)
  }
}

// Each node's curve and schedule are right, and reach the same budget.
spec fn are_in_step(network: Network, goal: Goal, curves: [Curve], schedules: [Schedule]) -> Bool {
  curves.size == schedules.size == network.exits.size and every node in 0..curves.size {
    schedules[node].max_budget == curves[node].max_budget
      and is_best_curve(network, goal, node, curves[node])
      and is_best_schedule(network, goal, node, schedules[node])
  }
}

// The curve gives the best chances up to `last`, even if its node has rested since before then.
spec fn is_known(network: Network, goal: Goal, node: Int, curve: Curve, last: Int) -> Bool {
  every budget: Int {
    if budget <= last {
      curve.units_at(budget) == best_chance(network, goal, node, budget)
    }
  }
}

spec fn are_known(network: Network, goal: Goal, curves: [Curve], last: Int) -> Bool {
  curves.size == network.exits.size and every node, curve in curves {
    is_best_curve(network, goal, node, curve) and is_known(network, goal, node, curve, last)
  }
}

// As far as edge `number` goes, its node can rest until `last`, if the far end's chance doesn't
// rise.
spec fn can_rest(network: Network, goal: Goal, curves: [Curve], number: Int, last: Int) -> Bool {
  require 0 <= number < network.edges.size and curves.size == network.exits.size

  edge = network.edges[number]
  is_no_help(
    network,
    goal,
    number,
    curves[edge.from].latest().units,
    curves[edge.to].latest().units,
    last,
  )
}

// Each edge allows its node's rest. Those in `doubtful` need only allow it as far as the agenda's
// budget.
spec fn are_rests_safe(
  network: Network,
  goal: Goal,
  curves: [Curve],
  agenda: Agenda,
  doubtful: [Int],
) -> Bool {
  curves.size == agenda.rests_until.size == network.exits.size
    and every number, edge in network.edges {
      last = agenda.rests_until[edge.from]
      can_rest(network, goal, curves, number, min(last, agenda.budget))
        and (can_rest(network, goal, curves, number, last) or doubtful.has(number))
    }
}

// No node has been left to rest for too long, and only one that's due at 0 has yet to be worked on.
spec fn is_under_way(
  network: Network,
  goal: Goal,
  curves: [Curve],
  schedules: [Schedule],
  agenda: Agenda,
) -> Bool {
  are_in_step(network, goal, curves, schedules)
    and agenda.rests_until.size == curves.size
    and (every node, last in agenda.rests_until {
      solved = curves[node].max_budget
      last >= agenda.budget - 1 and min(last, 0) <= solved <= min(last, agenda.budget)
    })
    and every number, edge in network.edges {
      can_rest(network, goal, curves, number, agenda.rests_until[edge.from])
    }
}

// If every edge lets its node rest until `last`, then no chance has risen by then.
proof fn rests_miss_nothing(network: Network, goal: Goal, curves: [Curve], last: Int) {
  require curves.size == network.exits.size and every node, curve in curves {
    is_best_curve(network, goal, node, curve) and curve.max_budget >= min(last, 0)
  }

  require every number in 0..network.edges.size { can_rest(network, goal, curves, number, last) }
  claim are_known(network, goal, curves, last)
  decreases max(last + 1, 0)

  if last < 0 { return }
  rests_miss_nothing(network, goal, curves, last - 1)
  prove every node, curve in curves { is_known(network, goal, node, curve, last) } by {
    prove every number in network.exits[node] {
      chance_via(network, goal, number, last) <= curve.latest().units
    }

    laws.best_of_first_is_largest(network, goal, node, last, network.edges.size)
    unbeaten_curve_is_known(network, goal, node, curve, last)
  }
}

proof fn unbeaten_curve_is_known(network: Network, goal: Goal, node: Int, curve: Curve, last: Int) {
  require is_best_curve(network, goal, node, curve)
  require best_chance(network, goal, node, last) <= curve.latest().units
  claim is_known(network, goal, node, curve, last)

  prove every budget in curve.max_budget..last + 1 {
    best_chance(network, goal, node, budget) == curve.latest().units
  } by {
    laws.more_time_never_hurts(network, goal, node, curve.max_budget, budget)
    laws.more_time_never_hurts(network, goal, node, budget, last)
  }
}

proof fn average_is_chance_via(
  network: Network,
  goal: Goal,
  number: Int,
  outcomes: [Outcome],
  onward: Curve,
  budget: Int,
) {
  require 0 <= budget <= Int.max_value() and 0 <= number < network.edges.size
  require is_known(network, goal, network.edges[number].to, onward, budget - 1)
  require outcomes == table_of(network, goal.deadline, number, budget)
  claim average(outcomes, ticks => onward.units_at(budget - ticks))
    == chance_via(network, goal, number, budget)

  next = network.edges[number].to
  laws.chance_via_is_average(network, goal, number, next, budget)
}
