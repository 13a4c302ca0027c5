// Finds the best next edge at each node, by working upward through the budgets. A node rests for as
// long as none of its edges can raise its chance, so the work goes by how often the chances rise.

import ./agenda { Agenda }
import ./averages { average }
import ./best { are_best_curves, are_best_schedules, latest_move_is_advised }
import ./chance { Chance }
import ./choice { keep_or_wait }
import ./curve { Curve }
import ./laws { is_no_help }
import ./model { Goal, advised, best_chance, chance_via, table_of }
import ./network { Network }
import ./progress { Progress, average_is_chance_via }
import ./schedule { Advice, Schedule }
import ./step { better_chance_by_edge, chance_by_edge, same_chance_until }
import ./ties { only_advised_wins_ties, wins_ties }

data Choice { advice: Advice, chance: Chance }

// Returns a curve and a schedule for each node.
internal fn solve(network: Network, goal: Goal, max_budget: Int) -> (List<Curve>, List<Schedule>) {
  proved require max_budget >= 0
  claim are_best_curves(network, goal, result.0, max_budget)
  claim are_best_schedules(network, goal, result.1, max_budget)

  var progress = Progress(network, goal)
  var agenda = Agenda(network.node_count(), max_budget)
  entrances = network.entrances()
  while agenda.budget < max_budget {
    invariant progress.is_for(network, goal) and agenda.max_budget == max_budget
    invariant is_under_way(progress, agenda)
    invariant every last in agenda.rests_until { last >= agenda.budget }
    decreases max_budget - agenda.budget

    // Every edge takes at least a tick, so a node's choice depends only on smaller budgets, and the
    // nodes can go in any order.
    due = agenda.advance()
    for at, node in due {
      invariant every other, last in agenda.rests_until {
        last >= agenda.budget or due[at..].has(other)
      }

      if agenda.rests_until[node] >= agenda.budget { continue }
      work_on(edit progress, edit agenda, node, entrances[node])
    }
  }

  proof rests_miss_no_rise(progress, max_budget)
  for node in 0..network.node_count() {
    invariant progress.is_for(network, goal) and progress.has_missed_no_rise(max_budget)
    invariant every other, curve in progress.curves {
      0 <= curve.max_budget <= max_budget and (other >= node or curve.max_budget == max_budget)
    }

    catch_up(edit progress, node, max_budget)
  }

  progress.finish()
}

// Gives a node that's due its chance and advice at the agenda's budget, and plans what comes next.
// `entrances` has the numbers of the edges that lead to it.
inline fn work_on(edit progress: Progress, edit agenda: Agenda, node: Int, entrances: [Int]) {
  proved require is_under_way(progress, agenda)
  proved require 0 <= node < progress.curves.size and agenda.rests_until[node] < agenda.budget
  proved require every number in entrances { 0 <= number < progress.network.edges.size }
  proved require every number, edge in progress.network.edges {
    edge.to != node or entrances.has(number)
  }

  claim is_under_way(progress, agenda)
  claim agenda.budget == (old agenda).budget and agenda.max_budget == (old agenda).max_budget
  claim every other, last in agenda.rests_until {
    last >= agenda.budget or (other != node and (old agenda).rests_until[other] < agenda.budget)
  }

  budget = agenda.budget
  before = progress.curves[node].latest()
  proof rests_miss_no_rise(progress, budget - 1)
  if progress.curves[node].max_budget < budget - 1 { catch_up(edit progress, node, budget - 1) }

  choice = choose(edit progress, node, budget)
  proof only_advised_wins_ties(progress.network, progress.goal, node, budget, choice.advice)
  progress.push(node, choice.chance, choice.advice)

  agenda.rest_until(node, rest_for(edit progress, node, budget, agenda.max_budget))
  prove every number, edge in progress.network.edges {
    last = agenda.rests_until[edge.from]
    can_rest(progress, number, min(last, budget))
      and (can_rest(progress, number, last) or (edge.to == node and choice.chance > before))
  }

  if choice.chance > before { shorten_rests(edit progress, edit agenda, entrances) }
}

// Returns a budget, from `budget` to `limit`, until which a node that's up to date can rest.
fn rest_for(edit progress: Progress, node: Int, budget: Int, limit: Int) -> Int {
  proved require 0 <= budget <= limit and progress.has_missed_no_rise(budget - 1)
  proved require 0 <= node < progress.curves.size and progress.curves[node].max_budget == budget
  claim budget <= result <= limit
  claim every number in progress.network.exits[node] { can_rest(progress, number, result) }

  exits = progress.network.exits[node]
  prove every number in exits { can_rest(progress, number, budget) } by {
    laws.edge_is_no_better_than_its_start(progress.network, progress.goal, number, budget)
  }

  if progress.curves[node].is_rising() { return budget }
  var last = limit
  for number in exits {
    last = no_help_until(edit progress, number, budget, last)
    if last == budget { return budget }
  }

  last
}

// The chance at the far end of these edges has just risen, so they may help sooner than was
// thought.
fn shorten_rests(edit progress: Progress, edit agenda: Agenda, numbers: [Int]) {
  proved require agenda.budget >= 0 and progress.has_missed_no_rise(agenda.budget - 1)
  proved require every number in numbers { 0 <= number < progress.network.edges.size }
  proved require are_rests_safe(progress, agenda, numbers)
  claim agenda.budget == (old agenda).budget and agenda.max_budget == (old agenda).max_budget
  claim agenda.rests_until.size == progress.curves.size
  claim every node, last in agenda.rests_until {
    min((old agenda).rests_until[node], agenda.budget) <= last <= (old agenda).rests_until[node]
  }

  claim every number, edge in progress.network.edges {
    can_rest(progress, number, agenda.rests_until[edge.from])
  }

  budget = agenda.budget
  for at, number in numbers {
    invariant are_rests_safe(progress, agenda, numbers[at..])

    node = progress.network.starts[number]
    planned = agenda.rests_until[node]
    if planned <= budget { continue }
    last = no_help_until(edit progress, number, budget, planned)
    if last < planned { agenda.rest_until(node, last) }
  }
}

// Returns a budget, from `budget` to `limit`, up to which edge `number` can't raise its node's
// chance unless the chance at its far end rises again.
fn no_help_until(edit progress: Progress, number: Int, budget: Int, limit: Int) -> Int {
  proved require 0 <= number < progress.network.edges.size
  proved require 0 <= budget <= limit and progress.has_missed_no_rise(budget - 1)
  proved require can_rest(progress, number, budget)
  claim budget <= result <= limit and can_rest(progress, number, result)

  network = progress.network
  spec goal = progress.goal
  next = network.ends[number]
  if progress.curves[next].latest() <= progress.curves[network.starts[number]].latest() {
    prove every later in 0..limit + 1 {
      chance_via(network, goal, number, later) <= best_chance(network, goal, next, later - 1)
    } by {
      laws.edge_is_no_better_than_its_end(network, goal, number, later)
    }

    return limit
  }

  progress.look_up(number, budget)
  stretch = progress.stretches[number]
  onward = progress.curves[next]
  last = same_chance_until(stretch.outcomes, onward, budget, min(stretch.last, limit))
  proof average_is_chance_via(network, goal, number, stretch.outcomes, onward, budget)
  prove every later in budget..last + 1 {
    best_chance(network, goal, next, later - 1) > onward.latest().units
      or chance_via(network, goal, number, later) <= chance_via(network, goal, number, budget)
  } by {
    if best_chance(network, goal, next, later - 1) <= onward.latest().units {
      average_is_chance_via(network, goal, number, stretch.outcomes, onward, later)
    }
  }

  last
}

// Brings a node that has rested up to the budget `last`. Its chance hasn't changed meanwhile, but
// its advice may have.
fn catch_up(edit progress: Progress, node: Int, last: Int) {
  proved require 0 <= node < progress.curves.size and 0 <= progress.curves[node].max_budget <= last
  proved require progress.has_missed_no_rise(last)
  claim progress.has_missed_no_rise(last)
  claim every other, curve in progress.curves {
    earlier = (old progress.curves)[other]
    curve.latest() == earlier.latest()
      and curve.max_budget == if other == node { last } else { earlier.max_budget }
  }

  network = progress.network
  spec goal = progress.goal
  var done = progress.curves[node].max_budget
  if done == last { return }
  chance = progress.curves[node].latest()
  kept = progress.schedules[node].latest_move()
  proof laws.more_time_never_hurts(network, goal, node, done, last)
  proof latest_move_is_advised(network, goal, node, progress.schedules[node])
  proof ties.advised_move_is_sound(network, goal, node, done)
  proof ties.advised_stays(network, goal, node, done, last)
  :follow(number) = kept else {
    progress.hold_until(node, last, kept)
    return
  }

  spec start = done
  while done < last {
    invariant start <= done <= last and progress.has_missed_no_rise(last)
    invariant every other, curve in progress.curves {
      earlier = (old progress.curves)[other]
      curve.latest() == earlier.latest()
        and curve.max_budget == if other == node { done } else { earlier.max_budget }
    }

    decreases last - done

    budget = done + 1
    progress.look_up(number, budget)
    stretch = progress.stretches[number]
    onward = progress.curves[network.ends[number]]
    prove stretch.outcomes == table_of(network, goal.deadline, number, budget)
    advice = keep_or_wait(number, stretch.outcomes, onward, budget, chance)

    // An edge that's too slow for now may be quick enough later in the same stretch.
    end = min(stretch.last, last)
    done = if advice == kept {
      end
    } else {
      same_chance_until(stretch.outcomes, onward, budget, end)
    }

    prove every later in budget..done + 1 {
      average(stretch.outcomes, ticks => onward.units_at(later - ticks))
        == chance_via(network, goal, number, later)
    } by {
      laws.more_time_never_hurts(network, goal, network.ends[number], later - 1, last)
      average_is_chance_via(network, goal, number, stretch.outcomes, onward, later)
    }

    prove every later in budget..done + 1 { advice == advised(network, goal, node, later) } by {
      laws.more_time_never_hurts_an_edge(network, goal, number, budget, later)
      laws.best_of_first_is_largest(network, goal, node, later, network.edges.size)
    }

    progress.hold_until(node, done, advice)
  }
}

// The edge that the node last advised wins any tie, and after it waiting does. That
// keeps the ranges few, and stops a traveler with time to spare from being sent around in circles.
inline fn choose(edit progress: Progress, node: Int, budget: Int) -> Choice {
  proved require 0 <= node < progress.curves.size and progress.curves[node].max_budget == budget - 1
  proved require budget >= 0 and progress.has_missed_no_rise(budget - 1)
  claim result.chance.units == best_chance(progress.network, progress.goal, node, budget)
  claim wins_ties(progress.network, progress.goal, node, budget, result.advice)

  network = progress.network
  goal = progress.goal
  if node == goal.destination { return Choice { advice: :arrived, chance: 1 } }

  by_waiting = progress.curves[node].latest()
  var best = Choice { advice: if by_waiting > 0 { :wait } else { :hopeless }, chance: by_waiting }
  kept = progress.schedules[node].latest_move()
  proof latest_move_is_advised(network, goal, node, progress.schedules[node])
  proof ties.advised_move_is_sound(network, goal, node, budget - 1)
  if kept is :follow(number) {
    chance = chance_by_number(edit progress, number, budget)
    if chance >= by_waiting { best = Choice { advice: kept, chance } }
  }

  exits = network.exits[node]
  for at, number in exits {
    invariant is_on_offer(network, goal, node, budget, best) and best.chance >= by_waiting
    invariant every i in 0..at {
      chance_via(network, goal, exits[i], budget) <= best.chance.units
    }

    // A choice has only taken the lead by beating all that come before it in the rule for ties.
    invariant if best.advice != kept and kept is :follow(other) {
      chance_via(network, goal, other, budget) < best.chance.units
    }

    invariant if best.advice != kept and best.advice is :follow(leader) {
      by_waiting < best.chance and every other in 0..network.edges.size {
        if network.edges[other].from == node and other < leader {
          chance_via(network, goal, other, budget) < best.chance.units
        }
      }
    }

    if kept == :follow(number) { continue }
    next = network.ends[number]

    // Most edges can't win even if they take no time, and need no arithmetic.
    proof laws.edge_is_no_better_than_its_end(network, goal, number, budget)
    if progress.curves[next].latest() <= best.chance { continue }
    progress.look_up(number, budget)
    outcomes = progress.stretches[number].outcomes
    onward = progress.curves[next]
    proof average_is_chance_via(network, goal, number, outcomes, onward, budget)
    if better_chance_by_edge(outcomes, onward, budget, best.chance) is some(chance) {
      best = Choice { advice: :follow(number), chance }
    }
  }

  proof laws.best_of_first_is_largest(network, goal, node, budget, network.edges.size)
  best
}

inline fn chance_by_number(edit progress: Progress, number: Int, budget: Int) -> Chance {
  proved require 0 <= number < progress.network.edges.size
  proved require budget >= 0 and progress.has_missed_no_rise(budget - 1)
  claim result.units == chance_via(progress.network, progress.goal, number, budget)

  progress.look_up(number, budget)
  outcomes = progress.stretches[number].outcomes
  onward = progress.curves[progress.network.ends[number]]
  proof average_is_chance_via(progress.network, progress.goal, number, outcomes, onward, budget)
  chance_by_edge(outcomes, onward, budget)
}

// The choice is to wait or take one of the node's exits, with its true chance, or else it promises
// nothing.
spec fn is_on_offer(network: Network, goal: Goal, node: Int, budget: Int, choice: Choice) -> Bool {
  match choice.advice {
    :arrived => false
    :hopeless => choice.chance == 0
    :wait => 0 < choice.chance.units == best_chance(network, goal, node, budget - 1)
    :follow(number) => budget >= 0
      and 0 <= number < network.edges.size
      and network.edges[number].from == node
      and 0 < choice.chance.units == chance_via(network, goal, number, budget)
  }
}

// As far as edge `number` goes, its node can rest until `last`, if the far end's chance doesn't
// rise.
spec fn can_rest(progress: Progress, number: Int, last: Int) -> Bool {
  require 0 <= number < progress.network.edges.size

  edge = progress.network.edges[number]
  chance = progress.curves[edge.from].latest().units
  onward = progress.curves[edge.to].latest().units
  is_no_help(progress.network, progress.goal, number, chance, onward, last)
}

// Each edge allows its node's rest. Those in `doubtful` need only allow it as far as the agenda's
// budget.
spec fn are_rests_safe(progress: Progress, agenda: Agenda, doubtful: [Int]) -> Bool {
  agenda.rests_until.size == progress.curves.size and every number, edge in progress.network.edges {
    last = agenda.rests_until[edge.from]
    can_rest(progress, number, min(last, agenda.budget))
      and (can_rest(progress, number, last) or doubtful.has(number))
  }
}

// No node has been left to rest for too long, and only one that's due at 0 has yet to be worked on.
spec fn is_under_way(progress: Progress, agenda: Agenda) -> Bool {
  agenda.rests_until.size == progress.curves.size
    and (every node, last in agenda.rests_until {
      solved = progress.curves[node].max_budget
      last >= agenda.budget - 1 and min(last, 0) <= solved <= min(last, agenda.budget)
    })
    and every number, edge in progress.network.edges {
      can_rest(progress, number, agenda.rests_until[edge.from])
    }
}

// If every edge lets its node rest until `last`, then no chance has risen by then.
proof fn rests_miss_no_rise(progress: Progress, last: Int) {
  require every curve in progress.curves { curve.max_budget >= min(last, 0) }
  require every number in 0..progress.network.edges.size { can_rest(progress, number, last) }
  claim progress.has_missed_no_rise(last)
  decreases max(last + 1, 0)

  if last < 0 { return }
  rests_miss_no_rise(progress, last - 1)
  network = progress.network
  goal = progress.goal
  prove every node, curve in progress.curves {
    best_chance(network, goal, node, last) <= curve.latest().units
  } by {
    prove every number in network.exits[node] {
      chance_via(network, goal, number, last) <= curve.latest().units
    }

    laws.best_of_first_is_largest(network, goal, node, last, network.edges.size)
  }
}
