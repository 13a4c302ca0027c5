// Plans how long each node can rest. An edge *allows* a rest for as long as it can't raise the
// node's chance.
//
// horizon.stet asks the same of an edge, but can't share the answer. A rest is planned at every
// turn of the solver, while the curves are still growing. So it supposes that the chance at the far
// end stays as it is, and is shortened if that rises. It also looks no further than the edge's
// present table, since a rest that ends too soon only costs a little work.

import ./agenda { Agenda }
import ./laws
import ./model { best_chance, chance_via }
import ./progress { Progress, average_is_chance_via }
import ./step { same_chance_until }

// Returns a budget, from `budget` to `limit`, until which a node that's up to date can rest.
internal fn plan_rest(edit progress: Progress, node: Int, budget: Int, limit: Int) -> Int {
  proved require 0 <= budget <= limit and progress.has_missed_no_rise(budget - 1)
  proved require 0 <= node < progress.curves.size and progress.curves[node].max_budget == budget
  claim budget <= result <= limit
  claim every number in progress.network.exits[node] { edge_allows_rest(progress, number, result) }

  exits = progress.network.exits[node]
  prove every number in exits { edge_allows_rest(progress, number, budget) } by {
    laws.edge_is_no_better_than_its_start(progress.network, progress.goal, number, budget)
  }

  if progress.curves[node].is_rising() { return budget }
  var last = limit
  for number in exits {
    last = rest_allowed_by_edge(edit progress, number, budget, last)
    if last == budget { return budget }
  }

  last
}

// The chance at the far end of these edges has just risen, so they may raise their nodes' chances
// sooner than was thought.
internal fn shorten_rests(edit progress: Progress, edit agenda: Agenda, numbers: [Int]) {
  proved require agenda.budget >= 0 and progress.has_missed_no_rise(agenda.budget - 1)
  proved require every number in numbers { 0 <= number < progress.network.edges.size }
  proved require edges_allow_rests(progress, agenda, numbers)
  claim agenda.budget == (old agenda).budget and agenda.max_budget == (old agenda).max_budget
  claim agenda.rests_until.size == progress.curves.size
  claim every node, last in agenda.rests_until {
    min((old agenda).rests_until[node], agenda.budget) <= last <= (old agenda).rests_until[node]
  }

  claim every number, edge in progress.network.edges {
    edge_allows_rest(progress, number, agenda.rests_until[edge.from])
  }

  budget = agenda.budget
  for at, number in numbers {
    invariant edges_allow_rests(progress, agenda, numbers[at..])

    node = progress.network.starts[number]
    planned = agenda.rests_until[node]
    if planned <= budget { continue }
    last = rest_allowed_by_edge(edit progress, number, budget, planned)
    if last < planned { agenda.rest_until(node, last) }
  }
}

// Returns a budget, from `budget` to `limit`, up to which edge `number` can't raise its node's
// chance unless the chance at its far end rises again.
fn rest_allowed_by_edge(edit progress: Progress, number: Int, budget: Int, limit: Int) -> Int {
  proved require 0 <= number < progress.network.edges.size
  proved require 0 <= budget <= limit and progress.has_missed_no_rise(budget - 1)
  proved require edge_allows_rest(progress, number, budget)
  claim budget <= result <= limit and edge_allows_rest(progress, number, result)

  network = progress.network
  spec goal = progress.goal
  next = network.ends[number]
  if progress.curves[next].latest() <= progress.curves[network.starts[number]].latest() {
    prove every later in 0..limit + 1 {
      chance_via(network, goal, number, later) <= best_chance(network, goal, next, later - 1)
    } by {
      laws.edge_is_no_better_than_its_end(network, goal, number, later)
    }

    return limit
  }

  progress.look_up(number, budget)
  stretch = progress.stretches[number]
  onward = progress.curves[next]
  last = same_chance_until(stretch.outcomes, onward, budget, min(stretch.last, limit))
  proof average_is_chance_via(network, goal, number, stretch.outcomes, onward, budget)
  prove every later in budget..last + 1 {
    best_chance(network, goal, next, later - 1) > onward.latest().units
      or chance_via(network, goal, number, later) <= chance_via(network, goal, number, budget)
  } by {
    if best_chance(network, goal, next, later - 1) <= onward.latest().units {
      average_is_chance_via(network, goal, number, stretch.outcomes, onward, later)
    }
  }

  last
}

// Edge `number` can't raise its node's chance up to the budget `last`, so long as the chance at its
// far end doesn't rise.
internal spec fn edge_allows_rest(progress: Progress, number: Int, last: Int) -> Bool {
  require 0 <= number < progress.network.edges.size

  edge = progress.network.edges[number]
  chance = progress.curves[edge.from].latest().units
  onward = progress.curves[edge.to].latest().units
  every budget in 0..last + 1 {
    best_chance(progress.network, progress.goal, edge.to, budget - 1) > onward
      or chance_via(progress.network, progress.goal, number, budget) <= chance
  }
}

// Each edge allows its node's rest. Those in `doubtful` need only allow it as far as the agenda's
// budget.
spec fn edges_allow_rests(progress: Progress, agenda: Agenda, doubtful: [Int]) -> Bool {
  agenda.rests_until.size == progress.curves.size and every number, edge in progress.network.edges {
    last = agenda.rests_until[edge.from]
    edge_allows_rest(progress, number, min(last, agenda.budget))
      and (edge_allows_rest(progress, number, last) or doubtful.has(number))
  }
}

// If every edge lets its node rest until `last`, then no chance has risen by then.
internal proof fn rests_miss_no_rise(progress: Progress, last: Int) {
  require every curve in progress.curves { curve.max_budget >= min(last, 0) }
  require every number in 0..progress.network.edges.size {
    edge_allows_rest(progress, number, last)
  }

  claim progress.has_missed_no_rise(last)
  decreases max(last + 1, 0)

  if last < 0 { return }
  rests_miss_no_rise(progress, last - 1)
  network = progress.network
  goal = progress.goal
  prove every node, curve in progress.curves {
    best_chance(network, goal, node, last) <= curve.latest().units
  } by {
    laws.best_of_first_is_largest(network, goal, node, last, network.edges.size)
  }
}
