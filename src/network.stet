// The nodes and edges that a traveler chooses among. They're checked once, as they come in.

import ./problem { Problem }

// One duration that an edge may take. Its chance is its weight out of the edge's total weight.
pub data Outcome { ticks: Int, weight: Int }

// What an edge is like for a traveler who enters it at a tick from `first` to `last`, including
// both.
pub data Period { first: Int, last: Int, status: Status }

pub type Status = open(outcomes: List<Outcome>) | closed

// A one-way edge. Each trip along it draws an outcome afresh, independently of every other trip.
pub data Edge {
  from: Int,
  to: Int,
  outcomes: List<Outcome> = [],
  // Whether it's closed outside its periods. It then needs no outcomes, and doesn't use any it has.
  is_closed: Bool = false,
  periods: List<Period> = [],
}

// Nodes are numbered from 0, and an edge's number is its position in `edges`.
pub type Network {
  // As they were given, except that each edge's periods are in the order of the clock.
  pub readonly edges: List<Edge>,
  // For each node, the numbers of the edges that leave it.
  pub readonly exits: List<List<Int>>,
  // Each edge's `from` and `to`, packed together, since the solver's speed depends on the memory
  // that it reads.
  internal readonly starts: List<Int>,
  internal readonly ends: List<Int>,
}
  claim @starts.size == @edges.size
    and every number, edge in @edges { @starts[number] == edge.from }
  claim @ends.size == @edges.size and every number, edge in @edges { @ends[number] == edge.to }
  claim every edge in @edges { is_valid_edge(edge, @exits.size) }
  claim every edge in @edges { are_in_order(edge.periods) }
  claim lists_exits(@exits, @edges)
  claim every numbers in @exits { is_ascending(numbers) }  // The rule for ties relies on this.

pub Network is Equal

pub fn Network.new(node_count: Size, take edges: List<Edge>) -> Network fails Problem {
  claim succeeds == every edge in old edges { is_valid_edge(edge, node_count) }
  claim if succeeds {
    result.edges.size == (old edges).size and result.exits.size == node_count
  }

  claim if succeeds {
    every number, edge in old edges { is_same_edge(result.edges[number], edge) }
  }

  var exits = List.filled(node_count, List<Int>())
  for number, edit edge in edges {
    if not 0 <= edge.from < node_count { fail :no_such_node(edge.from) }
    if not 0 <= edge.to < node_count { fail :no_such_node(edge.to) }
    if not (edge.is_closed and edge.outcomes.is_empty()) { check_outcomes(edge.outcomes, number) }
    sort_and_check_periods(edit edge.periods, number)
    exits[edge.from].push(number)
  }

  starts = edges.map(edge => edge.from)
  ends = edges.map(edge => edge.to)
  Network { edges, exits, starts, ends }
}

pub fn Network.node_count(self) -> Size { @exits.size }

pub spec fn Network.has_node(self, node: Int) -> Bool { 0 <= node < @exits.size }

internal fn Network.check_node(self, node: Int) fails Problem {
  if not 0 <= node < @node_count() { fail :no_such_node(node) }
}

internal fn Network.has_periods(self) -> Bool { @edges.any(edge => not edge.periods.is_empty()) }

// Returns, for each node, the numbers of the edges that lead to it.
internal fn Network.entrances(self) -> List<List<Int>> {
  claim result.size == @exits.size
  claim every number, edge in @edges { result[edge.to].has(number) }
  claim every node, numbers in result {
    every number in numbers { 0 <= number < @edges.size and @edges[number].to == node }
  }

  var entrances = List.filled(@node_count(), List<Int>())
  for number, node in @ends { entrances[node].push(number) }
  entrances
}

fn sort_and_check_periods(edit periods: [Period], edge: Int) fails Problem {
  claim succeeds == are_valid_periods(old periods)
  claim if succeeds { are_valid_periods(periods) and are_in_order(periods) }
  claim is_permutation(periods, old periods)

  periods.sort_by(period => period.first)
  for at, period in periods {
    if period.first > period.last { fail :period_is_backward(edge, period.first, period.last) }
    if at > 0 and periods[at - 1].last >= period.first { fail :periods_overlap(edge, period.first) }
    if period.status is :open(outcomes) { check_outcomes(outcomes, edge) }
  }
}

fn check_outcomes(outcomes: [Outcome], edge: Int) fails Problem {
  claim succeeds == is_valid_table(outcomes)

  var total = 0
  for outcome in outcomes {
    if outcome.ticks < 1 { fail :ticks_not_positive(edge) }
    if outcome.weight < 0 { fail :negative_weight(edge) }
    total = total.checked_add(outcome.weight) else fail :weights_too_large(edge)
  }

  if total == 0 { fail :no_possible_outcome(edge) }
}

pub spec fn total_weight(outcomes: [Outcome]) -> Int { outcomes.sum(outcome => outcome.weight) }

pub spec fn is_well_formed(outcomes: [Outcome]) -> Bool {
  every outcome in outcomes { outcome.ticks >= 1 and outcome.weight >= 0 }
}

pub spec fn is_valid_table(outcomes: [Outcome]) -> Bool {
  is_well_formed(outcomes) and 1 <= total_weight(outcomes) <= Int.max_value()
}

pub spec fn is_valid_edge(edge: Edge, node_count: Int) -> Bool {
  0 <= edge.from < node_count
    and 0 <= edge.to < node_count
    and (is_valid_table(edge.outcomes) or (edge.is_closed and edge.outcomes.size == 0))
    and are_valid_periods(edge.periods)
}

pub spec fn is_valid_period(period: Period) -> Bool {
  period.first <= period.last and match period.status {
    :open(outcomes) => is_valid_table(outcomes)
    :closed => true
  }
}

pub spec fn are_valid_periods(periods: [Period]) -> Bool {
  (every period in periods { is_valid_period(period) }) and every j in 0..periods.size {
    every i in 0..j {
      periods[i].last < periods[j].first or periods[j].last < periods[i].first
    }
  }
}

pub spec fn are_in_order(periods: [Period]) -> Bool {
  (every period in periods { period.first <= period.last }) and every j in 0..periods.size {
    every i in 0..j { periods[i].last < periods[j].first }
  }
}

// The two differ in nothing but the order of their periods.
pub spec fn is_same_edge(a: Edge, b: Edge) -> Bool {
  a == Edge { ..b, periods: a.periods } and is_permutation(a.periods, b.periods)
}

// Each node's list has all the edges that leave it, and no others.
spec fn lists_exits(exits: [List<Int>], edges: [Edge]) -> Bool {
  (every node, numbers in exits {
    every number in numbers { 0 <= number < edges.size and edges[number].from == node }
  })
    and every number, edge in edges { 0 <= edge.from < exits.size and exits[edge.from].has(number) }
}

spec fn is_ascending(numbers: [Int]) -> Bool {
  every j in 0..numbers.size {
    every i in 0..j { numbers[i] < numbers[j] }
  }
}
