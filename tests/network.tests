import odds { Edge, Network }
import ./samples { closed, edge, open }

test "a network may have parallel edges, loops, and outcomes that never happen" {
  network = Network(3, [edge(0, 1, [(2, 1)]), edge(1, 1, [(1, 0), (4, 3)]), edge(0, 1, [(5, 1)])])
  expect network.node_count() == 3
  expect network.exits == [[0, 2], [1], []]
}

test "an edge has to join nodes that exist" {
  node = each(-1, 2)
  expect Network(2, [edge(node, 1, [(1, 1)])]) fails :no_such_node(bad) and bad == node
  expect Network(2, [edge(0, node, [(1, 1)])]) fails :no_such_node(bad) and bad == node
}

fn with_second_table(rows: [(Int, Int)]) -> Network {
  Network(2, [edge(0, 1, [(1, 1)]), edge(1, 0, rows)])
}

test "a bad table is refused, with its edge's number" {
  expect with_second_table([(3, 1), (each(0, -1), 1)]) fails :ticks_not_positive(1)
  expect with_second_table([(3, 2), (4, -1)]) fails :negative_weight(1)
  expect with_second_table([]) fails :no_possible_outcome(1)
  expect with_second_table([(3, 0)]) fails :no_possible_outcome(1)
  expect with_second_table([(3, Int.max_value()), (4, 1)]) fails :weights_too_large(1)
}

test "periods may be given in any order" {
  (early, late) = (closed(10, 20), open(21, 30, [(2, 1)]))
  periods = if each(true, false) { [early, late] } else { [late, early] }
  expect Network(2, [edge(0, 1, [(1, 1)], periods)]).edges == [edge(0, 1, [(1, 1)], [early, late])]
}

test "only an edge that says it's closed may have no table" {
  expect Network(2, [Edge { from: 0, to: 1, is_closed: true }]).exits == [[0], []]
  expect Network(2, [Edge { from: 0, to: 1 }]) fails :no_possible_outcome(0)
  expect Network(2, [edge(0, 1, [], [open(1, 2, [(1, 1)])])]) fails :no_possible_outcome(0)
  expect Network(2, [Edge { ..edge(0, 1, [(0, 1)]), is_closed: true }]) fails :ticks_not_positive(0)
}
