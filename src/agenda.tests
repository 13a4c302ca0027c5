type Node = Int where 0 <= it < 4
type Rest = Int where 0 <= it <= 12

test "each node comes due just after the rest that it was last given" (
  changes: List<(Node, Rest)>,
) {
  var agenda = Agenda(4, 40), expected = [-1; 4], left = copy changes
  while agenda.budget < 40 {
    due = agenda.advance()
    for node, last in expected {
      expect last >= agenda.budget or (last == agenda.budget - 1 and due.has(node))
    }

    // A node that's due rests to the end, unless one of the changes says otherwise.
    var rests = due.filter(node => expected[node] < agenda.budget).map(node => (node, 40))
    for _ in 0..2 {
      (node, rest) = left.pop() else break
      rests.push((node, agenda.budget + rest))
    }

    for (node, last) in rests {
      agenda.rest_until(node, last)
      expected[node] = last
    }
  }
}

test "the budgets at which no node is due are skipped" {
  var agenda = Agenda(2, Int.max_value())
  expect agenda.advance() == [0, 1] and agenda.budget == 0
  agenda.rest_until(0, Int.max_value())
  agenda.rest_until(1, 999_999_999_999)
  expect agenda.advance() == [1] and agenda.budget == 1_000_000_000_000
  agenda.rest_until(1, Int.max_value())
  expect agenda.advance().is_empty() and agenda.budget == Int.max_value()
}
