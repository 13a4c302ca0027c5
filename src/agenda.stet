// Keeps track of when each node next has to be worked on, so that the others cost nothing.

// The node is due just after the budget `rests_until`, unless it has since been given another.
data Reminder { rests_until: Int, node: Int }

fn is_sooner(a: Reminder, b: Reminder) -> Bool { a.rests_until < b.rests_until }

internal type Agenda {
  // The budget that's being worked on.
  pub readonly budget: Int,
  pub readonly max_budget: Int,
  // For each node, the last budget at which it needs no work. It's due if that's below `budget`.
  pub readonly rests_until: List<Int>,
  // Most nodes are due again at the very next budget, and a list is far quicker than the heap.
  next: List<Int>,
  later: Heap<Reminder>,
}
  claim -1 <= @budget <= @max_budget and is_heap(@later.items(), is_sooner)
  claim every node in @next { 0 <= node < @rests_until.size }
  claim every reminder in @later.items() { 0 <= reminder.node < @rests_until.size }
  claim every node, last in @rests_until {
    last < @budget
      or last >= @max_budget
      or (last == @budget and @next.has(node))
      or @later.items().has(Reminder { rests_until: last, node })
  }

// Returns an agenda on which every node will be due at a budget of 0.
internal fn Agenda.new(node_count: Size, max_budget: Int) -> Agenda {
  proved require max_budget >= 0
  claim result.budget == -1 and result.max_budget == max_budget
  claim result.rests_until.size == node_count and every last in result.rests_until { last == -1 }

  Agenda {
    budget: -1,
    max_budget,
    rests_until: List.filled(node_count, -1),
    next: List.filled_by(node_count, node => node),
    later: Heap(),
  }
}

// Makes the node due just after the budget `last`, in place of any other time.
internal fn Agenda.rest_until(edit self, node: Int, last: Int) {
  proved require 0 <= node < @rests_until.size and last >= @budget
  claim @budget == old @budget and @max_budget == old @max_budget
  claim @rests_until.size == (old @rests_until).size
  claim every other, until in @rests_until {
    until == if other == node { last } else { (old @rests_until)[other] }
  }

  @rests_until[node] = last
  if last == @budget {
    @next.push(node)
  } else if last < @max_budget {
    @later.push(Reminder { rests_until: last, node }, is_sooner)
  }
}

// Moves on to the next budget at which a node may be due, or else to `max_budget`. Returns a list
// that has all the nodes that are due then. It may repeat one, or have one that isn't due.
internal fn Agenda.advance(edit self) -> List<Int> {
  proved require @budget < @max_budget and every last in @rests_until { last >= @budget }
  claim old @budget < @budget <= @max_budget
  claim @max_budget == old @max_budget and @rests_until == old @rests_until
  claim every node in result { 0 <= node < @rests_until.size }
  claim every node, last in @rests_until {
    last >= @budget or (last == @budget - 1 and result.has(node))
  }

  var due = replace(edit @next, List<Int>())
  @next.reserve(due.size)
  var done = @budget
  if due.is_empty() {
    done = max(done, min(@later.peek()?.rests_until else @max_budget, @max_budget - 1))
  }

  while @later.peek() is some(first) and first.rests_until <= done {
    invariant every node, last in @rests_until {
      last >= @max_budget
        or (last == done and due.has(node))
        or (last >= done and @later.items().has(Reminder { rests_until: last, node }))
    }

    decreases @later.size

    due.push(first.node)
    @later.pop(is_sooner)
  }

  // Nodes are quicker to work on in the order that they have in memory.
  due.sort()
  @budget = done + 1
  due
}
