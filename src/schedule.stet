// What to do at one node, as ranges of the time that's left.

pub type Advice =
  | arrived  // This is the destination, and the deadline hasn't passed.
  | follow(edge: Int)
  | hopeless  // Even the luckiest route would be late.
  | wait      // Let one tick pass, and ask again.

// The advice for the budgets from `first` to `last`, including both.
pub data TimeRange { first: Int, last: Int, advice: Advice }

// The ranges run from 0 to `max_budget` with no gap or overlap, and neighbors differ in advice.
internal type Schedule { pub readonly max_budget: Int, pub readonly ranges: List<TimeRange> }
  claim covers_in_order(@ranges, @max_budget)

// Returns a schedule that covers no budgets yet.
internal fn Schedule.empty() -> Schedule {
  claim result.max_budget == -1 and result.ranges.is_empty()

  Schedule { max_budget: -1, ranges: [] }
}

// Returns the advice for the largest budget that's covered so far.
internal fn Schedule.latest(self) -> Advice { @ranges.last()?.advice else :hopeless }

// The same, skipping over any waits. Those are all in one range, since neighbors differ.
internal fn Schedule.latest_move(self) -> Advice {
  if @latest() != :wait { return @latest() }
  @ranges.get(@ranges.size - 2)?.advice else :hopeless
}

internal fn Schedule.at(self, budget: Int) -> Advice {
  proved require budget <= @max_budget
  claim if budget < 0 {
    result == :hopeless
  } else {
    any range in @ranges { range.covers(budget) and range.advice == result }
  }

  if budget < 0 { return :hopeless }
  @ranges[@ranges.partition_point(range => range.last < budget)].advice
}

// Gives this advice to the budgets that aren't covered yet, up to `last`.
internal fn Schedule.extend_to(edit self, last: Int, advice: Advice) {
  proved require @max_budget < last
  claim @max_budget == last

  if not @ranges.is_empty() and @latest() == advice {
    @ranges[@ranges.size - 1].last = last
  } else {
    @ranges.push(TimeRange { first: @max_budget + 1, last, advice })
  }

  @max_budget = last
}

pub spec fn TimeRange.covers(self, budget: Int) -> Bool { @first <= budget <= @last }

// Each budget from 0 to `max_budget` is in exactly one range, and no other budget is in any.
pub spec fn covers_exactly_once(ranges: [TimeRange], max_budget: Int) -> Bool {
  every budget: Int {
    ranges.count(range => range.covers(budget)) == if 0 <= budget <= max_budget { 1 } else { 0 }
  }
}

internal proof fn in_order_covers_once(ranges: [TimeRange], max_budget: Int) {
  require covers_in_order(ranges, max_budget)
  claim covers_exactly_once(ranges, max_budget) and max_budget >= -1
  decreases ranges.size

  if ranges.last() is some(last) {
    in_order_covers_once(ranges[..ranges.size - 1], last.first - 1)
  }
}

pub spec fn covers_in_order(ranges: [TimeRange], max_budget: Int) -> Bool {
  max_budget == (if ranges.size == 0 { -1 } else { ranges[ranges.size - 1].last })
    and (ranges.size == 0 or ranges[0].first == 0)
    and (every range in ranges { range.first <= range.last })
    and every i in 1..ranges.size {
      ranges[i].first == ranges[i - 1].last + 1 and ranges[i].advice != ranges[i - 1].advice
    }
}
