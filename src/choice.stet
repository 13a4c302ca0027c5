// Which edge a node advises, if any.

import ./averages { average }
import ./chance { Chance }
import ./curve { Curve }
import ./network { Outcome, is_valid_table }
import ./schedule { Advice }
import ./step { chance_by_edge }

// The rule for ties, at a budget where a node's `chance` hasn't risen. Waiting ties there, and only
// the edge that was last advised comes before that. It's edge `number`, and has these outcomes.
internal inline fn keep_or_wait(
  number: Int,
  outcomes: [Outcome],
  onward: Curve,
  budget: Int,
  chance: Chance,
) -> Advice {
  proved require (outcomes.size == 0 or is_valid_table(outcomes)) and budget >= 0

  spec is_tied = average(outcomes, ticks => onward.units_at(budget - ticks)) == chance.units

  claim result == if is_tied { :follow(number) } else { :wait }

  if chance_by_edge(outcomes, onward, budget) == chance { :follow(number) } else { :wait }
}
