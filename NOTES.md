# Notes

## Open questions about the spec
- **How are an edge's chances written?** As whole-number weights, each out of its table's total. So
  90 and 10, 9 and 1, or counts of observed trips all work, and thirds are exact. The cost is that
  percentages which don't add up to 100 aren't noticed.
- **How far does "every budget" go?** From 0 to a `max_budget` that the caller chooses, since time
  and memory grow with it. A question about a larger budget fails, and is never guessed at.
- **Should a very long duration, such as a closed road, be cheap under a huge `max_budget`?** It
  isn't: each tick up to it is worked through and stored, by the solver or by `compare`. The
  alternative is to visit and store only the budgets where a chance changes.
- **Which way should rounding err?** Up, so that no budget is larger than it needs to be. The cost
  is that a budget may miss its confidence by up to 10^-18 a tick, unless that confidence is 1.
  Being exact both ways would take fractions that grow with every edge.
- **When are two edges equally good?** When their chances are equal as rounded, to 18 places. So
  rounding can decide between edges that are truly equal, and long shots below 10^-18 all tie.

## Rules that must always hold
1. More time never lowers my chance of arriving.
2. No fixed route gives me a better chance than the policy does, apart from rounding.
3. A node's time ranges cover every budget exactly once.
4. I'm told that it's hopeless exactly when even the luckiest route would be late.
5. If I follow the advice, I get the chance that I was quoted, and no other edge would give me more,
   apart from rounding.
6. The budget that I'm given for a confidence is enough, apart from rounding, and one tick less
   truly isn't.
7. I'm told that I'm certain to arrive only if no bad luck can make me late.

## Other rules
- When edges tie, the one advised for a tick less is kept. If it isn't among them, the one with the
  lowest number wins. So a traveler who is certain to arrive is never sent around in a circle.
- A confidence of 0 gets a budget of 0, even from a node that can never arrive.
- Neighboring time ranges never have the same advice.
- A fixed route may repeat edges, or pass through the destination and come back. It's on time only
  if its last edge ends on time. From the destination itself, the route with no edges is allowed.
