# Notes

## Open questions about the spec
None.

## Rules that must always hold
All of these hold with periods, with waiting allowed, and for answers above the largest budget.

1. More time never lowers my chance of arriving.
2. No fixed route gives me a better chance than the policy does, apart from rounding.
3. A node's time ranges cover every budget up to the largest exactly once.
4. I'm told that it's hopeless exactly when even the luckiest route would be late.
5. If I follow the advice, I get the chance that I was quoted, and neither another edge nor waiting
   would give me more, apart from rounding.
6. The budget that I'm given for a confidence is enough, apart from rounding, and one tick less
   truly isn't.
7. I'm told that I'm certain to arrive only if no bad luck can make me late.
8. I'm never sent onto an edge while it's closed.
9. If I'm told to wait, that costs me none of my quoted chance, and the waiting ends with an edge to
   take.
10. If I'm answered at all, my advice and my chance don't depend on which largest budget was chosen.
11. No text and no number that I offer to `Chance.from_text` or `Chance.from_float` stops my program.

## Other rules
- An edge's periods come in any order, include both their ends, and don't repeat. Each has its own
  table or is closed. Outside them the edge has its ordinary table, or is closed. Only the tick at
  which I enter the edge counts.
- With a budget of B left, the clock reads the deadline minus B. A reading below the smallest Int is
  outside every period.
- Of the choices that give the best chance, I'm advised the edge that this node last advised at a
  smaller budget, skipping over waits. Failing that I'm told to wait, and failing that to take the
  edge with the lowest number. So if I'm certain to arrive, I'm never sent around in a circle.
- Above the largest budget, the rule for ties goes on. So I'm advised the edge that this node last
  advised, or to wait if it's closed just then, or so slow that it would cost some of my chance.
- Above the largest budget, I'm refused wherever more time may raise my chance, or the chance at a
  node that I could get to. A fixed route goes by its own chance.
- Above the largest budget, I'm always answered if I'm certain at the largest, or if it's truly
  hopeless. Once I've been answered, I'm never refused further along the advised way.
- `Problem` may gain kinds, and `Edge` may gain fields. No kind of problem is taken away.
- An edge that's closed outside its periods may keep an ordinary table, which is checked and never
  used.
- A period that ends before it starts, shares a tick with another of its edge, or has a bad or empty
  table is refused. So is a policy with no deadline, if any edge has a period. An edge that's always
  closed needs no deadline.
- A confidence's text may have a sign or an exponent, as in "+.5" or "5e-1", but no spaces or comma.
  Minus zero is 0. One that's both out of range and too precise is refused for its range.
- A confidence of 0 gets a budget of 0, even from a node that can never arrive.
- Neighboring time ranges never have the same advice.
- A fixed route may repeat edges, or pass through the destination and come back. It's on time only
  if its last edge ends on time. From the destination itself, the route with no edges is allowed.
- A fixed route has the policy's deadline, and waits before each edge whenever that helps. It may
  use an edge that's closed, even if that makes its chance 0.
