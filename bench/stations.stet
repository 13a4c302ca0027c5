// Solves a network whose node numbers are station codes, so that no edge touches most of them.
// Argument: the largest budget.

import odds { Edge, Network, Outcome, Policy }

const start = 8_500_000
const destination = 8_500_010

fn ranges(policy: Policy, node: Int) -> Text {
  policy.ranges(node).map(range => "{range.first}-{range.last} {range.advice}").join(", ")
}

fn main() -> u8 {
  [some(max_budget)] = Env.args().map(arg => arg.to_int()) else {
    Log.line("usage: stations MAX_BUDGET")
    return 2
  }

  outcomes: List<Outcome> = [Outcome { ticks: 55, weight: 9 }, Outcome { ticks: 600, weight: 1 }]
  network = Network(destination + 1, [Edge { from: start, to: destination, outcomes }])
  policy = Policy(network, destination, max_budget)
  chance = policy.chance(start, max_budget - 1)
  Console.print("{ranges(policy, start)}; {chance}; {ranges(policy, start - 1)}")
  0
}
