// Networks that several test files use.

import odds { Edge, Outcome }

// Each row of the table is a number of ticks and its weight.
pub fn edge(from: Int, to: Int, rows: [(Int, Int)]) -> Edge {
  Edge { from, to, outcomes: rows.map(((ticks, weight)) => Outcome { ticks, weight }) }
}
