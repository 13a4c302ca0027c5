#!/bin/sh
# Checks two things that only show from outside the package: a program that adds it can compare
# networks, and can prove that it terminates. It starts in the package's folder.
set -eu

package=$PWD
project=$(mktemp -d)
trap 'rm -rf "$project"' EXIT

cd "$project"
mkdir src
head -n 1 "$package/package.stet" > package.stet
cat > src/main.stet <<'END'
must terminate

import routing/odds { Chance, Edge, Network, Outcome, Policy }

fn main() {
  network = Network(2, [Edge { from: 0, to: 1, outcomes: [Outcome { ticks: 1, weight: 1 }] }])
  policy = Policy(network, 1, 5)
  if policy.network != network { panic("the policy has another network") }
  if policy.compare(0, [0]).route.chance(1) != 1 { panic("the route isn't certain") }
  if Chance.from_text("0.9") != Chance.from_float(0.9) { panic("the confidences differ") }
}
END

stet add "$package" routing/odds
stet prove
stet run src/main.stet
