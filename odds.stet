// Finds how to choose among edges with uncertain travel times, so as to have the best chance of
// meeting a deadline.

pub module

must not panic
must terminate

import ./src/chance
import ./src/curve
import ./src/network
import ./src/policy
import ./src/problem
import ./src/schedule

pub type Outcome = network.Outcome
pub type Period = network.Period
pub type Status = network.Status
pub type Edge = network.Edge
pub type Network = network.Network
pub type Policy = policy.Policy
pub type Comparison = policy.Comparison
pub type Advice = schedule.Advice
pub type TimeRange = schedule.TimeRange
pub type Chance = chance.Chance
pub type Curve = curve.Curve
pub type Problem = problem.Problem
