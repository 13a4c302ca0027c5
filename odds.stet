// Finds how to choose among edges with uncertain travel times, so as to have the best chance of
// meeting a deadline.

pub module
