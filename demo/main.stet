// Getting to the airport in time for a flight. A tick is a minute.

import odds { Advice, Chance, Edge, Network, Outcome, Policy }

table Place | title: Str {
  home      | "home"
  junction  | "the junction"
  airport   | "the airport"
}

data Leg { name: Text, edge: Edge }

// Each row of `times` is a number of minutes, and on how many trips in 100 the leg takes that long.
fn leg(name: Str, from: Place, to: Place, times: [(Int, Int)]) -> Leg {
  outcomes = times.map(((ticks, weight)) => Outcome { ticks, weight })
  Leg { name, edge: Edge { from: Int(from), to: Int(to), outcomes } }
}

const legs: List<Leg> = [
  leg("high street", :home, :junction, [(10, 60), (15, 30), (20, 10)]),
  leg("motorway", :junction, :airport, [(15, 75), (45, 25)]),
  leg("back road", :junction, :airport, [(24, 80), (28, 20)]),
  leg("train", :home, :airport, [(42, 100)]),
]

fn main() {
  network = Network(Place.all.size, legs.map(leg => leg.edge))
  policy = Policy(network, destination: Int(Place.airport), max_budget: 90)

  for place in [Place.home, Place.junction] {
    Console.print("At {place.title}, by minutes left:")
    for range in policy.ranges(Int(place)) {
      Console.print("  {range.first} to {range.last}: {describe(range.advice)}")
    }
  }

  // A route is its edges' positions in the list. The motorway's is the fastest on average.
  by_motorway = policy.compare(Int(Place.home), [0, 1])
  by_back_road = policy.compare(Int(Place.home), [0, 2])
  Console.print("\nLeaving home with 40 minutes, or to be 95% sure:")
  for (name, curve) in [
    ("adapting", by_motorway.policy),
    ("always the motorway", by_motorway.route),
    ("always the back road", by_back_road.route),
  ] {
    needed = curve.budget_for(0.95).map(minutes => "{minutes} minutes") else "over 90 minutes"
    Console.print("  {name}: {percent(curve.chance(40))} on time, or allow {needed}")
  }
}

fn describe(advice: Advice) -> Text {
  match advice {
    :arrived => "you're there"
    :follow(edge) => "take the {legs[edge].name}"
    :hopeless => "hopeless"
    :wait => "wait"
  }
}

fn percent(chance: Chance) -> Text { "{(F64(chance) * 100.0).to_fixed(1)}%" }
