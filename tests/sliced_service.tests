// Judges the balancer by the waits in a simulated service that gives each of two classes a slice of
// its speed, and wastes a slice that isn't used.

import balancer { Goal }
import ./crew { Traffic }
import ./slices { evenly, randomly, two_slices }
import ./trial { Outcome }

const limits: List<Goal> = [:limit("urgent", 20ms), :limit("bulk", 5s)]

// What happens in periods 61 to 300.
fn outcome_of(urgent: Traffic, bulk: Traffic, seed: Int = 1) -> Outcome {
  var trial = two_slices(limits, seed)
  trial.run(240, [urgent, bulk], after: 60)
}

test "bulk work doesn't pile up while urgent work beats its limit" {
  outcome = outcome_of(randomly(40.0), randomly(95.0), each(1..=10))
  expect outcome.wait(0) <= 0.02
  expect outcome.wait(1) <= 5.0
}

test "when only one limit can be met, it's the more important one" {
  outcome = outcome_of(randomly(40.0), randomly(each(130.0, 200.0)), each(1..=5))
  expect outcome.wait(0) <= 0.02
  expect outcome.always_set_aside(limits[1..])
}

test "rare work keeps the weight for its limit while its class is idle" {
  outcome = outcome_of(evenly(1.0 / each(30.0, 100.0)), evenly(200.0))
  expect outcome.wait(0) <= 0.02
  expect outcome.always_set_aside(limits[1..])
}
