// Judges on-time goals in a simulated service that gives each of two classes a slice of its speed,
// and wastes a slice that isn't used.

import balancer { Goal }
import ./crew { Traffic }
import ./slices { evenly, randomly, two_slices }

const promptly: Goal = :on_time("urgent", 100ms, 95, 100)
const bulk_limit: Goal = :limit("bulk", 5s)

const urgent = Traffic { ..randomly(40.0), deadline: 100ms }

test "in an overload, an on-time goal is met and leaves the rest of the weight" {
  var trial = two_slices([promptly, bulk_limit], each(1..=10), is_timed: each(true, false))
  outcome = trial.run(240, [urgent, randomly(200.0)], after: 60)
  expect outcome.on_time(0) >= 0.95
  expect outcome.mostly_set_aside([bulk_limit]) and outcome.tallies[1].mean_weight >= 500.0

  predicted = outcome.predicted_on_time.filter_map(parts => parts[0]).sum() / 240.0
  expect predicted.is_near(outcome.on_time(0), 0.02)
}

test "an on-time goal and a ratio are met together" {
  var trial = two_slices([promptly, :ratio("urgent", "bulk", 1, 4)], each(1..=10))
  outcome = trial.run(240, [urgent, randomly(100.0)], after: 60)
  expect outcome.on_time(0) >= 0.95
  expect 0.2 <= outcome.wait(0) / outcome.wait(1) <= 0.3
  expect outcome.mostly_set_aside([])
}

test "each of a class's on-time goals has its own place in the order" {
  goals: List<Goal> = [
    :on_time("urgent", 100ms, 80, 100),
    bulk_limit,
    :on_time("urgent", 100ms, 999, 1000),
  ]
  outcome = two_slices(goals, each(1..=10)).run(240, [urgent, randomly(120.0)], after: 60)
  expect outcome.on_time(0) >= 0.8 and outcome.wait(1) <= 5.0
  expect outcome.mostly_set_aside(goals[2..])
}

test "rare work keeps the weight to be on time while its class is idle" {
  goal: Goal = :on_time("urgent", 20ms, 9, 10)
  rare = Traffic { ..evenly(1.0 / 30.0), deadline: 20ms }
  outcome = two_slices([goal, bulk_limit], is_timed: each(true, false))
    .run(240, [rare, evenly(200.0)], after: 60)
  expect outcome.on_time(0) == 1.0
  expect every at, goals in outcome.dormant { goals.has(goal) == (at % 30 != 0) }
  expect outcome.always_set_aside([bulk_limit]) and outcome.tallies[1].mean_weight >= 500.0
}

// A job is turned away if 20 are in the backlog.
fn with_short_queue(traffic: Traffic) -> Traffic { Traffic { ..traffic, room: 19, deadline: 1s } }

test "an on-time goal gets the weight to serve work that would be turned away" {
  var trial = two_slices([:on_time("urgent", 1s, 99, 100), bulk_limit], is_timed: each(true, false))
  outcome = trial.run(240, [with_short_queue(evenly(120.0)), evenly(200.0)], after: 60)
  expect outcome.on_time(0) >= 0.99
  expect outcome.mostly_set_aside([bulk_limit]) and outcome.tallies[1].mean_weight >= 250.0
}

test "a goal that allows for drops is kept, though not all of the work can be served" {
  var trial = two_slices([:on_time("urgent", 1s, 1, 2), bulk_limit], each(1..=3))
  outcome = trial.run(240, [with_short_queue(randomly(260.0)), evenly(200.0)], after: 60)
  expect outcome.on_time(0) >= 0.5
  expect outcome.always_set_aside([bulk_limit]) and outcome.tallies[1].mean_weight >= 150.0
}

test "dropped work counts against an on-time goal, and not against a limit" {
  goals: List<Goal> = [:limit("urgent", 1s), :on_time("urgent", 1s, 99, 100)]
  outcome = two_slices(goals).run(240, [with_short_queue(evenly(300.0)), evenly(5.0)], after: 60)
  expect outcome.always_set_aside(goals[1..])
}

test "late counts overrule a backlog that every report catches just after a batch" {
  batches = Traffic { rate: 100.0, job_size: 1.0, batch: 100, start: 990ms, deadline: 200ms }
  var trial =
    two_slices([:on_time("urgent", 200ms, 95, 100), bulk_limit], is_timed: each(true, false))
  outcome = trial.run(240, [batches, evenly(200.0)], after: 60)
  expect outcome.on_time(0) >= 0.95
  expect outcome.mostly_set_aside([bulk_limit]) and outcome.tallies[1].mean_weight >= 450.0
}

test "after a long calm, a goal is soon met with traffic that's far less even" {
  var trial = two_slices([:on_time("urgent", 1s, 95, 100), bulk_limit], each(1..=3))
  calm = Traffic { ..evenly(20.0), deadline: 1s }
  _ = trial.run(2000, [calm, evenly(20.0)])
  bursty = Traffic { ..calm, batch: 20, is_random: true }
  expect trial.run(240, [bursty, evenly(200.0)], after: 60).on_time(0) >= 0.95
}

const strictly: Goal = :on_time("urgent", 100ms, 99, 100)

test "the weight that one spike or outage drew is given back" {
  var trial = two_slices([strictly, bulk_limit], each(1..=5), is_timed: each(true, false))
  bulk = randomly(200.0)
  _ = trial.run(100, [urgent, bulk])
  _ = trial.run(3, [
    each(Traffic { ..urgent, rate: 180.0 }, Traffic { ..urgent, has_outage: true }),
    bulk,
  ])

  // Urgent needs about 430.
  outcome = trial.run(240, [urgent, bulk], after: 60)
  expect outcome.on_time(0) >= 0.99 and outcome.tallies[0].mean_weight <= 620.0
}

test "spikes that keep coming are planned for" {
  var trial = two_slices([promptly, bulk_limit], each(1..=5))
  var late = 0, completions = 0
  for round in 0..12 {
    for (periods, rate) in [(48, 10.0), (2, 110.0)] {
      tally = trial.run(periods, [Traffic { ..urgent, rate }, evenly(200.0)]).tallies[0]
      if round < 4 { continue }
      late += tally.late
      completions += tally.completions
    }
  }

  expect 20 * late <= completions
}

test "a margin doesn't chase drops that no weight would stop" {
  var trial = two_slices([promptly, bulk_limit], each(1..=3))
  traffic = [Traffic { ..urgent, rejected: 0.015 }, evenly(200.0)]
  outcome = trial.run(240, traffic, after: 600)
  expect outcome.on_time(0) >= 0.95 and outcome.tallies[1].mean_weight >= 500.0
}

test "weight is given back once a slow service speeds up" {
  var trial = two_slices([promptly, bulk_limit], each(1..=3))
  _ = trial.run(100, [Traffic { ..urgent, rate: 2.0, job_size: 300.0 }, evenly(200.0)])
  outcome = trial.run(240, [urgent, evenly(200.0)], after: 60)
  expect outcome.on_time(0) >= 0.95 and outcome.tallies[1].mean_weight >= 450.0
}

test "two classes meet their on-time goals, or else the more important one does" {
  bulk_goal: Goal = :on_time("bulk", 200ms, 95, 100)
  (rate, fits) = each((90.0, true), (130.0, false))
  outcome = two_slices([promptly, bulk_goal], each(1..=5))
    .run(240, [urgent, Traffic { ..randomly(rate), deadline: 200ms }], after: 60)
  expect outcome.on_time(0) >= 0.95 and (outcome.on_time(1) >= 0.95) == fits
  expect outcome.mostly_set_aside(if fits { [] } else { [bulk_goal] })
}
