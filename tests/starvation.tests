// Runs a quiet class beside a busy one, in services where a fixed split would serve both.

import balancer { Goal }
import ./crew { Traffic }
import ./slices { evenly, randomly, two_slices }
import ./trial { Outcome }

test "an on-time goal starves nobody if only some reports give a mean wait" {
  urgent = Traffic { ..evenly(10.0), start: 10ms, deadline: 100ms, timing_gap: each(2, 5) }
  var trial = two_slices([:on_time("urgent", 100ms, 99, 100), :limit("bulk", 2s)])
  outcome = trial.run(300, [urgent, evenly(80.0)], after: 300)
  expect outcome.on_time(0) >= 0.99 and outcome.wait(1) <= 2.0
  expect outcome.mostly_set_aside([])
}

test "a limit starves nobody if only some reports give a mean wait" {
  urgent = Traffic { ..randomly(10.0), timing_gap: each(2, 5) }
  var trial = two_slices([:limit("urgent", 20ms), :limit("bulk", 2s)], each(1..=5))
  outcome = trial.run(300, [urgent, randomly(100.0)], after: 300)
  expect outcome.wait(0) <= 0.02 and outcome.wait(1) <= 2.0
  expect outcome.mostly_set_aside([])
}

test "one hung job in a quiet class starves nobody" {
  urgent = Traffic {
    ..evenly(1.0),
    start: 10ms,
    is_random: each(false, true),
    has_exact_jobs: true,
  }

  var trial = two_slices([:limit("urgent", 100ms), :limit("bulk", 2s)], each(1..=5))
  _ = trial.run(100, [urgent, evenly(80.0)])

  traffic = [Traffic { ..urgent, hung: 1 }, evenly(80.0)]
  outcome = trial.run(300, traffic, after: 200)
  expect outcome.wait(0) <= 0.1 and outcome.wait(1) <= 2.0
  expect outcome.mostly_set_aside([])
}

test "both limits come to be met after a short outage or cut" {
  traffic = each(
    [Traffic { ..evenly(0.5), start: 900ms }, evenly(60.0)],
    [Traffic { ..evenly(0.5), start: 500ms }, evenly(60.0)].map(one => Traffic {
      ..one,
      changes_speed: true,
    }),
  )

  var trial = two_slices([:limit("urgent", 50ms), :limit("bulk", 1s)], minimum: 1)
  _ = trial.run(100, traffic)
  has_outage = each(true, false)
  if not has_outage { trial.change_total(100) }
  _ = trial.run(10, traffic.map(one => Traffic { ..one, has_outage }))
  trial.change_total(1000)
  outcome = trial.run(300, traffic, after: 190)
  expect outcome.wait(0) <= 0.05 and outcome.wait(1) <= 1.0
  expect outcome.mostly_set_aside([])
}

// What happens in periods 2,001 to 5,000.
fn with_high_part(urgent: Traffic, bulk: Traffic, seed: Int = 1) -> Outcome {
  deadline = urgent.deadline else panic("urgent has a deadline")
  var trial = two_slices([:on_time("urgent", deadline, 999, 1000), :limit("bulk", 5s)], seed)
  trial.run(3000, [urgent, bulk], after: 2000)
}

test "a high part doesn't make a quiet class hold over twice its need" {
  outcome = with_high_part(Traffic { ..evenly(1.0), start: 10ms, deadline: 20ms }, evenly(80.0))
  expect outcome.on_time(0) >= 0.999 and outcome.wait(1) <= 5.0
  expect outcome.mostly_set_aside([]) and outcome.tallies[0].mean_weight <= 500.0
}

test "a high part is still met if the jobs are random, and leaves the rest to a flood" {
  outcome =
    with_high_part(Traffic { ..randomly(5.0), deadline: 100ms }, randomly(200.0), each(1..=3))
  expect outcome.on_time(0) >= 0.999 and outcome.tallies[1].mean_weight >= 400.0
}

test "a rare class is on time again after a spell of slow jobs" {
  urgent = Traffic { ..evenly(1.0 / 7.0), start: 500ms, deadline: 20ms, changes_speed: true }
  var trial = two_slices([:on_time("urgent", 20ms, 9, 10), :limit("bulk", 1s)])
  _ = trial.run(100, [urgent, evenly(60.0)])
  _ = trial.run(40, [Traffic { ..urgent, job_size: 50.0 }, evenly(60.0)])
  outcome = trial.run(500, [urgent, evenly(60.0)], after: 1000)
  expect outcome.on_time(0) >= 0.9 and outcome.wait(1) <= 1.0
}
