// Judges on-time goals in a simulated pool of 100 workers.

import balancer { Class, Goal }
import ./crew { Traffic }
import ./trial { Trial }

const limits: List<Goal> = [:limit("standard", 2s), :limit("bulk", 5s)]

fn pool_jobs(rate: F64) -> Traffic {
  Traffic { rate, job_size: 0.2, is_random: true, is_service_timed: true }
}

fn within(deadline: Duration) -> Goal { :on_time("urgent", deadline, 95, 100) }

// Each of five runs, with and without mean waits.
fn each_trial(goal: Goal) -> Trial {
  classes = ["urgent", "standard", "bulk"].map(name => Class { name, minimum: 5 })
  Trial(100, classes, [goal] + limits, :worker, seed: each(1..=5), is_timed: each(true, false))
}

// The traffic of all three classes. Standard work keeps 20 workers busy.
fn beside_others(urgent: Traffic, bulk_rate: F64) -> List<Traffic> {
  [urgent, pool_jobs(100.0), pool_jobs(bulk_rate)]
}

test "in an overload, an on-time goal is met and leaves the rest of the workers" {
  var trial = each_trial(within(800ms))
  outcome =
    trial.run(240, beside_others(Traffic { ..pool_jobs(100.0), deadline: 800ms }, 400.0), after: 60)
  expect outcome.on_time(0) >= 0.95 and outcome.wait(1) <= 2.0
  expect outcome.mostly_set_aside(limits[1..]) and outcome.tallies[2].mean_weight >= 45.0
}

// Even with no queue, only 78% of these would be on time.
const too_slow = Traffic { ..pool_jobs(100.0), deadline: 300ms }

test "a goal that too many jobs are too long for is set aside, and others get the workers" {
  var trial = each_trial(within(300ms))
  outcome = trial.run(240, beside_others(too_slow, 200.0), after: 60)
  expect outcome.mostly_set_aside([within(300ms)] + limits)
  expect outcome.on_time(0) >= 0.7 and outcome.wait(1) < 1.0 and outcome.wait(2) < 1.0
}

test "a goal with overlong jobs keeps no workers from a flood, and is back once they're quick" {
  var trial = each_trial(within(300ms))
  slow = trial.run(240, beside_others(too_slow, 400.0), after: 60)
  expect slow.always_set_aside([within(300ms)] + limits) and slow.tallies[0].mean_weight <= 25.0

  quick = trial.run(240, beside_others(Traffic { ..too_slow, job_size: 0.07 }, 500.0), after: 60)
  expect quick.on_time(0) >= 0.95 and quick.mostly_set_aside(limits[1..])
}

test "a batch's queueing isn't taken for jobs that are too long" {
  var trial = each_trial(within(160ms))
  batches = Traffic {
    rate: 100.0,
    job_size: 0.05,
    batch: 100,
    start: each(0s, 990ms),
    is_service_timed: each(true, false),
    deadline: 160ms,
  }

  outcome = trial.run(240, beside_others(batches, 400.0), after: 60)
  expect outcome.on_time(0) >= 0.95 and outcome.mostly_set_aside(limits[1..])
}

test "a pool with no queue gets the workers that it needs to drop little" {
  var trial = each_trial(within(2s))
  urgent = Traffic { ..pool_jobs(50.0), deadline: 2s, patience: 0s, batch: each(1, 5) }
  outcome = trial.run(240, beside_others(urgent, 400.0), after: 60)
  expect outcome.on_time(0) >= 0.95 and outcome.mostly_set_aside(limits[1..])
}

test "a pool with no queue soon meets a goal that allows very few drops" {
  var trial = each_trial(:on_time("urgent", 3s, 998, 1000))
  urgent = Traffic { ..pool_jobs(100.0), deadline: 3s, patience: 0s }
  expect trial.run(240, beside_others(urgent, 400.0), after: 60).on_time(0) >= 0.998
}

test "a ratio only slows a class as far as its on-time goal allows" {
  (deadline, may_queue) = each((3s, true), (800ms, false))
  classes = ["urgent", "standard", "bulk"].map(name => Class { name, minimum: 5 })
  goals: List<Goal> = [within(deadline), :ratio("urgent", "standard", 5, 1)]
  var trial = Trial(100, classes, goals, :worker, seed: each(1..=3))
  outcome =
    trial.run(240, beside_others(Traffic { ..pool_jobs(100.0), deadline }, 100.0), after: 60)
  expect outcome.on_time(0) >= 0.95
  expect (outcome.wait(0) > 4.0 * outcome.wait(1)) == may_queue
}
