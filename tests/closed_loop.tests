// Runs the balancer against the demo's service, and judges it by the waits that the service timed.

import balancer { Class, Goal }
import ../demo/service { Scheduler, Service }
import ./trial { Outcome, Trial }

// The service completes 200 items of cost 1 in a second.
fn each_service(costs: [F64; 3] = [1.0, 1.0, 1.0]) -> Service {
  Service(each(Scheduler.all), 200.0, costs)
}

// With and without mean waits.
fn each_trial(goals: [Goal], period: Duration = 1s) -> Trial {
  classes = ["urgent", "standard", "bulk"].map(name => Class { name, minimum: 20 })
  Trial(1000, classes, goals, :share, is_timed: each(false, true), period: period)
}

fn Outcome.ratio(self) -> F64 { @wait(1) / @wait(2) }

fn promises(limit: Duration) -> List<Goal> {
  [:limit("urgent", limit), :ratio("standard", "bulk", 1, 2)]
}

test "under overload, urgent work meets its limit and the ratio holds" {
  costs = each([1.0, 1.0, 1.0], [0.5, 0.7, 1.6])
  var trial = each_trial(promises(1s)), service = each_service(costs)
  _ = trial.run_service(edit service, 30, [40.0, 90.0, 90.0])
  outcome = trial.run_service(edit service, 100, [40.0, 90.0, 90.0])
  expect outcome.wait(0) < 1.0 and outcome.ratio().is_near(0.5, 0.03)
  expect outcome.always_set_aside([])
}

test "the limit and the ratio hold with a shorter or a longer period" {
  var trial = each_trial(promises(4s), period: each(250ms, 4s)), service = each_service()
  _ = trial.run_service(edit service, 100, [40.0, 90.0, 90.0])
  outcome = trial.run_service(edit service, 200, [40.0, 90.0, 90.0])
  expect outcome.wait(0) < 4.0 and outcome.ratio().is_near(0.5, 0.03)
  expect outcome.always_set_aside([])
}

test "near capacity, a tight limit and the ratio hold with no backlog building up" {
  var trial = each_trial(promises(100ms)), service = each_service()
  _ = trial.run_service(edit service, 30, [40.0, 70.0, 70.0])
  outcome = trial.run_service(edit service, 300, [40.0, 70.0, 70.0])
  expect outcome.wait(0) < 0.1 and outcome.ratio().is_near(0.5, 0.1)
  expect outcome.wait(2) < 2.0
}

test "goals are set aside as the load grows, and come back when it passes" {
  goals: List<Goal> = [:limit("urgent", 1s), :limit("standard", 2s), :limit("bulk", 5s)]
  var trial = each_trial(goals), service = each_service()
  expect trial.run_service(edit service, 40, [20.0, 30.0, 30.0]).always_set_aside([])

  // There's room for urgent and standard work.
  expect trial.run_service(edit service, 20, [80.0, 90.0, 90.0]).wait(0) < 1.0
  heavy = trial.run_service(edit service, 40, [80.0, 90.0, 90.0])
  expect heavy.always_set_aside(goals[2..]) and heavy.wait(0) < 1.0 and heavy.wait(1) < 2.0

  // There's only room for urgent work.
  expect trial.run_service(edit service, 20, [120.0, 120.0, 30.0]).wait(0) < 1.0
  heavier = trial.run_service(edit service, 20, [120.0, 120.0, 30.0])
  expect heavier.always_set_aside(goals[1..]) and heavier.wait(0) < 1.0

  // The backlogs take about 70 periods to drain.
  expect trial.run_service(edit service, 80, [20.0, 30.0, 30.0]).wait(0) < 1.0
  calm = trial.run_service(edit service, 40, [20.0, 30.0, 30.0])
  expect calm.always_set_aside([]) and calm.wait(2) < 5.0
}

test "urgent work stays within its limit when the service loses half its capacity" {
  var trial = each_trial(promises(1s)), service = each_service()
  _ = trial.run_service(edit service, 30, [60.0, 60.0, 60.0])
  service.capacity = 100.0
  _ = trial.run_service(edit service, 10, [60.0, 60.0, 60.0])
  outcome = trial.run_service(edit service, 60, [60.0, 60.0, 60.0])
  expect outcome.wait(0) < 1.0 and outcome.always_set_aside([])
}

test "under a light load, nothing is set aside" {
  var trial = each_trial(promises(1s) + [:limit("bulk", 5s)]), service = each_service()
  expect trial.run_service(edit service, 300, [10.0, 20.0, 20.0]).always_set_aside([])
}

test "rare urgent work meets its limit amid an overload" {
  var trial = each_trial(promises(300ms)), service = each_service()
  expect trial.run_service(edit service, 300, [0.5, 110.0, 110.0]).wait(0) < 0.3
}

test "under overload, urgent work is on time and the ratio holds" {
  goals: List<Goal> = [:on_time("urgent", 100ms, 95, 100), :ratio("standard", "bulk", 1, 2)]
  var trial = each_trial(goals), service = each_service()
  service.deadline = 100ms
  _ = trial.run_service(edit service, 60, [40.0, 90.0, 90.0])
  outcome = trial.run_service(edit service, 240, [40.0, 90.0, 90.0])
  expect outcome.on_time(0) >= 0.95 and outcome.ratio().is_near(0.5, 0.03)
}

test "urgent work stays on time as other work comes and goes" {
  goals: List<Goal> = [:on_time("urgent", 100ms, 95, 100), :limit("bulk", 1s)]
  var trial = each_trial(goals), service = each_service()
  service.deadline = 100ms
  var late = 0, completions = 0
  for round in 0..8 {
    for (periods, bulk_rate) in [(60, 5.0), (10, 300.0)] {
      tally = trial.run_service(edit service, periods, [40.0, 5.0, bulk_rate]).tallies[0]
      if round < 2 { continue }
      late += tally.late
      completions += tally.completions
    }
  }

  expect F64(completions - late) / F64(completions) >= 0.95
}
