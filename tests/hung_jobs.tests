// Judges the balancer when some of a class's jobs never finish, or take so long that they seem to.

import balancer { Balancer, Class, Goal, Report, WeightUnit }
import random
import ./crew { LongJob, Traffic }
import ./quiet_class { draw_quiet, quiet_draws }
import ./scripted { urgent_and_bulk }
import ./slices { evenly, two_slices }
import ./trial { Trial }

const bulk_limit: Goal = :limit("bulk", 1s)
const flooded = Report { arrivals: 200, completions: 100, backlog: 900 }
const only_hung = [Report { arrivals: 0, completions: 0, backlog: 1 }, flooded]

// Urgent's first job hangs, and 50 quick ones overtake it. Then it has no more work for 99 periods.
fn left_with_a_hung_job() -> Balancer {
  var balancer = urgent_and_bulk([:on_time("urgent", 100ms, 9, 10), bulk_limit])
  _ = balancer.update(1s, [Report { arrivals: 1, completions: 0, backlog: 1 }, flooded])

  quick = Report { arrivals: 1, completions: 1, backlog: 1, mean_wait: 1ms, late_count: 0 }
  for _ in 0..50 { _ = balancer.update(1s, [quick, flooded]) }
  for _ in 0..99 { _ = balancer.update(1s, only_hung) }
  balancer
}

test "a class with only a hung job holds just its minimum, isn't idle, and misses nothing" {
  var balancer = left_with_a_hung_job()
  tuning = balancer.update(1s, only_hung)
  expect tuning.weights == [50, 950] and tuning.set_aside == [bulk_limit]
  expect tuning.dormant.is_empty() and tuning.measured_on_time[0] is none
}

test "a class with only a hung job keeps its minimum through a cut" {
  var balancer = left_with_a_hung_job()
  _ = balancer.update(1s, only_hung)
  expect balancer.change_total(200) == [50, 150]

  tuning = balancer.update(1s, only_hung)
  expect tuning.weights == [50, 150] and tuning.set_aside == [bulk_limit]
}

test "one hung job in a quiet class starves nobody" {
  urgent = Traffic {
    ..evenly(1.0),
    start: 10ms,
    is_random: each(false, true),
    has_exact_jobs: true,
  }

  var trial = two_slices([:limit("urgent", 100ms), :limit("bulk", 2s)], each(1..=5))
  _ = trial.run(100, [urgent, evenly(80.0)])

  traffic = [Traffic { ..urgent, hung: 1 }, evenly(80.0)]
  outcome = trial.run(300, traffic, after: 200)
  expect outcome.wait(0) <= 0.1 and outcome.wait(1) <= 2.0
  expect outcome.mostly_set_aside([])
}

test "a quiet and a busy class meet their goals however many jobs hang, and whenever they do" {
  var rng = random.new(each(0..quiet_draws))
  var service = draw_quiet(edit rng, each(WeightUnit.all))
  service.quiet.timing_gap = each(1, 5)
  var trial = service.start()
  for _ in 0..rng.between(1, 3) {
    _ = trial.run(rng.below(3) * rng.below(50), [service.quiet, service.busy])
    service.quiet.hung += (300.0).pow(rng.float() * rng.float()).to_int_clamped()
  }

  service.expect_goals_met(trial)
}

test "a minimum that covers a class's long jobs keeps its quick ones on time in an overload" {
  classes = [Class { name: "urgent", minimum: 20 }, Class { name: "bulk", minimum: 5 }]
  goals: List<Goal> = [:on_time("urgent", 300ms, 9, 10), :limit("bulk", 10s)]
  long_job = LongJob { one_in: 20, job_size: 60.0 }
  traffic = [
    Traffic { rate: 5.0, job_size: 0.05, long_job, deadline: 300ms },
    Traffic { rate: 120.0, job_size: 1.0 },
  ]

  var trial = Trial(100, classes, goals, :worker)
  outcome = trial.run(600, traffic, after: 600)
  expect outcome.on_time(0) == 0.95
  expect outcome.always_set_aside(goals[1..])
}
