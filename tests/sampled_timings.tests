// Judges the balancer when only some of a class's reports give a mean wait.

import balancer { Report, WeightUnit }
import random
import ./crew { Traffic }
import ./quiet_class { draw_quiet, quiet_draws }
import ./scripted { report, urgent_alone, urgent_and_bulk }
import ./slices { evenly, randomly, two_slices }

test "between mean waits, the measured wait comes from the counts" {
  var balancer = urgent_and_bulk([:limit("urgent", 1s)])
  (counted, idle) = (report(100, 100, 50), report(0, 0, 0))
  timed = Report { ..counted, mean_wait: 200ms }
  expect balancer.update(1s, [timed, idle]).measured_waits[0] == 200ms
  expect balancer.update(1s, [counted, idle]).measured_waits[0] == 500ms
}

test "a mean wait after many periods without one doesn't set an on-time goal aside" {
  var balancer = urgent_and_bulk()
  _ = balancer.update(1s, urgent_alone(41, 40, 1, 0))
  _ = balancer.update(1s, urgent_alone(39, 40, 0, 0))
  (plain, bulk) = (Report { ..report(40, 40, 0), late_count: 1 }, report(0, 0, 0))
  untimed = Report { ..plain, mean_wait: each(none, some(0s)) }
  for _ in 0..500 { _ = balancer.update(1s, [untimed, bulk]) }
  expect balancer.update(1s, [Report { ..plain, mean_wait: 20ms }, bulk]).set_aside.is_empty()
}

test "an on-time goal starves nobody if only some reports give a mean wait" {
  urgent = Traffic { ..evenly(10.0), start: 10ms, deadline: 100ms, timing_gap: each(2, 5) }
  var trial = two_slices([:on_time("urgent", 100ms, 99, 100), :limit("bulk", 2s)])
  outcome = trial.run(300, [urgent, evenly(80.0)], after: 300)
  expect outcome.on_time(0) >= 0.99 and outcome.wait(1) <= 2.0
  expect outcome.mostly_set_aside([])
}

test "a limit starves nobody if only some reports give a mean wait" {
  urgent = Traffic { ..randomly(10.0), timing_gap: each(2, 5) }
  var trial = two_slices([:limit("urgent", 20ms), :limit("bulk", 2s)], each(1..=5))
  outcome = trial.run(300, [urgent, randomly(100.0)], after: 300)
  expect outcome.wait(0) <= 0.02 and outcome.wait(1) <= 2.0
  expect outcome.mostly_set_aside([])
}

test "a quiet and a busy class meet their goals with a mean wait in every report, or in only some" {
  var rng = random.new(each(0..quiet_draws))
  var service = draw_quiet(edit rng, each(WeightUnit.all))
  service.quiet.timing_gap = each(1, 2, 5, 10)
  service.expect_goals_met(service.start())
}
