// Judges on-time goals that allow very few misses, such as one in a thousand.

import balancer { Class, Goal }
import random
import ./crew { Traffic }
import ./quiet_class { draw_quiet, quiet_draws }
import ./slices { evenly, randomly, two_slices }
import ./trial { Outcome, Trial }

// What happens in periods 2,001 to 5,000.
fn with_high_part(urgent: Traffic, bulk: Traffic, seed: Int = 1) -> Outcome {
  deadline = urgent.deadline else panic("urgent has a deadline")
  var trial = two_slices([:on_time("urgent", deadline, 999, 1000), :limit("bulk", 5s)], seed)
  trial.run(3000, [urgent, bulk], after: 2000)
}

test "a high part doesn't make a quiet class hold over twice its need" {
  outcome = with_high_part(Traffic { ..evenly(1.0), start: 10ms, deadline: 20ms }, evenly(80.0))
  expect outcome.on_time(0) >= 0.999 and outcome.wait(1) <= 5.0
  expect outcome.mostly_set_aside([]) and outcome.tallies[0].mean_weight <= 500.0
}

test "a high part is still met if the jobs are random, and leaves the rest to a flood" {
  outcome =
    with_high_part(Traffic { ..randomly(5.0), deadline: 100ms }, randomly(200.0), each(1..=3))
  expect outcome.on_time(0) >= 0.999 and outcome.tallies[1].mean_weight >= 400.0
}

test "however high its part, a class with even jobs comes down to twice its need" {
  var rng = random.new(each(0..quiet_draws))
  service = draw_quiet(edit rng, :share)

  // It has 0.5 to 5 jobs in a period, and they need 200 shares.
  seconds = service.period.float_seconds()
  deadline = service.limit / 2
  rate = 0.5 * (10.0).pow(rng.float()) / seconds
  quiet = Traffic { ..service.quiet, rate, is_random: false, deadline }
  traffic = [quiet, Traffic { rate: 5.0 / seconds, job_size: 400.0 * seconds }]

  whole = each(100, 1000, 1_000_000)
  classes = ["quiet", "flood"].map(name => Class { name, minimum: 50 })
  goals: List<Goal> = [:on_time("quiet", deadline, whole - 1, whole), :limit("flood", 1s)]
  var trial = Trial(1000, classes, goals, :share, period: service.period)
  _ = trial.run(max((300.0 / rate / seconds).to_int_clamped(), 100), traffic)

  outcome = trial.run(300, traffic)
  expect outcome.on_time(0) == 1.0 and outcome.tallies[0].mean_weight <= 400.0
}
