// Judges how the balancer recovers from an outage, a cut in the total or a spell of slow jobs.

import balancer { Class, Goal, WeightUnit }
import random
import ./crew { Traffic }
import ./quiet_class { draw_quiet, quiet_draws }
import ./slices { evenly, two_slices }
import ./trial { Trial }

// An outage that holds up a quiet class's work, beside a flood that could use all the weight.
data Drawn {
  quiet: Traffic,
  limit: Duration,
  unit: WeightUnit,
  is_timed: Bool,
  period: Duration,
  periods_before: Int,
  outage_periods: Int,
}

// Some quick jobs arrive at the start of each period. They stop during the outage or soon after it.
fn draw(seed: Int, unit: WeightUnit, is_timed: Bool) -> Drawn {
  var rng = random.new(seed)
  period = rng.between(250, 4000) * 1ms
  periods_before = if rng.chance(0.2) { 0 } else { rng.between(1, 30) }
  outage_periods = (40.0).pow(rng.float()).to_int_clamped()
  batch = rng.between(1, 4)
  quiet = Traffic {
    rate: F64(batch) / period.float_seconds(),
    job_size: 0.2 * period.float_seconds() * rng.float(),
    batch,
    stop: period * (periods_before + rng.below(outage_periods + 3)),
  }

  limit = period * (300.0).pow(rng.float()).to_int_clamped() / 10
  Drawn { quiet, limit, unit, is_timed, period, periods_before, outage_periods }
}

// How many jobs the flood completes in 50 periods, starting 60 after the time for the outage.
fn Drawn.flood_served(self, goal: Goal, has_outage: Bool) -> F64 {
  seconds = @period.float_seconds()
  flood = Traffic { rate: 120.0 / seconds, job_size: seconds }
  classes = ["quiet", "flood"].map(name => Class { name, minimum: 2 })
  goals: List<Goal> = [goal, :limit("flood", @period)]
  var trial = Trial(100, classes, goals, @unit, is_timed: @is_timed, period: @period)
  _ = trial.run(@periods_before, [@quiet, flood])
  _ = trial.run(@outage_periods, [Traffic { ..@quiet, has_outage }, flood])
  _ = trial.run(60, [@quiet, flood])
  F64(trial.run(50, [@quiet, flood]).tallies[1].completions)
}

test "once an outage is well over, other work is served as if it had never happened" {
  service = draw(each(0..40), each(WeightUnit.all), each(true, false))
  goal: Goal = :limit("quiet", service.limit)
  expect service.flood_served(goal, has_outage: true)
    >= 0.99 * service.flood_served(goal, has_outage: false)
}

test "an on-time goal gives back the weight that an outage drew by delaying or dropping work" {
  var service = draw(each(0..40), each(WeightUnit.all), each(true, false))
  service.quiet.deadline = service.limit
  service.quiet.patience = each(none, some(service.period / 2), some(service.period * 3))
  goal: Goal = :on_time("quiet", service.limit, 9, 10)

  // The jobs that the outage took would have shown how little the class needs. So it may hold as
  // much as if its work had stopped sooner.
  var stopped = copy service
  stopped.quiet.stop = service.period * (service.periods_before - 1)
  unharmed = min(
    service.flood_served(goal, has_outage: false),
    stopped.flood_served(goal, has_outage: false),
  )
  expect service.flood_served(goal, has_outage: true) >= 0.99 * unharmed
}

test "an idle class doesn't keep the weight that an outage drew" {
  (urgent, bulk) = (Traffic { ..evenly(1.0), stop: 20s }, evenly(120.0))
  var trial = two_slices([:limit("urgent", 5s), :limit("bulk", 5s)])
  _ = trial.run(20, [urgent, bulk])
  _ = trial.run(15, [Traffic { ..urgent, has_outage: true }, bulk])
  expect trial.run(165, [urgent, bulk]).wait(0).is_near(15.0, 0.1)

  outcome = trial.run(100, [urgent, bulk])
  expect outcome.wait(1) <= 5.0
  expect outcome.always_set_aside([])
}

test "a rare and a busy class come to meet their limits after a short outage or cut" {
  traffic = each(
    [Traffic { ..evenly(0.5), start: 900ms }, evenly(60.0)],
    [Traffic { ..evenly(0.5), start: 500ms }, evenly(60.0)].map(one => Traffic {
      ..one,
      changes_speed: true,
    }),
  )

  var trial = two_slices([:limit("urgent", 50ms), :limit("bulk", 1s)], minimum: 1)
  _ = trial.run(100, traffic)
  has_outage = each(true, false)
  if not has_outage { trial.change_total(100) }
  _ = trial.run(10, traffic.map(one => Traffic { ..one, has_outage }))
  trial.change_total(1000)
  outcome = trial.run(300, traffic, after: 190)
  expect outcome.wait(0) <= 0.05 and outcome.wait(1) <= 1.0
  expect outcome.mostly_set_aside([])
}

test "a quiet and a busy class meet their goals after an outage or a cut, even one at the start" {
  var rng = random.new(each(0..quiet_draws))
  var service = draw_quiet(edit rng, each(WeightUnit.all))

  // An idle class may be left with its minimum, so this one is idle between most of its jobs.
  service.quiet.rate = 1.0 / (1.0 + 3.0 * rng.float()) / service.period.float_seconds()
  service.quiet.changes_speed = rng.chance(0.5)
  service.quiet.has_exact_jobs = rng.chance(0.7)
  traffic = [service.quiet, service.busy]
  var trial = service.start()
  _ = trial.run(each(0, 100), traffic)

  has_outage = each(true, false)
  if not has_outage { trial.change_total(service.total / rng.between(4, 10)) }
  _ = trial.run(rng.between(3, 40), traffic.map(one => Traffic { ..one, has_outage }))
  trial.change_total(service.total)
  service.expect_goals_met(trial)
}

test "a rare class is on time again after a spell of slow jobs" {
  urgent = Traffic { ..evenly(1.0 / 7.0), start: 500ms, deadline: 20ms, changes_speed: true }
  var trial = two_slices([:on_time("urgent", 20ms, 9, 10), :limit("bulk", 1s)])
  _ = trial.run(100, [urgent, evenly(60.0)])
  _ = trial.run(40, [Traffic { ..urgent, job_size: 50.0 }, evenly(60.0)])
  outcome = trial.run(500, [urgent, evenly(60.0)], after: 1000)
  expect outcome.on_time(0) >= 0.9 and outcome.wait(1) <= 1.0
}
