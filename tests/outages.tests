// Draws outages that hold up a quiet class's work, and runs it beside a flood that could use all
// the weight.

import balancer { Class, Goal, WeightUnit }
import random
import ./crew { Traffic }
import ./trial { Trial }

data Drawn {
  quiet: Traffic,
  limit: Duration,
  unit: WeightUnit,
  is_timed: Bool,
  period: Duration,
  periods_before: Int,
  outage_periods: Int,
}

// Some quick jobs arrive at the start of each period. They stop during the outage or soon after it.
fn draw(seed: Int, unit: WeightUnit, is_timed: Bool) -> Drawn {
  var rng = random.new(seed)
  period = rng.between(250, 4000) * 1ms
  periods_before = if rng.chance(0.2) { 0 } else { rng.between(1, 30) }
  outage_periods = (40.0).pow(rng.float()).to_int_clamped()
  batch = rng.between(1, 4)
  quiet = Traffic {
    rate: F64(batch) / period.float_seconds(),
    job_size: 0.2 * period.float_seconds() * rng.float(),
    batch,
    stop: period * (periods_before + rng.below(outage_periods + 3)),
  }

  limit = period * (300.0).pow(rng.float()).to_int_clamped() / 10
  Drawn { quiet, limit, unit, is_timed, period, periods_before, outage_periods }
}

// How many jobs the flood completes in 50 periods, starting 60 after the time for the outage.
fn Drawn.flood_served(self, goal: Goal, has_outage: Bool) -> F64 {
  seconds = @period.float_seconds()
  flood = Traffic { rate: 120.0 / seconds, job_size: seconds }
  classes = ["quiet", "flood"].map(name => Class { name, minimum: 2 })
  goals: List<Goal> = [goal, :limit("flood", @period)]
  var trial = Trial(100, classes, goals, @unit, is_timed: @is_timed, period: @period)
  _ = trial.run(@periods_before, [@quiet, flood])
  _ = trial.run(@outage_periods, [Traffic { ..@quiet, has_outage }, flood])
  _ = trial.run(60, [@quiet, flood])
  F64(trial.run(50, [@quiet, flood]).tallies[1].completions)
}

test "once an outage is well over, other work is served as if it had never happened" {
  service = draw(each(0..40), each(WeightUnit.all), each(true, false))
  goal: Goal = :limit("quiet", service.limit)
  expect service.flood_served(goal, has_outage: true)
    >= 0.99 * service.flood_served(goal, has_outage: false)
}

test "so it is beside an on-time goal, whether the outage held up its work or dropped it" {
  var service = draw(each(0..40), each(WeightUnit.all), each(true, false))
  service.quiet.deadline = service.limit
  service.quiet.patience = each(none, some(service.period / 2), some(service.period * 3))
  goal: Goal = :on_time("quiet", service.limit, 9, 10)

  // The jobs that the outage took would have shown how little the class needs. So it may hold as
  // much as if its work had stopped sooner.
  var stopped = copy service
  stopped.quiet.stop = service.period * (service.periods_before - 1)
  unharmed = min(
    service.flood_served(goal, has_outage: false),
    stopped.flood_served(goal, has_outage: false),
  )
  expect service.flood_served(goal, has_outage: true) >= 0.99 * unharmed
}
