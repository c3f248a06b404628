// Draws a class with little work and a tight goal, and runs it beside a busy one. A fixed split
// meets both goals with room to spare, so the balancer has to, whatever misleads it.

import balancer { Class, Goal, WeightUnit }
import random
import ./crew { Traffic }
import ./trial { Trial }

pub const quiet_draws = 30

pub data QuietService {
  quiet: Traffic,
  busy: Traffic,
  // The quiet class has an on-time goal of 9/10 if it has a deadline, and otherwise this limit.
  limit: Duration,
  minimum: Int,
  total: Int,
  unit: WeightUnit,
  period: Duration,
  seed: Int,
}

// The quiet class has from one job in four periods to 20 in each. Its goal needs about a quarter of
// the shares, or a few workers. The busy class needs 40% of either.
pub fn draw_quiet(edit rng: random.Rng, unit: WeightUnit) -> QuietService {
  period = rng.between(250, 4000) * 1ms
  seconds = period.float_seconds()
  total = if unit is :share { 1000 } else { 100 }
  job = period * rng.between(2, 10) / 1000
  is_random = rng.chance(0.5)
  quiet = Traffic {
    rate: 0.25 * (80.0).pow(rng.float()) / seconds,
    job_size: job.float_seconds() * if unit is :share { 200.0 } else { 1.0 },
    is_random,
    start: period * rng.below(1000) / 1000,
    deadline: if rng.chance(0.5) {
      some(job * if is_random { 4 } else { 2 })
    } else {
      none
    },
  }

  busy = Traffic { rate: 40.0 / seconds, job_size: 0.01 * F64(total) * seconds }
  minimum = if rng.chance(0.5) { 1 } else { total / 20 }
  QuietService { quiet, busy, limit: job * 2, minimum, total, unit, period, seed: rng.below(1000) }
}

pub fn QuietService.start(self) -> Trial {
  classes = ["quiet", "busy"].map(name => Class { name, minimum: @minimum })
  goal: Goal = if @quiet.deadline is some(deadline) {
    :on_time("quiet", deadline, 9, 10)
  } else {
    :limit("quiet", @limit)
  }

  Trial(@total, classes, [goal, :limit("busy", @period * 3)], @unit, @seed, period: @period)
}

// Judges the 400 periods that follow the next 300.
pub fn QuietService.expect_goals_met(self, take trial: Trial) {
  outcome = trial.run(400, [@quiet, @busy], after: 300)
  if @quiet.deadline is none {
    expect outcome.wait(0) <= @limit.float_seconds()
  } else {
    expect outcome.on_time(0) >= 0.9
  }

  expect outcome.wait(1) <= 3.0 * @period.float_seconds()
  expect outcome.mostly_set_aside([])
}
