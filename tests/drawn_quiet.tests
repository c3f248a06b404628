// Draws a class with little work and a tight goal, and runs it beside a busy one. A fixed split
// meets both goals with room to spare, so the balancer has to, whatever misleads it.

import balancer { Class, Goal, WeightUnit }
import random
import ./crew { Traffic }
import ./trial { Trial }

const draw_count = 30

data Drawn {
  quiet: Traffic,
  busy: Traffic,
  // The quiet class has an on-time goal of 9/10 if it has a deadline, and otherwise this limit.
  limit: Duration,
  minimum: Int,
  total: Int,
  unit: WeightUnit,
  period: Duration,
  seed: Int,
}

// The quiet class has from one job in four periods to 20 in each. Its goal needs about a quarter of
// the shares, or a few workers. The busy class needs 40% of either.
fn draw(edit rng: random.Rng, unit: WeightUnit) -> Drawn {
  period = rng.between(250, 4000) * 1ms
  seconds = period.float_seconds()
  total = if unit is :share { 1000 } else { 100 }
  job = period * rng.between(2, 10) / 1000
  is_random = rng.chance(0.5)
  quiet = Traffic {
    rate: 0.25 * (80.0).pow(rng.float()) / seconds,
    job_size: job.float_seconds() * if unit is :share { 200.0 } else { 1.0 },
    is_random,
    start: period * rng.below(1000) / 1000,
    deadline: if rng.chance(0.5) {
      some(job * if is_random { 4 } else { 2 })
    } else {
      none
    },
  }

  busy = Traffic { rate: 40.0 / seconds, job_size: 0.01 * F64(total) * seconds }
  minimum = if rng.chance(0.5) { 1 } else { total / 20 }
  Drawn { quiet, busy, limit: job * 2, minimum, total, unit, period, seed: rng.below(1000) }
}

fn Drawn.start(self) -> Trial {
  classes = ["quiet", "busy"].map(name => Class { name, minimum: @minimum })
  goal: Goal = if @quiet.deadline is some(deadline) {
    :on_time("quiet", deadline, 9, 10)
  } else {
    :limit("quiet", @limit)
  }

  Trial(@total, classes, [goal, :limit("busy", @period * 3)], @unit, @seed, period: @period)
}

// Judges the 400 periods that follow the next 300.
fn Drawn.expect_goals_met(self, take trial: Trial) {
  outcome = trial.run(400, [@quiet, @busy], after: 300)
  if @quiet.deadline is none {
    expect outcome.wait(0) <= @limit.float_seconds()
  } else {
    expect outcome.on_time(0) >= 0.9
  }

  expect outcome.wait(1) <= 3.0 * @period.float_seconds()
  expect outcome.mostly_set_aside([])
}

test "both goals are met with a mean wait in every report, or in only some" {
  var rng = random.new(each(0..draw_count))
  var service = draw(edit rng, each(WeightUnit.all))
  service.quiet.timing_gap = each(1, 2, 5, 10)
  service.expect_goals_met(service.start())
}

test "both goals are met however many jobs hang, and whenever they do" {
  var rng = random.new(each(0..draw_count))
  var service = draw(edit rng, each(WeightUnit.all))
  service.quiet.timing_gap = each(1, 5)
  var trial = service.start()
  for _ in 0..rng.between(1, 3) {
    _ = trial.run(rng.below(3) * rng.below(50), [service.quiet, service.busy])
    service.quiet.hung += (300.0).pow(rng.float() * rng.float()).to_int_clamped()
  }

  service.expect_goals_met(trial)
}

test "both goals come to be met after an outage or a cut, even one at the start" {
  var rng = random.new(each(0..draw_count))
  var service = draw(edit rng, each(WeightUnit.all))

  // An idle class may be left with its minimum, so this one is idle between most of its jobs.
  service.quiet.rate = 1.0 / (1.0 + 3.0 * rng.float()) / service.period.float_seconds()
  service.quiet.changes_speed = rng.chance(0.5)
  service.quiet.has_exact_jobs = rng.chance(0.7)
  traffic = [service.quiet, service.busy]
  var trial = service.start()
  _ = trial.run(each(0, 100), traffic)

  has_outage = each(true, false)
  if not has_outage { trial.change_total(service.total / rng.between(4, 10)) }
  _ = trial.run(rng.between(3, 40), traffic.map(one => Traffic { ..one, has_outage }))
  trial.change_total(service.total)
  service.expect_goals_met(trial)
}

test "however high its part, a class with even jobs comes down to twice its need" {
  var rng = random.new(each(0..draw_count))
  service = draw(edit rng, :share)

  // It has 0.5 to 5 jobs in a period, and they need 200 shares.
  seconds = service.period.float_seconds()
  deadline = service.limit / 2
  rate = 0.5 * (10.0).pow(rng.float()) / seconds
  quiet = Traffic { ..service.quiet, rate, is_random: false, deadline }
  traffic = [quiet, Traffic { rate: 5.0 / seconds, job_size: 400.0 * seconds }]

  whole = each(100, 1000, 1_000_000)
  classes = ["quiet", "flood"].map(name => Class { name, minimum: 50 })
  goals: List<Goal> = [:on_time("quiet", deadline, whole - 1, whole), :limit("flood", 1s)]
  var trial = Trial(1000, classes, goals, :share, period: service.period)
  _ = trial.run(max((300.0 / rate / seconds).to_int_clamped(), 100), traffic)

  outcome = trial.run(300, traffic)
  expect outcome.on_time(0) == 1.0 and outcome.tallies[0].mean_weight <= 400.0
}
