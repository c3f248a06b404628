// Draws traffic whose counts give a false picture of its waits, and runs it beside an ordinary
// class and a flood. The limits come from a fixed split, so the service is known to be able to meet
// them.

import balancer { Class, Goal, WeightUnit }
import random
import ./crew { Traffic }
import ./trial { Outcome, Trial }

const draw_count = 20
const names: List<Text> = ["odd", "ordinary", "flood"]

// Each class's weight in the fixed split.
const fixed_weight = 40

data Setting { odd: Traffic, unit: WeightUnit, is_timed: Bool, period: Duration, seed: Int }

// In the fixed split, the odd class can complete 50 to 150 jobs in a period, and that many arrive.
fn draw(edit rng: random.Rng, unit: WeightUnit) -> Setting {
  period = rng.between(250, 4000) * 1ms
  rate = F64(rng.between(50, 150)) / period.float_seconds()
  odd = Traffic { rate, job_size: F64(fixed_weight) / rate }
  Setting { odd, unit, is_timed: true, period, seed: rng.below(1000) }
}

fn Setting.outcome(self, minimum: Int, goals: [Goal]) -> Outcome {
  rate = 50.0 / @period.float_seconds()
  ordinary = Traffic { rate, job_size: 0.6 * F64(fixed_weight) / rate }
  flood = Traffic { rate, job_size: 4.0 * F64(fixed_weight) / rate }

  classes = names.map(name => Class { name, minimum })
  var trial = Trial(3 * fixed_weight, classes, goals, @unit, @seed, @is_timed, @period)
  trial.run(100, [@odd, ordinary, flood], after: 100)
}

// The odd class's wait in the fixed split, times `slack`.
fn Setting.limit(self, slack: F64) -> Duration {
  wait = @outcome(fixed_weight, []).wait(0)
  Duration.from_float_seconds(slack * wait) else panic("the odd class completes work")
}

// The ordinary class's limit is one period.
fn Setting.balanced(self, limit: Duration) -> Outcome {
  @outcome(2, [:limit("odd", limit), :limit("ordinary", @period)])
}

fn Setting.expect_limits_met(self, limit: Duration) {
  outcome = @balanced(limit)
  expect outcome.wait(0) <= limit.float_seconds()
  expect outcome.wait(1) <= @period.float_seconds()
}

test "the limits are met however much work is turned away or expires" {
  var rng = random.new(each(0..draw_count))
  var setting = draw(edit rng, each(WeightUnit.all))
  setting.odd.rate *= (20.0).pow(rng.float())
  setting.odd.is_random = rng.chance(0.5)
  if each(true, false) {
    setting.odd.room = rng.between(10, 300)
    setting.is_timed = rng.chance(0.5)
  } else {
    setting.odd.patience = setting.period * rng.between(2, 30) / 10
  }

  setting.expect_limits_met(setting.limit(1.5))
}

// Each period's jobs arrive together, at the same point in every period. The fixed split clears
// them in 5% to 80% of a period.
fn each_batched(unit: WeightUnit) -> Setting {
  var rng = random.new(each(0..draw_count))
  var setting = draw(edit rng, unit)
  batch = (100.0 * (15.0).pow(rng.float())).to_int_clamped()
  rate = F64(batch) / setting.period.float_seconds()
  job_size = 0.05 * (16.0).pow(rng.float()) * F64(fixed_weight) / rate
  start = setting.period * each(1, 50, 99) / 100
  setting.odd = Traffic { rate, job_size, batch, start }
  setting
}

test "with shares, the limits are met wherever in the period a batch arrives" {
  setting = each_batched(:share)
  setting.expect_limits_met(setting.limit(1.5))
}

test "with workers and their time in service, the limits are met wherever a batch arrives" {
  var setting = each_batched(:worker)
  setting.odd.is_service_timed = true
  limit = setting.limit(each(1.1, 1.5))
  outcome = setting.balanced(limit)
  expect outcome.wait(0) <= limit.float_seconds()
  expect outcome.wait(1) <= setting.period.float_seconds()
  expect outcome.always_set_aside([])
}

// Without the time in service, a batch's queueing looks like slow jobs. So a limit may be set aside
// though the fixed split meets it.
test "with workers, a batch's limit is met or else set aside" {
  setting = each_batched(:worker)
  limit = setting.limit(1.5)
  outcome = setting.balanced(limit)

  // Predictions aren't corrected while queueing seems to be under 5% of a job's time. They can then
  // be a few tenths of a percent short.
  expect outcome.wait(0) <= 1.01 * limit.float_seconds()
    or outcome.set_aside.all(goals => goals.has(:limit("odd", limit)))
}

test "the limits are met with batches or expiry, if only some reports give a mean wait" {
  unit = each(WeightUnit.all)
  var setting = if each(true, false) { each_batched(unit) } else { each_expiring(unit) }
  setting.odd.is_service_timed = true
  setting.odd.timing_gap = 2 + setting.seed % 4
  setting.expect_limits_met(setting.limit(1.5))
}

fn each_expiring(unit: WeightUnit) -> Setting {
  var rng = random.new(each(0..draw_count))
  var setting = draw(edit rng, unit)
  setting.odd.rate *= (20.0).pow(rng.float())
  setting.odd.is_random = rng.chance(0.5)
  setting.odd.patience = setting.period * rng.between(2, 30) / 10
  setting
}
