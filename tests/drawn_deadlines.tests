// Draws all kinds of traffic for a class with an on-time goal, and runs it beside a flood. The goal
// comes from a fixed split, so the service is known to be able to meet it.

import balancer { Class, Goal, WeightUnit }
import random
import ./crew { Traffic }
import ./trial { Outcome, Trial }

const draw_count = 60

// The class has a third of this in the fixed split.
const total = 150

data Drawn { traffic: Traffic, unit: WeightUnit, is_timed: Bool, period: Duration, seed: Int }

// In the fixed split, the class is 30% to 90% busy, with 20 to 200 jobs in a period.
fn draw(seed: Int, unit: WeightUnit, is_timed: Bool) -> Drawn {
  var rng = random.new(seed)
  period = rng.between(250, 4000) * 1ms
  rate = F64(rng.between(20, 200)) / period.float_seconds()
  var traffic = Traffic {
    rate,
    job_size: (0.3 + 0.6 * rng.float()) * F64(total / 3) / rate,
    is_random: rng.chance(0.7),
    batch: if rng.chance(0.3) { rng.between(2, 10) } else { 1 },
    is_service_timed: rng.chance(0.5),
  }

  // The deadline is 1.2 to 12 times the mean wait in that split.
  wait = Drawn { traffic, unit, is_timed, period, seed }.fixed().wait(0)
  deadline =
    Duration.from_float_seconds(1.2 * wait * (10.0).pow(rng.float())) else panic("waits are short")
  traffic.deadline = deadline
  if rng.chance(0.25) { traffic.room = rng.between(2, 30) }
  if rng.chance(0.25) { traffic.patience = deadline * rng.between(3, 20) / 10 }
  Drawn { traffic, unit, is_timed, period, seed }
}

// What happens in periods 101 to 400. Before those, it has 30 at each of the `earlier_totals`.
fn Drawn.outcome(self, minimums: [Int; 2], goals: [Goal], earlier_totals: [Int] = []) -> Outcome {
  classes = [
    Class { name: "drawn", minimum: minimums[0] },
    Class { name: "flood", minimum: minimums[1] },
  ]
  flood = Traffic {
    rate: 50.0 / @period.float_seconds(),
    job_size: @period.float_seconds() * F64(total) / 25.0,
  }

  var trial = Trial(total, classes, goals, @unit, @seed, @is_timed, @period)
  for earlier in earlier_totals {
    trial.change_total(earlier)
    _ = trial.run(30, [@traffic, flood])
  }

  trial.change_total(total)
  trial.run(300, [@traffic, flood], after: 100)
}

fn Drawn.fixed(self) -> Outcome { @outcome([total / 3, total - total / 3], []) }

fn expect_goal_met(service: Drawn, earlier_totals: [Int] = []) {
  deadline = service.traffic.deadline else panic("a deadline was drawn")

  // The goal allows a fifth more misses than the fixed split has, and one job in a hundred.
  part = (990.0 - 1200.0 * (1.0 - service.fixed().on_time(0))).to_int_clamped(1)
  flood_limit: Goal = :limit("flood", service.period)
  outcome =
    service.outcome([2, 2], [:on_time("drawn", deadline, part, 1000), flood_limit], earlier_totals)
  expect outcome.on_time(0) >= F64(part) / 1000.0
  expect outcome.mostly_set_aside([flood_limit])
  expect outcome.tallies[0].mean_weight <= 1.6 * F64(total / 3)
}

test "an on-time goal that a fixed split meets comes to be met, and leaves the rest to a flood" {
  expect_goal_met(draw(each(0..draw_count), each(WeightUnit.all), each(true, false)))
}

test "an on-time goal that a fixed split meets comes to be met after the total goes up and down" {
  service = draw(each(0..20), each(WeightUnit.all), each(true, false))
  var rng = random.new(service.seed)

  // These are from a fifth of the last total to five times it.
  totals = List.filled_by(4, _ => (F64(total) * (25.0).pow(rng.float()) / 5.0).to_int_clamped())
  expect_goal_met(service, totals)
}
