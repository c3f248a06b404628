// Runs ratios between classes that drop work that would wait too long.

import balancer { Class, Goal }
import random
import ./crew { Traffic }
import ./slices { randomly, two_slices }
import ./trial { Outcome, Trial }

// This keeps 20 workers busy.
const usual = Traffic { rate: 100.0, job_size: 0.2, is_random: true }
const short_queue = Traffic { ..usual, room: 20 }

fn two_pools(ratio: Goal, seed: Int) -> Trial {
  classes = ["urgent", "bulk"].map(name => Class { name, minimum: 5 })
  Trial(100, classes, [ratio], :worker, seed)
}

// The part of a class's finished jobs that were dropped.
fn Outcome.lost(self, class: Size) -> F64 {
  tally = @tallies[class]
  F64(tally.dropped) / F64(tally.dropped + tally.completions)
}

// The part of the periods in which a goal was dormant.
fn Outcome.dormant_part(self) -> F64 {
  F64(@dormant.count(goals => not goals.is_empty())) / F64(@dormant.size)
}

test "a ratio gives way where it would make a class lose work while workers are idle" {
  ratio: Goal = :ratio("urgent", "bulk", 1, each(10, 2))
  outcome = two_pools(ratio, each(1..=5)).run(300, [usual, short_queue], after: 300)
  expect outcome.lost(1) < 0.05 and outcome.wait(0) < 0.25
  expect outcome.dormant_part() >= 0.8 and outcome.always_set_aside([])
}

const half_as_long: Goal = :ratio("urgent", "bulk", 1, 2)

fn expect_half_as_long(outcome: Outcome) {
  expect 1.7 <= outcome.wait(1) / outcome.wait(0) <= 2.3
  expect outcome.dormant_part() <= 0.1 and outcome.always_set_aside([])
}

test "a ratio that causes no drops holds while workers are idle" {
  expect_half_as_long(two_pools(half_as_long, each(1..=5)).run(300, [usual, usual], after: 300))
}

test "a ratio whose quicker side drops work holds while workers are idle" {
  urgent = Traffic { ..usual, rejected: 0.05 }
  expect_half_as_long(two_pools(half_as_long, each(1..=3)).run(300, [urgent, usual], after: 300))
}

test "a ratio is tried again after 100 periods, and holds if the queue has room by then" {
  var trial = two_pools(half_as_long, each(1..=3))
  while trial.run(1, [usual, short_queue]).lost(1) == 0.0 {}
  expect trial.run(99, [usual, usual]).dormant_part() == 1.0
  expect_half_as_long(trial.run(300, [usual, usual]))
}

test "a ratio gives way to a class that could use every spare worker" {
  flood = Traffic { ..short_queue, rate: 600.0 }
  outcome =
    two_pools(:ratio("urgent", "bulk", 1, 10), each(1..=3)).run(300, [usual, flood], after: 300)
  expect outcome.tallies[1].mean_weight >= 70.0 and outcome.dormant_part() >= 0.95
}

test "with no workers to spare, a ratio holds though it has made a class drop work" {
  var trial = two_pools(half_as_long, each(1..=3))
  while trial.run(1, [usual, short_queue]).lost(1) == 0.0 {}

  overload = [Traffic { ..usual, rate: 300.0 }, Traffic { ..usual, rate: 300.0, room: 200 }]
  outcome = trial.run(60, overload, after: 20)
  expect outcome.lost(1) > 0.2
  expect_half_as_long(outcome)
}

test "a ratio gives way to drops that it didn't cause" {
  bulk = Traffic { ..usual, rejected: 0.01 }
  outcome = two_pools(half_as_long, each(1..=5)).run(300, [usual, bulk], after: 300)
  expect outcome.dormant_part() >= 0.8 and outcome.always_set_aside([])
  expect outcome.wait(0) < 0.25 and outcome.wait(1) < 0.25
}

test "with shares, a ratio holds though it makes a class drop work" {
  // Bulk turns a job away if one is in service and nine are waiting.
  traffic = [randomly(60.0), Traffic { ..randomly(60.0), room: 9 }]
  var trial = two_slices([:ratio("urgent", "bulk", 1, 10)], each(1..=5))
  outcome = trial.run(300, traffic, after: 300)
  expect outcome.dormant_part() == 0.0 and outcome.always_set_aside([])
  expect 9.0 <= outcome.wait(1) / outcome.wait(0) <= 11.0
  expect outcome.lost(1) > 0.1
}

data Drawn { traffic: List<Traffic>, ratios: List<Goal>, total: Int, is_timed: Bool, seed: Int }

// Up to four classes are chained by ratios, in any order. Some have a short queue or quick
// timeouts, and the pool has twice the workers that they all keep busy, and more.
fn draw(seed: Int) -> Drawn {
  var rng = random.new(seed), ratios = List<Goal>()
  traffic = List.filled_by(rng.between(2, 4), _ => {
    job_size = 0.1 * (20.0).pow(rng.float())
    rate = min(F64(rng.between(5, 20)) / job_size, 50.0)
    var one = Traffic { rate, job_size, is_random: rng.chance(0.7) }
    if rng.chance(0.4) { one.room = rng.between(1, 30) }
    if rng.chance(0.3) { one.patience = rng.below(1000) * 1ms }
    one
  })

  for at in 1..traffic.size {
    ratios.push(:ratio("{at - 1}", "{at}", rng.between(1, 10), rng.between(1, 10)))
  }

  rng.shuffle(edit ratios)
  total = (2.0 * traffic.sum(one => one.load())).to_int_clamped() + 10 * traffic.size
  Drawn { traffic, ratios, total, is_timed: rng.chance(0.7), seed }
}

fn Drawn.outcome(self, goals: [Goal]) -> Outcome {
  classes = List.filled_by(@traffic.size, at => Class { name: "{at}" })
  var trial = Trial(@total, classes, goals, :worker, @seed, @is_timed)
  trial.run(300, @traffic, after: 100)
}

test "in a pool with workers to spare, ratios cost no class more than a few of its jobs" {
  pool = draw(each(0..40))
  (tied, free) = (pool.outcome(pool.ratios), pool.outcome([]))
  for class in 0..pool.traffic.size { expect tied.lost(class) <= free.lost(class) + 0.02 }
}

test "with workers to spare, ratios beside on-time goals cost no class more than a few jobs" {
  var pool = draw(each(0..40)), on_time = List<Goal>()
  for at in 0..pool.traffic.size {
    edit one = pool.traffic[at]
    if one.room is not none or one.patience is not none { continue }
    deadline = Duration.from_float_seconds(4.0 * one.job_size) else panic("jobs are short")
    one.deadline = deadline
    on_time.push(:on_time("{at}", deadline, 9, 10))
  }

  tied = pool.outcome(each(pool.ratios + on_time, on_time + pool.ratios))
  free = pool.outcome(on_time)
  for class in 0..pool.traffic.size { expect tied.lost(class) <= free.lost(class) + 0.02 }
}
