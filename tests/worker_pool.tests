// Judges the balancer by the waits in a simulated pool of workers.

import balancer { Class, Goal, Report }
import ./crew { Crew, Traffic }
import ./trial { Outcome, Trial }

const limits: List<Goal> = [:limit("urgent", 1s), :limit("standard", 2s), :limit("bulk", 5s)]

// As it stands, the work needs 56 of the 100 workers.
data Case {
  goals: List<Goal> = limits,
  rates: [F64; 3] = [20.0, 100.0, 100.0],
  job_size: [F64; 3] = [0.8, 0.2, 0.2],
  is_random: Bool = false,
  is_timed: Bool = true,
  seed: Int = 1,
  period: Duration = 1s,
}

fn Case.traffic(self) -> List<Traffic> {
  List.filled_by(3, at => Traffic {
    rate: @rates[at],
    job_size: @job_size[at],
    is_random: @is_random,
  })
}

fn Case.start(self) -> Trial {
  classes = ["urgent", "standard", "bulk"].map(name => Class { name, minimum: 5 })
  Trial(100, classes, @goals, :worker, @seed, @is_timed, @period)
}

// What happens in 240 periods, once it has had both a minute and 60 periods to settle.
fn Case.outcome(self) -> Outcome {
  var trial = @start()
  _ = trial.run(max(60, 60_000 / @period.ms()), @traffic())
  trial.run(240, @traffic())
}

fn expect_limits_met(outcome: Outcome) {
  expect outcome.wait(0) <= 1.0
  expect outcome.wait(1) <= 2.0
  expect outcome.wait(2) <= 5.0
}

test "the simulated workers count jobs in service as backlog, and service as waiting" {
  traffic = Case {}.traffic()
  var urgent = Crew(1), standard = Crew(1)
  expect urgent.run(1s, 34, traffic[0])
    == Report { arrivals: 20, completions: 4, backlog: 16, mean_wait: 800ms }
  expect standard.run(1s, 33, traffic[1])
    == Report { arrivals: 100, completions: 80, backlog: 20, mean_wait: 200ms }
}

test "every limit is kept when urgent jobs take most of theirs" {
  outcome = Case { job_size: [each(0.8, 0.9), 0.2, 0.2], is_timed: each(true, false) }.outcome()
  expect_limits_met(outcome)
  expect outcome.always_set_aside([])
}

test "every limit is met with random arrivals and job times" {
  expect_limits_met(
    Case { is_random: true, is_timed: each(true, false), seed: each(1..=3) }.outcome()
  )
}

test "a ratio holds between classes whose jobs take equally long" {
  goals: List<Goal> = [:limit("urgent", 1s), :ratio("standard", "bulk", 1, 2)]
  outcome =
    Case { goals, is_random: true, is_timed: each(true, false), seed: each(1..=3) }.outcome()
  expect outcome.wait(0) <= 1.0
  expect outcome.wait(2) < 5.0
  expect 0.4 <= outcome.wait(1) / outcome.wait(2) <= 0.6
}

test "a limit that's shorter than the jobs is set aside, and starves nobody" {
  outcome = Case { job_size: [1.2, 0.2, 0.2], is_timed: each(true, false) }.outcome()
  expect outcome.always_set_aside(limits)
  expect outcome.wait(0) < 1.5
  expect outcome.wait(1) < 5.0
  expect outcome.wait(2) < 5.0
}

test "with too few workers for bulk work, its goal alone is set aside" {
  outcome = Case { rates: [40.0, 200.0, 250.0], is_timed: each(true, false) }.outcome()
  expect outcome.wait(0) <= 1.0
  expect outcome.wait(1) <= 2.0
  expect outcome.always_set_aside(limits[2..])
  expect outcome.tallies.all(tally => tally.unused < 1.0)
}

test "a limit is kept if jobs take exactly that long" {
  outcome = Case { job_size: [1.0, 0.2, 0.2], is_timed: each(true, false) }.outcome()
  expect_limits_met(outcome)
  expect outcome.always_set_aside([])
}

test "a goal that's set aside keeps no workers standing by that others need to keep up" {
  // The work needs 97 workers.
  outcome =
    Case { rates: [20.0, 180.0, 185.0], job_size: [1.2, 0.2, 0.2], is_random: true }.outcome()
  expect [0, 1, 2].all(class => outcome.wait(class) < 1.5)
}

test "the goals come back after a spell of slow jobs or heavy traffic" {
  usual = Case { is_random: each(false, true), is_timed: each(true, false) }
  spell =
    each(Case { ..usual, job_size: [3.0, 0.2, 0.2] }, Case { ..usual, rates: [40.0, 200.0, 250.0] })
  var trial = usual.start()
  _ = trial.run(30, usual.traffic())
  expect trial.run(30, spell.traffic()).set_aside[29].has(limits[2])
  outcome = trial.run(60, usual.traffic(), after: 40)
  expect_limits_met(outcome)
  expect outcome.always_set_aside([])
}

// These periods are shorter than any job, and longer than most limits.
fn each_other_period() -> Case {
  Case { period: each(150ms, 4s), is_timed: each(true, false) }
}

test "every limit is met with a shorter or a longer period" {
  expect_limits_met(Case { ..each_other_period(), is_random: each(false, true) }.outcome())
}

test "with a shorter or a longer period, an overload still costs only the last goal" {
  outcome = Case { ..each_other_period(), rates: [40.0, 200.0, 400.0] }.outcome()
  expect outcome.wait(0) <= 1.0
  expect outcome.wait(1) <= 2.0
  expect outcome.always_set_aside(limits[2..])
  expect outcome.tallies.all(tally => tally.unused < 1.0)
}

test "a ratio holds with a shorter or a longer period" {
  // Bulk work has to queue for nine times as long as its jobs take.
  goals: List<Goal> = [:ratio("standard", "bulk", 1, 10)]
  outcome = Case { ..each_other_period(), goals, is_random: true }.outcome()
  expect (outcome.wait(1) / outcome.wait(2)).is_near(0.1, 0.02)
}

const half_as_long: Goal = :ratio("standard", "bulk", 1, 2)

test "in a nearly empty pool, a ratio that the jobs are too long for is dormant" {
  goals: List<Goal> = [:limit("urgent", 1s), half_as_long, :limit("bulk", 5s)]
  outcome = Case {
    goals,
    rates: [5.0, 10.0, 10.0],
    job_size: [0.2; 3],
    is_timed: each(true, false),
  }.outcome()

  expect outcome.always_set_aside([])
  expect outcome.dormant.all(dormant => dormant == [half_as_long])
  expect [0, 1, 2].all(class => outcome.wait(class).is_near(0.2, 1e-9))
}

test "a ratio that more workers would reach is set aside" {
  goals: List<Goal> = [:limit("bulk", 1s), half_as_long, :limit("urgent", 1s)]
  outcome = Case { goals, rates: [5.0, 300.0, 300.0], job_size: [0.2; 3] }.outcome()
  expect outcome.wait(2) <= 1.0
  expect outcome.always_set_aside(goals[1..])
}

const tight_limits: List<Goal> = [
  :limit("urgent", 80ms),
  :limit("standard", 2s),
  :limit("bulk", 5s),
]

const batches = Traffic { rate: 100.0, job_size: 0.05, batch: 100, start: 100ms }

// Periods 61 to 300, beside standard and bulk work that keep 10 workers busy each.
fn with_service_times(urgent: Traffic) -> Outcome {
  other = Traffic { rate: 50.0, job_size: 0.2 }
  traffic = [Traffic { ..urgent, is_service_timed: true }, other, other]
  var trial = Case { goals: tight_limits }.start()
  trial.run(240, traffic, after: 60)
}

test "given the time in service, a batch isn't taken for slow jobs" {
  outcome = with_service_times(batches)
  expect outcome.wait(0) <= 0.08
  expect_limits_met(outcome)
  expect outcome.always_set_aside([])
}

test "a limit that's shorter than the time in service is set aside" {
  outcome = with_service_times(Traffic { rate: 100.0, job_size: 0.1 })
  expect outcome.always_set_aside(tight_limits)
  expect outcome.wait(0) < 0.12 and outcome.wait(1) < 1.0 and outcome.wait(2) < 1.0
}

test "a batch's limit is met if only some reports give the time in service" {
  other = Traffic { rate: 50.0, job_size: 0.2 }
  var trial = Case { goals: tight_limits }.start()
  gap = each(1, 9)
  for round in 0..60 {
    timed = trial.run(1, [Traffic { ..batches, is_service_timed: true }, other, other])
    untimed = trial.run(gap, [batches, other, other])
    if round < 30 { continue }
    expect [timed, untimed].all(outcome => outcome.wait(0) <= 0.08 and outcome.always_set_aside([]))
  }
}

test "the workers that batches needed go to a backlog once the batches end" {
  urgent = Traffic { ..batches, is_service_timed: true }
  (standard, flood) = (Traffic { rate: 50.0, job_size: 0.2 }, Traffic { rate: 50.0, job_size: 3.0 })
  case = Case { goals: [:limit("urgent", each(50ms, 55ms, 80ms))] }
  var trial = case.start()
  _ = trial.run(60, [urgent, standard, flood])

  even = [Traffic { ..urgent, batch: 1 }, standard, flood]
  _ = trial.run(200, even)
  var fresh = case.start()
  _ = fresh.run(60, even)
  expect trial.run(20, even).tallies[0].unused <= fresh.run(20, even).tallies[0].unused + 1.0
}

test "between mean waits, a pool's counts still show that its jobs have got slower" {
  quick = Traffic { rate: 100.0, job_size: 0.2, timing_gap: 10 }
  flood = Traffic { rate: 60.0, job_size: 2.0 }
  var trial = Case { goals: limits[..1] }.start()
  _ = trial.run(103, [quick, flood, flood])

  slower = [Traffic { ..quick, job_size: 0.5 }, flood, flood]
  _ = trial.run(20, slower)
  expect trial.run(100, slower).wait(0) <= 1.0
}

test "between mean waits, hung jobs aren't counted as slow ones" {
  (hung, other) =
    (Traffic { rate: 0.3, job_size: 1.6, timing_gap: 2, hung: 5 }, Case {}.traffic()[1])
  var trial = Case { goals: [:limit("urgent", 3s)] }.start()
  _ = trial.run(100, [Traffic { ..hung, hung: 0 }, other, other])
  _ = trial.run(100, [hung, other, other])
  expect trial.run(300, [hung, other, other]).mostly_set_aside([])
}
