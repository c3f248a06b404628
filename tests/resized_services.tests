// Judges the balancer in simulated services that grow and shrink while it runs.

import balancer { Class, Goal }
import ./crew { Traffic }
import ./slices { evenly, two_slices }
import ./trial { Outcome, Trial }

const limits: List<Goal> = [:limit("urgent", 1s), :limit("standard", 2s), :limit("bulk", 5s)]

// What happens in periods 151 to 300, if the total changes after 100. The work needs 80 workers.
fn resized_pool(before: Int, after: Int) -> Outcome {
  classes = ["urgent", "standard", "bulk"].map(name => Class { name, minimum: 5 })
  traffic = [100.0, 100.0, 200.0].map(rate => Traffic { rate, job_size: 0.2, is_random: true })
  var trial = Trial(before, classes, limits, :worker, seed: each(1..=5))
  _ = trial.run(100, traffic)
  trial.change_total(after)
  trial.run(150, traffic, after: 50)
}

test "a pool that grows out of an overload keeps every goal" {
  outcome = resized_pool(70, 120)
  expect [0, 1, 2].all(class => outcome.wait(class) < 0.5)
  expect outcome.mostly_set_aside([])
}

test "a pool that shrinks into an overload sets aside only the last goal" {
  outcome = resized_pool(120, 70)
  expect outcome.wait(0) <= 1.0 and outcome.wait(1) <= 2.0
  expect outcome.mostly_set_aside(limits[2..])
}

const flood = evenly(200.0)
const rare = Traffic { ..evenly(1.0 / 30.0), deadline: 20ms }
const rare_goals: List<Goal> = [:on_time("urgent", 20ms, 9, 10), :limit("bulk", 5s)]

test "rare work stays on time through changes of total" {
  traffic = [rare, flood]
  var trial = two_slices(rare_goals, is_timed: each(true, false))
  _ = trial.run(100, traffic)

  for (total, periods) in [(800, 90), (1100, 110)] {
    trial.change_total(total)
    outcome = trial.run(periods, traffic)
    expect outcome.tallies[0].completions == 3 and outcome.on_time(0) == 1.0
    expect outcome.tallies[1].mean_weight >= 400.0
  }
}

// With no timings, urgent's need starts as a guess from the total. It's really 250.
fn rare_untimed_work(totals: [Int]) -> Outcome {
  traffic = [rare, flood]
  classes = ["urgent", "bulk"].map(name => Class { name, minimum: 50 })
  var trial = Trial(totals[0], classes, rare_goals, :share, is_timed: false)
  for total in totals[1..] {
    _ = trial.run(100, traffic)
    trial.change_total(total)
  }

  trial.run(300, traffic)
}

test "a guess from a far larger total doesn't cost rare work its goal" {
  outcome = rare_untimed_work([each(3000, 10_000, 1_000_000), 1000])
  expect outcome.on_time(0) == 1.0 and outcome.tallies[1].mean_weight >= 400.0
}

test "a guess at rare work's need isn't lost in a spell at a far smaller total" {
  expect rare_untimed_work([1000, each(100, 200, 300), 1000]).on_time(0) == 1.0
}
