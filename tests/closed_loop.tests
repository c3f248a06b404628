// Runs the balancer against a simulated service, and judges it by the waits that the service timed.

import balancer { Balancer, Class, Goal, Report }
import ../demo/service { Scheduler, Service }

// The service completes 200 items of cost 1 in a second.
data Setting {
  scheduler: Scheduler,
  // Whether the balancer is told the mean waits, or only the counts.
  is_timed: Bool,
  period: Duration = 1s,
  costs: [F64; 3] = [1.0, 1.0, 1.0],
}

fn each_setting() -> Setting {
  Setting { scheduler: each(Scheduler.all), is_timed: each(false, true) }
}

type Trial { setting: Setting, service: Service, balancer: Balancer }

fn trial(setting: Setting, goals: [Goal]) -> Trial {
  classes = ["urgent", "standard", "bulk"].map(name => Class { name, minimum: 20 })
  service = Service(setting.scheduler, 200.0, setting.costs)
  Trial { setting, service, balancer: Balancer(1000, classes, goals) }
}

// What happened in some periods.
data Outcome { reports: List<List<Report>> = [], set_aside_counts: List<Int> = [] }

fn Trial.run(edit self, periods: Int, arrival_rates: [F64]) -> Outcome {
  var outcome = Outcome {}
  for _ in 0..periods {
    reports = @service.run(@setting.period, @balancer.weights, arrival_rates)
    told = if @setting.is_timed {
      reports
    } else {
      reports.map(report => Report { ..report, mean_wait: none })
    }

    outcome.set_aside_counts.push(@balancer.update(@setting.period, told).set_aside.size)
    outcome.reports.push(reports)
  }

  outcome
}

// The mean over all of a class's completed items, in seconds.
fn Outcome.wait(self, class: Size) -> F64 {
  var seconds = 0.0, completions = 0
  for period in @reports {
    wait = period[class].mean_wait else continue
    seconds += wait.float_seconds() * F64(period[class].completions)
    completions += period[class].completions
  }

  seconds / F64(completions)
}

fn Outcome.ratio(self) -> F64 { @wait(1) / @wait(2) }
fn Outcome.always_set_aside(self, count: Int) -> Bool { @set_aside_counts.all(one => one == count) }

fn promises(limit: Duration) -> List<Goal> {
  [:limit("urgent", limit), :ratio("standard", "bulk", 1, 2)]
}

test "under overload, urgent work meets its limit and the ratio holds" {
  costs = each([1.0, 1.0, 1.0], [0.5, 0.7, 1.6])
  var run = trial(Setting { ..each_setting(), costs }, promises(1s))
  _ = run.run(30, [40.0, 90.0, 90.0])
  outcome = run.run(100, [40.0, 90.0, 90.0])
  expect outcome.wait(0) < 1.0 and outcome.ratio().is_near(0.5, 0.03)
  expect outcome.always_set_aside(0)
}

test "the limit and the ratio hold with a shorter or a longer period" {
  var run = trial(Setting { ..each_setting(), period: each(250ms, 4s) }, promises(4s))
  _ = run.run(100, [40.0, 90.0, 90.0])
  outcome = run.run(200, [40.0, 90.0, 90.0])
  expect outcome.wait(0) < 4.0 and outcome.ratio().is_near(0.5, 0.03)
  expect outcome.always_set_aside(0)
}

test "near capacity, a tight limit and the ratio hold with no backlog building up" {
  var run = trial(each_setting(), promises(100ms))
  _ = run.run(30, [40.0, 70.0, 70.0])
  outcome = run.run(300, [40.0, 70.0, 70.0])
  expect outcome.wait(0) < 0.1 and outcome.ratio().is_near(0.5, 0.1)
  expect outcome.wait(2) < 2.0
}

test "goals are set aside as the load grows, and come back when it passes" {
  goals: List<Goal> = [:limit("urgent", 1s), :limit("standard", 2s), :limit("bulk", 5s)]
  var run = trial(each_setting(), goals)
  expect run.run(40, [20.0, 30.0, 30.0]).always_set_aside(0)

  // There's room for urgent and standard work.
  expect run.run(20, [80.0, 90.0, 90.0]).wait(0) < 1.0
  heavy = run.run(40, [80.0, 90.0, 90.0])
  expect heavy.always_set_aside(1) and heavy.wait(0) < 1.0 and heavy.wait(1) < 2.0

  // There's only room for urgent work.
  expect run.run(20, [120.0, 120.0, 30.0]).wait(0) < 1.0
  heavier = run.run(20, [120.0, 120.0, 30.0])
  expect heavier.always_set_aside(2) and heavier.wait(0) < 1.0

  // The backlogs take about 70 periods to drain.
  expect run.run(80, [20.0, 30.0, 30.0]).wait(0) < 1.0
  calm = run.run(40, [20.0, 30.0, 30.0])
  expect calm.always_set_aside(0) and calm.wait(2) < 5.0
}

test "urgent work stays within its limit when the service loses half its capacity" {
  var run = trial(each_setting(), promises(1s))
  _ = run.run(30, [60.0, 60.0, 60.0])
  run.service.capacity = 100.0
  _ = run.run(10, [60.0, 60.0, 60.0])
  outcome = run.run(60, [60.0, 60.0, 60.0])
  expect outcome.wait(0) < 1.0 and outcome.always_set_aside(0)
}

test "under a light load, nothing is set aside" {
  var run = trial(each_setting(), promises(1s) + [:limit("bulk", 5s)])
  expect run.run(300, [10.0, 20.0, 20.0]).always_set_aside(0)
}

test "rare urgent work meets its limit amid an overload" {
  var run = trial(each_setting(), promises(300ms))
  expect run.run(300, [0.5, 110.0, 110.0]).wait(0) < 0.3
}

fn Outcome.on_time(self, class: Size) -> F64 {
  late = @reports.sum(period => period[class].late_count else 0)
  1.0 - F64(late) / F64(@reports.sum(period => period[class].completions))
}

test "under overload, urgent work is on time and the ratio holds" {
  goals: List<Goal> = [:on_time("urgent", 100ms, 95, 100), :ratio("standard", "bulk", 1, 2)]
  var run = trial(each_setting(), goals)
  run.service.deadline = 100ms
  _ = run.run(60, [40.0, 90.0, 90.0])
  outcome = run.run(240, [40.0, 90.0, 90.0])
  expect outcome.on_time(0) >= 0.95 and outcome.ratio().is_near(0.5, 0.03)
}

test "urgent work stays on time as other work comes and goes" {
  var run = trial(each_setting(), [:on_time("urgent", 100ms, 95, 100), :limit("bulk", 1s)])
  run.service.deadline = 100ms
  var outcome = Outcome {}
  for round in 0..8 {
    for (periods, bulk_rate) in [(60, 5.0), (10, 300.0)] {
      reports = run.run(periods, [40.0, 5.0, bulk_rate]).reports
      if round >= 2 { outcome.reports += reports }
    }
  }

  expect outcome.on_time(0) >= 0.95
}
