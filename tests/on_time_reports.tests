// Checks how late, dropped and canceled jobs are counted, from written and drawn reports.

import balancer { Balancer, Goal, Report, WeightUnit }
import random
import ./scripted {
  AnyPeriod, Count, Elapsed, Positive, class, drawn_report, promises, promptly, report,
  three_classes, urgent_alone, urgent_and_bulk,
}

test "the measured part counts dropped jobs as missed" {
  var balancer = urgent_and_bulk()
  first = balancer.update(1s, urgent_alone(100, 80, 10, 8))
  expect first.measured_on_time == [some(0.8), none]
  expect first.predicted_on_time[0] is some(part) and 0.0 <= part <= 1.0
  expect first.predicted_on_time[1] is none

  var untouched = copy balancer
  expect balancer.update(1s, urgent_alone(100, 80, 10, 81)) fails :more_late_than_completed(
    "urgent"
  )
  expect balancer.update(1s, urgent_alone(100, 80, 10, -1)) fails :negative("urgent")
  expect balancer.update(1s, urgent_alone(100, 80, 10, none)) fails :late_count_missing("urgent")

  idle = urgent_alone(0, 0, 0, none)
  emptied = balancer.update(1s, idle)
  expect emptied == untouched.update(1s, idle)
  expect emptied.measured_on_time == [some(0.0), none]

  quiet = balancer.update(1s, idle)
  expect quiet.measured_on_time == [none, none] and quiet.dormant.has(promptly)
  expect balancer.update(1s, urgent_alone(10, 20, 0, 5)).measured_on_time == [some(0.75), none]
}

test "dropped jobs are counted exactly, however large the counts are" {
  huge = Int.max_value()
  var balancer = urgent_and_bulk()
  expect balancer.update(1s, urgent_alone(huge, 1, huge - 2, 0)).measured_on_time[0] == 0.5
  expect balancer.update(1s, urgent_alone(huge, huge, 0, 0)).measured_on_time[0] == 0.5
}

test "a canceled job that's taken off a later period's arrivals isn't counted as dropped" {
  var balancer = urgent_and_bulk()
  _ = balancer.update(1s, urgent_alone(100, 90, 10, 0))

  // Four of that backlog are canceled, and the rest are completed with 100 new jobs.
  expect balancer.update(1s, urgent_alone(100 - 4, 106, 0, 0)).measured_on_time[0] == 1.0
}

test "canceled jobs that stay in the backlog until there are arrivals aren't counted as dropped" {
  var balancer = urgent_and_bulk()
  _ = balancer.update(1s, urgent_alone(100, 80, 20, 0))

  // Ten of that backlog are canceled and ten are completed, with no new jobs until the next period.
  expect balancer.update(1s, urgent_alone(0, 10, 10, 0)).measured_on_time[0] == 1.0
  expect balancer.update(1s, urgent_alone(100 - 10, 100, 0, 0)).measured_on_time[0] == 1.0
}

test "a class with no on-time goal has its late count checked, and otherwise ignored" {
  var untold = Balancer(300, three_classes(), promises(), each(WeightUnit.all))
  var told = copy untold, rng = random.new(each(0..30))
  good = report(5, 5, 0)
  expect told.update(1s, [good, good, Report { ..good, late_count: -1 }]) fails :negative("bulk")
  expect told.update(1s, [
    good,
    good,
    Report { ..good, late_count: 6 },
  ]) fails :more_late_than_completed("bulk")
  for _ in 0..20 {
    reports = List.filled_by(3, _ => drawn_report(edit rng))
    counted = reports.map(one => Report { ..one, late_count: rng.between(0, one.completions) })
    expect told.update(1s, counted) == untold.update(1s, reports)
  }
}

test "an on-time goal isn't kept while its class completes nothing" {
  var balancer = Balancer(
    1000,
    [class("urgent"), class("bulk")],
    [promptly, :limit("bulk", 1s)],
    each(WeightUnit.all),
  )

  // Its work is either stuck or all turned away.
  (arrivals, backlog) = each((0, 5), (5, 0))
  reports = [report(arrivals, 0, backlog), report(100, 100, 900)]
  for _ in 0..30 { _ = balancer.update(1s, reports) }
  tuning = balancer.update(1s, reports)
  expect tuning.set_aside.has(promptly)
  expect tuning.predicted_on_time[0] is some(part) and part < 0.95
}

test "any valid reports get on-time parts from 0 to 1" (
  periods: List<(AnyPeriod, Count)>,
  extra: Count,
  deadline: Elapsed,
  whole: Positive,
) {
  goals: List<Goal> = [
    :on_time("urgent", deadline, 1, max(whole, 2)),
    :ratio("urgent", "bulk", whole, 1),
    :on_time("bulk", 1s, 9, 10),
    :on_time("urgent", deadline, max(whole, 2) - 1, max(whole, 2)),
  ]

  total = max(extra, 15)
  var balancer = Balancer(total, three_classes(), goals, each(WeightUnit.all))
  for (period, late) in periods {
    reports =
      period.reports.map(one => Report { ..one.report(), late_count: min(late, one.completions) })
    tuning = balancer.update(period.elapsed, reports)
    expect tuning.weights.sum() == total
    expect tuning.predicted_on_time.map(part => part is not none) == [true, false, true]
    for part in tuning.measured_on_time + tuning.predicted_on_time {
      expect part is none or (part is some(known) and 0.0 <= known <= 1.0)
    }
  }
}
