// Checks setup and the basics of an update. The tests of each further rule are in tests/.

import random
import ./tests/scripted {
  AnyPeriod, Count, Elapsed, Positive, class, drawn_report, promises, promptly, report,
  three_classes, urgent_and_bulk,
}

// Setup

test "each class starts with its minimum and an even share of the rest" {
  expect Balancer(100, [class("a", 20), class("b"), class("c", 5)], []).weights == [45, 26, 29]
  expect Balancer(7, [class("a", 4), class("b", 3)], []).weights == [4, 3]
}

test "classes that can't be served are refused" {
  huge = Int.max_value()
  expect Balancer(10, [], []) fails :no_classes
  expect Balancer(10, [class("a"), class("a")], []) fails :duplicate_class("a")
  expect Balancer(10, [class("a"), class("b", each(0, -1))], []) fails :minimum_below_one("b")
  expect Balancer(each(6, 0, -1), [class("a", 4), class("b", 3)], []) fails :minimums_exceed_total
  expect Balancer(huge, [class("a", huge), class("b", huge)], []) fails :minimums_exceed_total
}

test "a goal has to name classes, and have numbers above 0" {
  stray: Goal = each(:limit("x", 1s), :ratio("x", "bulk", 1, 2), :ratio("bulk", "x", 1, 2))
  expect Balancer(100, three_classes(), [stray]) fails :unknown_class("x")

  empty: Goal = each(
    :limit("bulk", 0s),
    :limit("bulk", -1s),
    :ratio("urgent", "bulk", 0, 2),
    :ratio("urgent", "bulk", 1, -2),
  )

  expect Balancer(100, three_classes(), [empty]) fails :not_positive(_)
}

test "an on-time goal needs a class, a deadline above 0, and a part between 0 and 1" {
  expect urgent_and_bulk([:on_time("x", 1s, 1, 2)]) fails :unknown_class("x")
  expect urgent_and_bulk([:on_time("urgent", each(0s, -1s), 95, 100)]) fails :not_positive(_)
  expect urgent_and_bulk([:on_time("urgent", 1s, each(100, 101), 100)]) fails :part_not_below_one(_)

  (part, whole) = each((0, 100), (-1, 100), (1, 0), (-95, -100))
  expect urgent_and_bulk([:on_time("urgent", 1s, part, whole)]) fails :not_positive(_)
}

test "a class's on-time goals share one deadline, and contradict no limit or ratio" {
  expect urgent_and_bulk([promptly, :on_time("urgent", 1s, 99, 100)]) fails :different_deadlines(
    "urgent"
  )

  goals: List<Goal> = [
    promptly,
    :on_time("urgent", 100ms, 99, 100),
    :on_time("bulk", 1s, 1, 2),
    :limit("urgent", 1h),
    :ratio("urgent", "bulk", 1000, 1),
  ]

  expect urgent_and_bulk(goals).goals == goals
}

test "ratios that contradict each other are refused, and named" {
  goals: List<Goal> = [
    :limit("urgent", 1s),
    :ratio("urgent", "standard", 1, 3),
    :ratio("standard", "bulk", 1, 2),
  ]

  expect Balancer(100, three_classes(), goals + [:ratio("bulk", "urgent", 6, 1)]).goals.size == 4

  var message = ""
  _ = Balancer(100, three_classes(), goals + [:ratio("bulk", "urgent", 5, 1)]) catch e {
    message = "{e}"
  }

  expect message
    == "these ratios can't all hold: urgent waits 1/3 as long as standard; "
      + "standard waits 1/2 as long as bulk; bulk waits 5/1 as long as urgent"
}

expect "{promptly}" == "urgent has 95/100 done within 100ms"

// Refused and extreme reports

test "bad reports are refused" {
  var balancer = Balancer(100, three_classes(), promises())
  good = report(1, 1, 1)
  bad = each(
    report(-1, 1, 1),
    report(1, -1, 1),
    report(1, 1, -1),
    Report { ..good, mean_wait: -1us },
    Report { ..good, mean_service_time: -1us },
    Report { ..report(0, 0, 0), mean_service_time: -1us },
  )

  expect balancer.update(1s, [good, bad, good]) fails :negative("standard")
  expect balancer.update(1s, [good, good]) fails :wrong_count(3)
  expect balancer.update(each(0s, -1s), [good, good, good]) fails :period_not_positive
  expect balancer.weights == [34, 33, 33]
}

test "after a negative time in service, the next update answers as if it had never been given" {
  var balancer = Balancer(100, three_classes(), promises(), unit: :worker)
  good = Report { ..report(100, 100, 10), mean_wait: 100ms, mean_service_time: 100ms }
  _ = balancer.update(1s, [good, good, good])

  var untouched = copy balancer
  bad = Report { ..report(900, 5, 900), mean_service_time: -1ms }
  expect balancer.update(1s, [good, good, bad]) fails :negative("bulk")
  expect balancer.update(1s, [good, good, good]) == untouched.update(1s, [good, good, good])
}

test "any valid reports get an answer" (
  periods: List<AnyPeriod>,
  extra: Count,
  limit: Elapsed,
  part: Positive,
) {
  goals: List<Goal> = [
    :ratio("standard", "bulk", 7, part),
    :limit("urgent", limit),
    :ratio("urgent", "bulk", part, 1),
    :limit("bulk", 10s),
  ]

  total = max(extra, 15)
  var balancer = Balancer(total, three_classes(), goals, each(WeightUnit.all))
  for period in periods {
    reports = period.reports.map(one => one.report())
    tuning = balancer.update(period.elapsed, reports)
    expect tuning.weights.sum() == total
    expect tuning.predicted_waits.all(wait => wait >= 0s)
  }
}

test "a predicted wait that's too long for a Duration is the longest one" {
  var balancer = Balancer(1, [class("bulk")], [], each(WeightUnit.all))
  tuning = balancer.update(1h, [report(Int.max_value(), 1, Int.max_value())])
  expect tuning.predicted_waits == [Int.max_value() * 1us]
}

// Limits and ratios

test "a first update in an overload gives exactly these weights, and sets the last goal aside" {
  classes = [class("urgent", 50), class("standard", 50), class("bulk", 50)]
  var balancer = Balancer(1000, classes, promises() + [:limit("bulk", 5s)])
  tuning =
    balancer.update(1s, [report(100, 100, 150), report(120, 100, 900), report(120, 100, 900)])
  expect tuning.weights == [479, 341, 180] and tuning.set_aside == [:limit("bulk", 5s)]
}

test "weight moves toward the classes that are missing their goals" {
  var balancer = Balancer(3000, three_classes(), promises())
  tuning =
    balancer.update(1s, [report(100, 100, 150), report(100, 100, 900), report(100, 100, 900)])
  expect tuning.measured_waits == [some(1.5s), some(9s), some(9s)]
  expect tuning.set_aside.is_empty()
  expect tuning.weights[0] > 1000 and tuning.weights[1] > tuning.weights[2]

  waits = tuning.predicted_waits.map(wait => wait.float_seconds())
  expect waits[0] <= 1.0 and (waits[1] / waits[2]).is_near(0.5, 0.01)
}

test "the deeper the overload, the more goals are set aside" {
  goals: List<Goal> = [:limit("urgent", 1s), :limit("standard", 1s), :limit("bulk", 1s)]
  (backlog, kept) = each((50, 3), (150, 2), (400, 1), (900, 0))
  var balancer = Balancer(300, three_classes(), goals)
  expect balancer.update(1s, List.filled(3, report(100, 100, backlog))).set_aside == goals[kept..]
}

test "a limit that's listed twice is accepted, and both copies are set aside together" {
  goals: List<Goal> = [:limit("urgent", 1s), :limit("urgent", 1s)]
  var balancer = urgent_and_bulk(goals)
  tuning = balancer.update(1s, List.filled(2, report(100, 100, 900)))
  expect tuning.weights == [950, 50] and tuning.set_aside == goals
}

test "a limit that real waits keep missing is set aside, though the first prediction met it" {
  goals: List<Goal> = [:limit("bulk", 5s)]
  var balancer = Balancer(50, [class("bulk")], goals, each(WeightUnit.all))

  // The counts suggest a wait of 3 seconds.
  reports = [Report { ..report(200, 200, 300), mean_wait: 7s }]
  expect balancer.update(2s, reports).set_aside.is_empty()

  for _ in 0..100 { _ = balancer.update(2s, reports) }
  tuning = balancer.update(2s, reports)
  expect tuning.predicted_waits[0].float_seconds().is_near(7.0, 0.05) and tuning.set_aside == goals
}

test "a limit isn't kept while a queue that forms between reports keeps missing it" {
  goals: List<Goal> = [:limit("batch", 200ms)]
  var balancer = Balancer(100, [class("batch")], goals, each(WeightUnit.all))

  // The items all arrive just after one report, and the last is done just before the next.
  reports = [Report { ..report(1000, 1000, 0), mean_wait: 500ms }]
  for _ in 0..100 { _ = balancer.update(1s, reports) }
  expect balancer.update(1s, reports).set_aside == goals
}

test "a class that drops most of its work and meets its limit costs nobody a goal" {
  goals: List<Goal> = [:limit("urgent", 1s), :limit("bulk", 2s)]
  var balancer =
    Balancer(100, [class("urgent", 50), class("bulk", 50)], goals, each(WeightUnit.all))

  // A full queue turns work away, or else work expires. Either way, the rest waits half a second.
  urgent = each(report(2000, 100, 50), Report { ..report(2000, 100, 1000), mean_wait: 500ms })
  for _ in 0..100 { _ = balancer.update(1s, [urgent, report(60, 60, 5)]) }

  tuning = balancer.update(1s, [urgent, report(60, 60, 5)])
  expect tuning.measured_waits[0] == 500ms and tuning.set_aside.is_empty()
}

test "a ratio that's out of reach is dormant only with under one item on average, or long jobs" {
  goals: List<Goal> = [:ratio("standard", "bulk", 1, 1000)]
  unit = each(WeightUnit.all)
  var balancer = Balancer(20, [class("standard"), class("bulk", 10)], goals, unit)

  // At 100 items a second, a wait of 10ms is one item on average. For workers, it's a job's time.
  wait = each(9ms, 11ms)
  tuning = balancer.update(1s, List.filled(2, Report { ..report(100, 100, 0), mean_wait: wait }))
  is_dormant = wait < 10ms or unit is :worker
  expect (tuning.dormant.size, tuning.set_aside.size) == if is_dormant { (1, 0) } else { (0, 1) }
}

// The length of a period

test "the same counts over a longer period are a longer wait" {
  // The backlog is three periods' work.
  (elapsed, fits) = each((1ms, true), (250ms, true), (2s, false), (1h, false))
  var balancer = Balancer(20, [class("bulk")], [:limit("bulk", 1s)], each(WeightUnit.all))
  tuning = balancer.update(elapsed, [report(1000, 1000, 3000)])
  expect tuning.measured_waits == [some(elapsed * 3)]
  expect (tuning.predicted_waits[0].float_seconds() / elapsed.float_seconds()).is_near(3.0, 0.01)
  expect tuning.set_aside.is_empty() == fits
}

test "steady traffic keeps its wait, however unevenly it's reported" {
  var balancer = Balancer(20, [class("bulk")], [], each(WeightUnit.all))
  for elapsed in [2s, 100ms, 30s, 1s, 10ms, 5s] {
    // An item is completed every millisecond.
    tuning = balancer.update(elapsed, [report(elapsed.ms(), elapsed.ms(), 3000)])
    expect tuning.measured_waits == [some(3s)]
    expect tuning.predicted_waits[0].float_seconds().is_near(3.0, 0.02)
  }
}

test "a service in which everything takes longer by one factor gets the same answers" {
  // A power of two leaves even the rounding alone.
  factor = 64
  unit = each(WeightUnit.all)
  var usual = Balancer(300, three_classes(), promises(), unit)
  var slowed = Balancer(300, three_classes(), [:limit("urgent", 1s * factor), promises()[1]], unit)
  var rng = random.new(each(0..30))
  for _ in 0..20 {
    elapsed = rng.between(100, 3000) * 1ms
    reports = List.filled_by(3, _ => drawn_report(edit rng))
    slow_reports =
      reports.map(one => Report { ..one, mean_wait: one.mean_wait.map(wait => wait * factor) })

    (first, second) =
      (usual.update(elapsed, reports), slowed.update(elapsed * factor, slow_reports))
    expect first.weights == second.weights and first.set_aside.size == second.set_aside.size
  }
}

// Shares and workers

test "the same reports call for more shares, but not for more workers" {
  goals: List<Goal> = [:limit("urgent", 1s), :limit("standard", 2s), :limit("bulk", 5s)]
  quick = Report { ..report(100, 80, 20), mean_wait: 200ms }
  reports = [Report { ..report(20, 4, 16), mean_wait: 800ms }, quick, quick]

  // One server that completes 4 of 20 items is falling behind.
  var shares = Balancer(100, three_classes(), goals)
  expect shares.update(1s, reports).weights == [90, 5, 5]

  // But 34 workers have the other 16 in hand.
  var workers = Balancer(100, three_classes(), goals, unit: :worker)
  tuning = workers.update(1s, reports)
  expect tuning.weights[0] <= 34 and tuning.set_aside.is_empty()
  expect tuning.predicted_waits == [800ms, 200ms, 200ms]
}

test "a time in service has no effect with shares, or where nothing was completed" {
  unit = each(WeightUnit.all)
  var untold = Balancer(300, three_classes(), promises(), unit)
  var told = copy untold, rng = random.new(each(0..30))
  for _ in 0..20 {
    reports = List.filled_by(3, _ => drawn_report(edit rng))
    with_times = reports.map(one => {
      if unit is :worker and one.completions > 0 { return one }
      Report { ..one, mean_service_time: rng.below(2000) * 1ms }
    })

    expect told.update(1s, with_times) == untold.update(1s, reports)
  }
}
