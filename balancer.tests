import random

fn class(name: Str, minimum: Int = 1) -> Class { Class { name, minimum } }

test "each class starts with its minimum and an even share of the rest" {
  expect Balancer(100, [class("a", 20), class("b"), class("c", 5)], []).weights == [45, 26, 29]
  expect Balancer(7, [class("a", 4), class("b", 3)], []).weights == [4, 3]
}

test "classes that can't be served are refused" {
  huge = Int.max_value()
  expect Balancer(10, [], []) fails :no_classes
  expect Balancer(10, [class("a"), class("a")], []) fails :duplicate_class("a")
  expect Balancer(10, [class("a"), class("b", each(0, -1))], []) fails :minimum_below_one("b")
  expect Balancer(each(6, 0, -1), [class("a", 4), class("b", 3)], []) fails :minimums_exceed_total
  expect Balancer(huge, [class("a", huge), class("b", huge)], []) fails :minimums_exceed_total
}

fn three_classes() -> List<Class> { [class("urgent", 5), class("standard", 5), class("bulk", 5)] }

test "a goal has to name classes, and have numbers above 0" {
  stray: Goal = each(:limit("x", 1s), :ratio("x", "bulk", 1, 2), :ratio("bulk", "x", 1, 2))
  expect Balancer(100, three_classes(), [stray]) fails :unknown_class("x")

  empty: Goal = each(
    :limit("bulk", 0s),
    :limit("bulk", -1s),
    :ratio("urgent", "bulk", 0, 2),
    :ratio("urgent", "bulk", 1, -2),
  )

  expect Balancer(100, three_classes(), [empty]) fails :not_positive(_)
}

test "ratios that contradict each other are refused, and named" {
  goals: List<Goal> = [
    :limit("urgent", 1s),
    :ratio("urgent", "standard", 1, 3),
    :ratio("standard", "bulk", 1, 2),
  ]

  expect Balancer(100, three_classes(), goals + [:ratio("bulk", "urgent", 6, 1)]).goals.size == 4

  var message = ""
  _ = Balancer(100, three_classes(), goals + [:ratio("bulk", "urgent", 5, 1)]) catch e {
    message = "{e}"
  }

  expect message
    == "these ratios can't all hold: urgent waits 1/3 as long as standard; "
      + "standard waits 1/2 as long as bulk; bulk waits 5/1 as long as urgent"
}

fn report(arrivals: Int, completions: Int, backlog: Int) -> Report {
  Report { arrivals, completions, backlog }
}

fn promises() -> List<Goal> { [:limit("urgent", 1s), :ratio("standard", "bulk", 1, 2)] }

test "weight moves toward the classes that are missing their goals" {
  var balancer = Balancer(3000, three_classes(), promises())
  tuning =
    balancer.update(1s, [report(100, 100, 150), report(100, 100, 900), report(100, 100, 900)])
  expect tuning.measured_waits == [some(1.5s), some(9s), some(9s)]
  expect tuning.set_aside.is_empty()
  expect tuning.weights[0] > 1000 and tuning.weights[1] > tuning.weights[2]

  waits = tuning.predicted_waits.map(wait => wait.float_seconds())
  expect waits[0] <= 1.0 and (waits[1] / waits[2]).is_near(0.5, 0.01)
}

test "the deeper the overload, the more goals are set aside" {
  goals: List<Goal> = [:limit("urgent", 1s), :limit("standard", 1s), :limit("bulk", 1s)]
  (backlog, kept) = each((50, 3), (150, 2), (400, 1), (900, 0))
  var balancer = Balancer(300, three_classes(), goals)
  expect balancer.update(1s, List.filled(3, report(100, 100, backlog))).set_aside == goals[kept..]
}

test "a limit that's listed twice is accepted, and both copies are set aside together" {
  goals: List<Goal> = [:limit("urgent", 1s), :limit("urgent", 1s)]
  var balancer = Balancer(1000, [class("urgent", 50), class("bulk", 50)], goals)
  tuning = balancer.update(1s, List.filled(2, report(100, 100, 900)))
  expect tuning.weights == [950, 50] and tuning.set_aside == goals
}

test "the same counts over a longer period are a longer wait" {
  // The backlog is three periods' work.
  (elapsed, fits) = each((1ms, true), (250ms, true), (2s, false), (1h, false))
  var balancer = Balancer(20, [class("bulk")], [:limit("bulk", 1s)], each(WeightUnit.all))
  tuning = balancer.update(elapsed, [report(1000, 1000, 3000)])
  expect tuning.measured_waits == [some(elapsed * 3)]
  expect (tuning.predicted_waits[0].float_seconds() / elapsed.float_seconds()).is_near(3.0, 0.01)
  expect tuning.set_aside.is_empty() == fits
}

test "steady traffic keeps its wait, however unevenly it's reported" {
  var balancer = Balancer(20, [class("bulk")], [], each(WeightUnit.all))
  for elapsed in [2s, 100ms, 30s, 1s, 10ms, 5s] {
    // An item is completed every millisecond.
    tuning = balancer.update(elapsed, [report(elapsed.ms(), elapsed.ms(), 3000)])
    expect tuning.measured_waits == [some(3s)]
    expect tuning.predicted_waits[0].float_seconds().is_near(3.0, 0.02)
  }
}

test "a limit that real waits keep missing is set aside, though the first prediction met it" {
  goals: List<Goal> = [:limit("bulk", 5s)]
  var balancer = Balancer(50, [class("bulk")], goals, each(WeightUnit.all))

  // The counts suggest a wait of 3 seconds.
  reports = [Report { ..report(200, 200, 300), mean_wait: 7s }]
  expect balancer.update(2s, reports).set_aside.is_empty()

  for _ in 0..100 { _ = balancer.update(2s, reports) }
  tuning = balancer.update(2s, reports)
  expect tuning.predicted_waits[0].float_seconds().is_near(7.0, 0.05) and tuning.set_aside == goals
}

test "bad reports are refused" {
  var balancer = Balancer(100, three_classes(), promises())
  good = report(1, 1, 1)
  bad = each(
    report(-1, 1, 1),
    report(1, -1, 1),
    report(1, 1, -1),
    Report { ..good, mean_wait: -1us },
    Report { ..good, mean_service_time: -1us },
    Report { ..report(0, 0, 0), mean_service_time: -1us },
  )

  expect balancer.update(1s, [good, bad, good]) fails :negative("standard")
  expect balancer.update(1s, [good, good]) fails :wrong_count(3)
  expect balancer.update(each(0s, -1s), [good, good, good]) fails :period_not_positive
  expect balancer.weights == [34, 33, 33]
}

test "after a negative time in service, the next update answers as if it had never been given" {
  var balancer = Balancer(100, three_classes(), promises(), unit: :worker)
  good = Report { ..report(100, 100, 10), mean_wait: 100ms, mean_service_time: 100ms }
  _ = balancer.update(1s, [good, good, good])

  var untouched = copy balancer
  bad = Report { ..report(900, 5, 900), mean_service_time: -1ms }
  expect balancer.update(1s, [good, good, bad]) fails :negative("bulk")
  expect balancer.update(1s, [good, good, good]) == untouched.update(1s, [good, good, good])
}

type Count = Int where it >= 0
type Elapsed = Duration where it > 0s
type Wait = Duration where it >= 0s

data AnyReport {
  arrivals: Count,
  completions: Count,
  backlog: Count,
  mean_wait: Wait?,
  mean_service_time: Wait?,
}

fn AnyReport.report(self) -> Report {
  Report {
    ..report(@arrivals, @completions, @backlog),
    mean_wait: @mean_wait,
    mean_service_time: @mean_service_time,
  }
}

data AnyPeriod { elapsed: Elapsed, reports: [AnyReport; 3] }

test "any valid reports get an answer" (
  periods: List<AnyPeriod>,
  extra: Count,
  limit: Elapsed,
  part: Part,
) {
  goals: List<Goal> = [
    :ratio("standard", "bulk", 7, part),
    :limit("urgent", limit),
    :ratio("urgent", "bulk", part, 1),
    :limit("bulk", 10s),
  ]

  total = max(extra, 15)
  var balancer = Balancer(total, three_classes(), goals, each(WeightUnit.all))
  for period in periods {
    reports = period.reports.map(one => one.report())
    tuning = balancer.update(period.elapsed, reports)
    expect tuning.weights.sum() == total
    expect tuning.predicted_waits.all(wait => wait >= 0s)
  }
}

test "an idle class lends its minimum only to a goal, and has it back with its first item" {
  classes = [class("urgent", 10), class("bulk", 40)]
  (swamped, idle) = (report(100, 100, 900), report(0, 0, 0))

  var relaxed = Balancer(100, classes, [])
  expect relaxed.update(1s, [swamped, idle]).weights == [60, 40]

  var strict = Balancer(100, classes, [:limit("urgent", 1s)])
  expect strict.update(1s, [swamped, idle]).weights == [99, 1]
  expect strict.update(1s, [swamped, report(1, 0, 1)]).weights == [60, 40]
}

test "an idle class with a limit lends only to a more important goal" {
  classes = [class("urgent", 40), class("bulk", 10)]
  reports = [report(0, 0, 0), report(100, 100, 900)]

  var urgent_first = Balancer(100, classes, [:limit("urgent", 1s), :limit("bulk", 1s)])
  tuning = urgent_first.update(1s, reports)
  expect tuning.dormant == [:limit("urgent", 1s)] and tuning.set_aside == [:limit("bulk", 1s)]
  expect tuning.weights[0] >= 40

  var bulk_first = Balancer(100, classes, [:limit("bulk", 1s), :limit("urgent", 1s)])
  expect bulk_first.update(1s, reports).weights == [1, 99]
}

test "the goals of an idle class are dormant, and don't pass through it" {
  goals: List<Goal> = [:ratio("urgent", "standard", 1, 1000), :ratio("standard", "bulk", 1, 1000)]
  var balancer = Balancer(100, three_classes(), goals)
  tuning = balancer.update(1s, [report(100, 100, 900), report(0, 0, 0), report(100, 100, 900)])
  expect tuning.dormant == goals and tuning.set_aside.is_empty()
  expect (tuning.weights[0] - tuning.weights[2]).abs() <= 4
}

test "a class that stalled and then emptied holds up nobody" {
  goals: List<Goal> = [:limit("urgent", 10ms), :limit("bulk", 1s)]
  var balancer = Balancer(100, [class("urgent"), class("bulk")], goals)
  for _ in 0..10 {
    expect balancer.update(1s, [report(0, 0, 50), report(100, 100, 10)]).set_aside == goals
  }

  tuning = balancer.update(1s, [report(0, 0, 0), report(100, 100, 10)])
  expect tuning.set_aside.is_empty() and tuning.weights[1] > tuning.weights[0]
}

test "the README's example" {
  classes = [class("urgent", 50), class("standard", 50), class("bulk", 50)]
  var balancer = Balancer(1000, classes, promises() + [:limit("bulk", 5s)])
  tuning =
    balancer.update(1s, [report(100, 100, 150), report(120, 100, 900), report(120, 100, 900)])
  expect tuning.weights == [479, 341, 180] and tuning.set_aside == [:limit("bulk", 5s)]
}

test "the same reports call for more shares, but not for more workers" {
  goals: List<Goal> = [:limit("urgent", 1s), :limit("standard", 2s), :limit("bulk", 5s)]
  quick = Report { ..report(100, 80, 20), mean_wait: 200ms }
  reports = [Report { ..report(20, 4, 16), mean_wait: 800ms }, quick, quick]

  // One server that completes 4 of 20 items is falling behind.
  var shares = Balancer(100, three_classes(), goals)
  expect shares.update(1s, reports).weights == [90, 5, 5]

  // But 34 workers have the other 16 in hand.
  var workers = Balancer(100, three_classes(), goals, unit: :worker)
  tuning = workers.update(1s, reports)
  expect tuning.weights[0] <= 34 and tuning.set_aside.is_empty()
  expect tuning.predicted_waits == [800ms, 200ms, 200ms]
}

test "a service in which everything takes longer by one factor gets the same answers" {
  // A power of two leaves even the rounding alone.
  factor = 64
  unit = each(WeightUnit.all)
  var usual = Balancer(300, three_classes(), promises(), unit)
  var slowed = Balancer(300, three_classes(), [:limit("urgent", 1s * factor), promises()[1]], unit)
  var rng = random.new(each(0..30))
  for _ in 0..20 {
    elapsed = rng.between(100, 3000) * 1ms
    reports = List.filled_by(3, _ => drawn_report(edit rng))
    slow_reports =
      reports.map(one => Report { ..one, mean_wait: one.mean_wait.map(wait => wait * factor) })

    (first, second) =
      (usual.update(elapsed, reports), slowed.update(elapsed * factor, slow_reports))
    expect first.weights == second.weights and first.set_aside.size == second.set_aside.size
  }
}

test "a time in service has no effect with shares, or where nothing was completed" {
  unit = each(WeightUnit.all)
  var untold = Balancer(300, three_classes(), promises(), unit)
  var told = copy untold, rng = random.new(each(0..30))
  for _ in 0..20 {
    reports = List.filled_by(3, _ => drawn_report(edit rng))
    with_times = reports.map(one => {
      if unit is :worker and one.completions > 0 { return one }
      Report { ..one, mean_service_time: rng.below(2000) * 1ms }
    })

    expect told.update(1s, with_times) == untold.update(1s, reports)
  }
}

// A class with work, which may be stalled or timed.
fn drawn_report(edit rng: random.Rng) -> Report {
  Report {
    arrivals: rng.below(200),
    completions: if rng.chance(0.1) { 0 } else { rng.between(1, 200) },
    backlog: 2 + rng.below(1 << rng.below(9)),
    mean_wait: if rng.chance(0.5) { some(rng.between(1, 1000) * 1ms) } else { none },
  }
}

test "a ratio that's out of reach is dormant only with under one item on average, or long jobs" {
  goals: List<Goal> = [:ratio("standard", "bulk", 1, 1000)]
  unit = each(WeightUnit.all)
  var balancer = Balancer(20, [class("standard"), class("bulk", 10)], goals, unit)

  // At 100 items a second, a wait of 10ms is one item on average. For workers, it's a job's time.
  wait = each(9ms, 11ms)
  tuning = balancer.update(1s, List.filled(2, Report { ..report(100, 100, 0), mean_wait: wait }))
  is_dormant = wait < 10ms or unit is :worker
  expect (tuning.dormant.size, tuning.set_aside.size) == if is_dormant { (1, 0) } else { (0, 1) }
}

test "a predicted wait that's too long for a Duration is the longest one" {
  var balancer = Balancer(1, [class("bulk")], [], each(WeightUnit.all))
  tuning = balancer.update(1h, [report(Int.max_value(), 1, Int.max_value())])
  expect tuning.predicted_waits == [Int.max_value() * 1us]
}

test "a class that drops most of its work and meets its limit costs nobody a goal" {
  goals: List<Goal> = [:limit("urgent", 1s), :limit("bulk", 2s)]
  var balancer =
    Balancer(100, [class("urgent", 50), class("bulk", 50)], goals, each(WeightUnit.all))

  // A full queue turns work away, or else work expires. Either way, the rest waits half a second.
  urgent = each(report(2000, 100, 50), Report { ..report(2000, 100, 1000), mean_wait: 500ms })
  for _ in 0..100 { _ = balancer.update(1s, [urgent, report(60, 60, 5)]) }

  tuning = balancer.update(1s, [urgent, report(60, 60, 5)])
  expect tuning.measured_waits[0] == 500ms and tuning.set_aside.is_empty()
}

test "a limit isn't kept while a queue that forms between reports keeps missing it" {
  goals: List<Goal> = [:limit("batch", 200ms)]
  var balancer = Balancer(100, [class("batch")], goals, each(WeightUnit.all))

  // The items all arrive just after one report, and the last is done just before the next.
  reports = [Report { ..report(1000, 1000, 0), mean_wait: 500ms }]
  for _ in 0..100 { _ = balancer.update(1s, reports) }
  expect balancer.update(1s, reports).set_aside == goals
}

test "a stalled class whose queue was dropped doesn't go on holding weight while it's idle" {
  goals: List<Goal> = [:limit("urgent", 30s), :limit("bulk", 2s)]
  var balancer = Balancer(100, [class("urgent"), class("bulk")], goals)
  for _ in 0..10 { _ = balancer.update(1s, [report(0, 0, 5), report(0, 0, 0)]) }
  for _ in 0..100 {
    _ = balancer.update(1s, [report(0, 0, 0), report(100, 100, 900)])
  }

  expect balancer.weights == [1, 99]
}

const promptly: Goal = :on_time("urgent", 100ms, 95, 100)

fn on_time_balancer(goals: [Goal] = [promptly, :limit("bulk", 5s)]) -> Balancer {
  Balancer(1000, [class("urgent", 50), class("bulk", 50)], goals)
}

expect "{promptly}" == "urgent has 95/100 done within 100ms"

test "an on-time goal needs a class, a deadline above 0, and a part between 0 and 1" {
  expect on_time_balancer([:on_time("x", 1s, 1, 2)]) fails :unknown_class("x")
  expect on_time_balancer([:on_time("urgent", each(0s, -1s), 95, 100)]) fails :not_positive(_)
  expect on_time_balancer([:on_time("urgent", 1s, each(100, 101), 100)]) fails :part_not_below_one(
    _
  )

  (part, whole) = each((0, 100), (-1, 100), (1, 0), (-95, -100))
  expect on_time_balancer([:on_time("urgent", 1s, part, whole)]) fails :not_positive(_)
}

test "a class's on-time goals share one deadline, and contradict no limit or ratio" {
  expect on_time_balancer([promptly, :on_time("urgent", 1s, 99, 100)]) fails :different_deadlines(
    "urgent"
  )

  goals: List<Goal> = [
    promptly,
    :on_time("urgent", 100ms, 99, 100),
    :on_time("bulk", 1s, 1, 2),
    :limit("urgent", 1h),
    :ratio("urgent", "bulk", 1000, 1),
  ]

  expect on_time_balancer(goals).goals == goals
}

// Urgent's report, beside one of nothing but zeros.
fn urgent_alone(arrivals: Int, completions: Int, backlog: Int, late_count: Int?) -> List<Report> {
  [Report { arrivals, completions, backlog, late_count }, report(0, 0, 0)]
}

test "the measured part counts dropped jobs as missed" {
  var balancer = on_time_balancer()
  first = balancer.update(1s, urgent_alone(100, 80, 10, 8))
  expect first.measured_on_time == [some(0.8), none]
  expect first.predicted_on_time[0] is some(part) and 0.0 <= part <= 1.0
  expect first.predicted_on_time[1] is none

  var untouched = copy balancer
  expect balancer.update(1s, urgent_alone(100, 80, 10, 81)) fails :more_late_than_completed(
    "urgent"
  )
  expect balancer.update(1s, urgent_alone(100, 80, 10, -1)) fails :negative("urgent")
  expect balancer.update(1s, urgent_alone(100, 80, 10, none)) fails :late_count_missing("urgent")

  idle = urgent_alone(0, 0, 0, none)
  emptied = balancer.update(1s, idle)
  expect emptied == untouched.update(1s, idle)
  expect emptied.measured_on_time == [some(0.0), none]

  quiet = balancer.update(1s, idle)
  expect quiet.measured_on_time == [none, none] and quiet.dormant.has(promptly)
  expect balancer.update(1s, urgent_alone(10, 20, 0, 5)).measured_on_time == [some(0.75), none]
}

test "dropped jobs are counted exactly, however large the counts are" {
  huge = Int.max_value()
  var balancer = on_time_balancer()
  expect balancer.update(1s, urgent_alone(huge, 1, huge - 2, 0)).measured_on_time[0] == 0.5
  expect balancer.update(1s, urgent_alone(huge, huge, 0, 0)).measured_on_time[0] == 0.5
}

test "a class with no on-time goal has its late count checked, and otherwise ignored" {
  var untold = Balancer(300, three_classes(), promises(), each(WeightUnit.all))
  var told = copy untold, rng = random.new(each(0..30))
  good = report(5, 5, 0)
  expect told.update(1s, [good, good, Report { ..good, late_count: -1 }]) fails :negative("bulk")
  expect told.update(1s, [
    good,
    good,
    Report { ..good, late_count: 6 },
  ]) fails :more_late_than_completed("bulk")
  for _ in 0..20 {
    reports = List.filled_by(3, _ => drawn_report(edit rng))
    counted = reports.map(one => Report { ..one, late_count: rng.between(0, one.completions) })
    expect told.update(1s, counted) == untold.update(1s, reports)
  }
}

test "any valid reports get on-time parts from 0 to 1" (
  periods: List<(AnyPeriod, Count)>,
  extra: Count,
  deadline: Elapsed,
  whole: Part,
) {
  goals: List<Goal> = [
    :on_time("urgent", deadline, 1, max(whole, 2)),
    :ratio("urgent", "bulk", whole, 1),
    :on_time("bulk", 1s, 9, 10),
    :on_time("urgent", deadline, max(whole, 2) - 1, max(whole, 2)),
  ]

  total = max(extra, 15)
  var balancer = Balancer(total, three_classes(), goals, each(WeightUnit.all))
  for (period, late) in periods {
    reports =
      period.reports.map(one => Report { ..one.report(), late_count: min(late, one.completions) })
    tuning = balancer.update(period.elapsed, reports)
    expect tuning.weights.sum() == total
    expect tuning.predicted_on_time.map(part => part is not none) == [true, false, true]
    for part in tuning.measured_on_time + tuning.predicted_on_time {
      expect part is none or (part is some(known) and 0.0 <= known <= 1.0)
    }
  }
}

test "an on-time goal isn't kept while its class completes nothing" {
  var balancer = Balancer(
    1000,
    [class("urgent"), class("bulk")],
    [promptly, :limit("bulk", 1s)],
    each(WeightUnit.all),
  )

  // Its work is either stuck or all turned away.
  (arrivals, backlog) = each((0, 5), (5, 0))
  reports = [report(arrivals, 0, backlog), report(100, 100, 900)]
  for _ in 0..30 { _ = balancer.update(1s, reports) }
  tuning = balancer.update(1s, reports)
  expect tuning.set_aside.has(promptly)
  expect tuning.predicted_on_time[0] is some(part) and part < 0.95
}

test "a mean wait after many periods without one doesn't set an on-time goal aside" {
  var balancer = on_time_balancer()
  _ = balancer.update(1s, urgent_alone(41, 40, 1, 0))
  _ = balancer.update(1s, urgent_alone(39, 40, 0, 0))
  (plain, bulk) = (Report { ..report(40, 40, 0), late_count: 1 }, report(0, 0, 0))
  untimed = Report { ..plain, mean_wait: each(none, some(0s)) }
  for _ in 0..500 { _ = balancer.update(1s, [untimed, bulk]) }
  expect balancer.update(1s, [Report { ..plain, mean_wait: 20ms }, bulk]).set_aside.is_empty()
}

// It starts at 37, 32 and 31.
fn scalable_balancer(unit: WeightUnit) -> Balancer {
  classes = [class("urgent", 10), class("standard", 5), class("bulk", 5)]
  Balancer(100, classes, [:limit("urgent", 1s)], unit)
}

test "a change of total scales the current weights, and the next update divides the new total" {
  var balancer = scalable_balancer(each(WeightUnit.all))
  expect balancer.change_total(200) == [74, 64, 62]
  expect balancer.total == 200 and balancer.weights == [74, 64, 62]
  expect balancer.change_total(100) == [37, 32, 31]
  expect balancer.change_total(150) == [56, 48, 46]
  expect balancer.update(1s, List.filled(3, report(100, 100, 10))).weights.sum() == 150
}

test "the README's example of a change of total" {
  var balancer = scalable_balancer(:worker)
  expect balancer.weights == [37, 32, 31]
  expect balancer.change_total(150) == [56, 48, 46]
}

test "a change of total is exact, however large the total is" {
  var smaller = scalable_balancer(each(WeightUnit.all))
  var largest = copy smaller
  expect smaller.change_total(70) == [26, 22, 22]
  expect largest.change_total(Int.max_value())
    == [3_412_647_653_636_267_049, 2_951_479_051_793_528_258, 2_859_245_331_424_980_500]
  expect largest.change_total(100) == [37, 32, 31]
}

test "a refused total, or the current one, changes no answer" {
  var untouched = scalable_balancer(each(WeightUnit.all))
  var balancer = copy untouched, rng = random.new(each(0..10))
  for _ in 0..20 {
    for total in [19, 0, -1, Int.min_value()] {
      expect Balancer(total, balancer.classes, balancer.goals) fails :minimums_exceed_total
      expect balancer.change_total(total) fails :minimums_exceed_total
    }

    expect balancer.change_total(100) == untouched.weights and balancer.total == 100

    // An idle class may have lent its minimum.
    reports =
      List.filled_by(3, _ => if rng.chance(0.2) { report(0, 0, 0) } else { drawn_report(edit rng) })
    expect balancer.update(1s, reports) == untouched.update(1s, reports)
  }
}

test "a smaller total leaves a class with a backlog its minimum, and any other at least 1" {
  var unstarted = scalable_balancer(each(WeightUnit.all))
  var balancer = copy unstarted
  expect unstarted.change_total(20) == [8, 6, 6]

  reports = [report(100, 100, 9000), report(5, 5, 1), report(0, 0, 0)]
  expect balancer.update(1s, reports).weights == [94, 5, 1]

  // In proportion, these would be 19, 1 and 0.
  expect balancer.change_total(20) == [14, 5, 1]
}

test "a change of total keeps the last backlog" {
  goals: List<Goal> = [:on_time("urgent", 20ms, 9, 10), :limit("bulk", 5s)]
  var balancer = on_time_balancer(goals)
  before = balancer.update(1s, urgent_alone(100, 80, 10, 8)).weights
  expect balancer.change_total(2000) == before.map(weight => 2 * weight)

  tuning = balancer.update(1s, urgent_alone(0, 5, 0, 0))
  expect tuning.measured_on_time[0] == 0.5 and tuning.weights.sum() == 2000
}

const mixed_goals: List<Goal> = [promptly, :ratio("standard", "bulk", 1, 2), :limit("bulk", 5s)]

fn drawn_late_report(edit rng: random.Rng) -> Report {
  drawn = drawn_report(edit rng)
  Report { ..drawn, late_count: rng.between(0, drawn.completions / 10) }
}

test "a total that's multiplied and changed back has forgotten nothing" {
  var untouched = Balancer(300, three_classes(), mixed_goals, each(WeightUnit.all))
  var balancer = copy untouched, rng = random.new(each(0..10))
  for _ in 0..50 {
    _ = balancer.change_total(300 * rng.between(2, 1000))
    expect balancer.change_total(300) == untouched.weights
    reports = List.filled_by(3, _ => drawn_late_report(edit rng))
    expect balancer.update(1s, reports) == untouched.update(1s, reports)
  }
}

test "any totals between any valid reports keep the sum and the minimums" (
  steps: List<(List<Int>, AnyPeriod)>,
) {
  var balancer = Balancer(100, three_classes(), mixed_goals, each(WeightUnit.all))
  var backlogs = [0, 0, 0]
  for (totals, period) in steps {
    for total in totals {
      if total < 15 {
        expect balancer.change_total(total) fails :minimums_exceed_total
        continue
      }

      weights = balancer.change_total(total)
      expect weights.sum() == total
      for at, weight in weights {
        expect weight >= if backlogs[at] > 0 { 5 } else { 1 }
      }
    }

    reports = period.reports.map(one => Report { ..one.report(), late_count: 0 })
    expect balancer.update(period.elapsed, reports).weights.sum() == balancer.total
    for at, one in reports { backlogs[at] = one.backlog }
  }
}

test "a total that's changed before the first report gets the answers of a setup with that total" {
  classes = [class("urgent", 50), class("bulk", 50)]
  goals: List<Goal> = [promptly, :limit("bulk", 5s)]
  unit = each(WeightUnit.all)
  var fresh = Balancer(1000, classes, goals, unit)
  var changed = Balancer(each(100, 100_000), classes, goals, unit)
  expect changed.change_total(1000) == fresh.weights

  // With no timings, urgent's need starts as a guess.
  reports = [Report { ..report(40, 40, 0), late_count: 1 }, report(100, 100, 900)]
  for _ in 0..10 {
    expect changed.update(1s, reports) == fresh.update(1s, reports)
  }
}

test "a canceled job that's taken off a later period's arrivals isn't counted as dropped" {
  var balancer = on_time_balancer()
  _ = balancer.update(1s, urgent_alone(100, 90, 10, 0))

  // Four of that backlog are canceled, and the rest are completed with 100 new jobs.
  expect balancer.update(1s, urgent_alone(100 - 4, 106, 0, 0)).measured_on_time[0] == 1.0
}

test "nor are canceled jobs that are left in the backlog until there are arrivals to take them off" {
  var balancer = on_time_balancer()
  _ = balancer.update(1s, urgent_alone(100, 80, 20, 0))

  // Ten of that backlog are canceled and ten are completed, with no new jobs until the next period.
  expect balancer.update(1s, urgent_alone(0, 10, 10, 0)).measured_on_time[0] == 1.0
  expect balancer.update(1s, urgent_alone(100 - 10, 100, 0, 0)).measured_on_time[0] == 1.0
}
