// Checks what a class holds and lends while it has no work.

import balancer { Balancer, Goal }
import ./scripted { class, report, three_classes }

test "an idle class lends its minimum only to a goal, and has it back with its first item" {
  classes = [class("urgent", 10), class("bulk", 40)]
  (swamped, idle) = (report(100, 100, 900), report(0, 0, 0))

  var relaxed = Balancer(100, classes, [])
  expect relaxed.update(1s, [swamped, idle]).weights == [60, 40]

  var strict = Balancer(100, classes, [:limit("urgent", 1s)])
  expect strict.update(1s, [swamped, idle]).weights == [99, 1]
  expect strict.update(1s, [swamped, report(1, 0, 1)]).weights == [60, 40]
}

test "an idle class with a limit lends only to a more important goal" {
  classes = [class("urgent", 40), class("bulk", 10)]
  reports = [report(0, 0, 0), report(100, 100, 900)]

  var urgent_first = Balancer(100, classes, [:limit("urgent", 1s), :limit("bulk", 1s)])
  tuning = urgent_first.update(1s, reports)
  expect tuning.dormant == [:limit("urgent", 1s)] and tuning.set_aside == [:limit("bulk", 1s)]
  expect tuning.weights[0] >= 40

  var bulk_first = Balancer(100, classes, [:limit("bulk", 1s), :limit("urgent", 1s)])
  expect bulk_first.update(1s, reports).weights == [1, 99]
}

test "the goals of an idle class are dormant, and don't pass through it" {
  goals: List<Goal> = [:ratio("urgent", "standard", 1, 1000), :ratio("standard", "bulk", 1, 1000)]
  var balancer = Balancer(100, three_classes(), goals)
  tuning = balancer.update(1s, [report(100, 100, 900), report(0, 0, 0), report(100, 100, 900)])
  expect tuning.dormant == goals and tuning.set_aside.is_empty()
  expect (tuning.weights[0] - tuning.weights[2]).abs() <= 4
}

test "a class that stalled and then emptied holds up nobody" {
  goals: List<Goal> = [:limit("urgent", 10ms), :limit("bulk", 1s)]
  var balancer = Balancer(100, [class("urgent"), class("bulk")], goals)
  for _ in 0..10 {
    expect balancer.update(1s, [report(0, 0, 50), report(100, 100, 10)]).set_aside == goals
  }

  tuning = balancer.update(1s, [report(0, 0, 0), report(100, 100, 10)])
  expect tuning.set_aside.is_empty() and tuning.weights[1] > tuning.weights[0]
}

test "a stalled class whose queue was dropped doesn't go on holding weight while it's idle" {
  goals: List<Goal> = [:limit("urgent", 30s), :limit("bulk", 2s)]
  var balancer = Balancer(100, [class("urgent"), class("bulk")], goals)
  for _ in 0..10 { _ = balancer.update(1s, [report(0, 0, 5), report(0, 0, 0)]) }
  for _ in 0..100 {
    _ = balancer.update(1s, [report(0, 0, 0), report(100, 100, 900)])
  }

  expect balancer.weights == [1, 99]
}
