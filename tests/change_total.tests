// Checks the answers to a change of total, from written and drawn reports. resized_services.tests
// has the simulations.

import balancer { Balancer, Goal, Report, WeightUnit }
import random
import ./scripted {
  AnyPeriod, class, drawn_report, promptly, report, three_classes, urgent_alone, urgent_and_bulk,
}

const mixed_goals: List<Goal> = [promptly, :ratio("standard", "bulk", 1, 2), :limit("bulk", 5s)]

// It starts at 37, 32 and 31.
fn scalable_balancer(unit: WeightUnit) -> Balancer {
  classes = [class("urgent", 10), class("standard", 5), class("bulk", 5)]
  Balancer(100, classes, [:limit("urgent", 1s)], unit)
}

fn drawn_late_report(edit rng: random.Rng) -> Report {
  drawn = drawn_report(edit rng)
  Report { ..drawn, late_count: rng.between(0, drawn.completions / 10) }
}

test "a change of total scales the current weights, and the next update divides the new total" {
  var balancer = scalable_balancer(each(WeightUnit.all))
  expect balancer.change_total(200) == [74, 64, 62]
  expect balancer.total == 200 and balancer.weights == [74, 64, 62]
  expect balancer.change_total(100) == [37, 32, 31]
  expect balancer.change_total(150) == [56, 48, 46]
  expect balancer.update(1s, List.filled(3, report(100, 100, 10))).weights.sum() == 150
}

test "the README's example of a change of total" {
  var balancer = scalable_balancer(:worker)
  expect balancer.weights == [37, 32, 31]
  expect balancer.change_total(150) == [56, 48, 46]
}

test "a change of total is exact, however large the total is" {
  var smaller = scalable_balancer(each(WeightUnit.all))
  var largest = copy smaller
  expect smaller.change_total(70) == [26, 22, 22]
  expect largest.change_total(Int.max_value())
    == [3_412_647_653_636_267_049, 2_951_479_051_793_528_258, 2_859_245_331_424_980_500]
  expect largest.change_total(100) == [37, 32, 31]
}

test "a smaller total leaves a class with a backlog its minimum, and any other at least 1" {
  var unstarted = scalable_balancer(each(WeightUnit.all))
  var balancer = copy unstarted
  expect unstarted.change_total(20) == [8, 6, 6]

  reports = [report(100, 100, 9000), report(5, 5, 1), report(0, 0, 0)]
  expect balancer.update(1s, reports).weights == [94, 5, 1]

  // In proportion, these would be 19, 1 and 0.
  expect balancer.change_total(20) == [14, 5, 1]
}

test "any totals between any valid reports keep the sum and the minimums" (
  steps: List<(List<Int>, AnyPeriod)>,
) {
  var balancer = Balancer(100, three_classes(), mixed_goals, each(WeightUnit.all))
  var backlogs = [0, 0, 0]
  for (totals, period) in steps {
    for total in totals {
      if total < 15 {
        expect balancer.change_total(total) fails :minimums_exceed_total
        continue
      }

      weights = balancer.change_total(total)
      expect weights.sum() == total
      for at, weight in weights {
        expect weight >= if backlogs[at] > 0 { 5 } else { 1 }
      }
    }

    reports = period.reports.map(one => Report { ..one.report(), late_count: 0 })
    expect balancer.update(period.elapsed, reports).weights.sum() == balancer.total
    for at, one in reports { backlogs[at] = one.backlog }
  }
}

test "a refused total, or the current one, changes no answer" {
  var untouched = scalable_balancer(each(WeightUnit.all))
  var balancer = copy untouched, rng = random.new(each(0..10))
  for _ in 0..20 {
    for total in [19, 0, -1, Int.min_value()] {
      expect Balancer(total, balancer.classes, balancer.goals) fails :minimums_exceed_total
      expect balancer.change_total(total) fails :minimums_exceed_total
    }

    expect balancer.change_total(100) == untouched.weights and balancer.total == 100

    // An idle class may have lent its minimum.
    reports =
      List.filled_by(3, _ => if rng.chance(0.2) { report(0, 0, 0) } else { drawn_report(edit rng) })
    expect balancer.update(1s, reports) == untouched.update(1s, reports)
  }
}

test "a change of total keeps the last backlog" {
  goals: List<Goal> = [:on_time("urgent", 20ms, 9, 10), :limit("bulk", 5s)]
  var balancer = urgent_and_bulk(goals)
  before = balancer.update(1s, urgent_alone(100, 80, 10, 8)).weights
  expect balancer.change_total(2000) == before.map(weight => 2 * weight)

  tuning = balancer.update(1s, urgent_alone(0, 5, 0, 0))
  expect tuning.measured_on_time[0] == 0.5 and tuning.weights.sum() == 2000
}

test "a total that's multiplied and changed back has forgotten nothing" {
  var untouched = Balancer(300, three_classes(), mixed_goals, each(WeightUnit.all))
  var balancer = copy untouched, rng = random.new(each(0..10))
  for _ in 0..50 {
    _ = balancer.change_total(300 * rng.between(2, 1000))
    expect balancer.change_total(300) == untouched.weights
    reports = List.filled_by(3, _ => drawn_late_report(edit rng))
    expect balancer.update(1s, reports) == untouched.update(1s, reports)
  }
}

test "a total that's changed before the first report gets the answers of a setup with that total" {
  classes = [class("urgent", 50), class("bulk", 50)]
  goals: List<Goal> = [promptly, :limit("bulk", 5s)]
  unit = each(WeightUnit.all)
  var fresh = Balancer(1000, classes, goals, unit)
  var changed = Balancer(each(100, 100_000), classes, goals, unit)
  expect changed.change_total(1000) == fresh.weights

  // With no timings, urgent's need starts as a guess.
  reports = [Report { ..report(40, 40, 0), late_count: 1 }, report(100, 100, 900)]
  for _ in 0..10 {
    expect changed.update(1s, reports) == fresh.update(1s, reports)
  }
}
