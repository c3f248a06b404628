// Runs a balancer against a simulated service, and tallies what happens. With workers, each class
// has a crew of as many as its weight. With shares, it has one worker whose speed is its weight.

import balancer { Balancer, Class, Goal, Report, Tuning, WeightUnit }
import ../demo/service { Service }
import ./crew { Crew, Traffic }

pub type Trial {
  balancer: Balancer,
  // Whether the balancer is told the mean waits, or only the counts.
  is_timed: Bool,
  period: Duration,
  unit: WeightUnit,
  crews: List<Crew>,
}

// Sets up a balancer, and a service that serves by the same unit.
pub fn Trial.new(
  total: Int,
  classes: [Class],
  goals: [Goal],
  unit: WeightUnit,
  seed: Int = 1,
  is_timed: Bool = true,
  period: Duration = 1s,
) -> Trial {
  crews = List.filled_by(classes.size, at => Crew(seed * classes.size + at))
  Trial { balancer: Balancer(total, classes, goals, unit), is_timed, period, unit, crews }
}

// What happened to a class in some periods.
pub data Tally {
  completions: Int = 0,
  total_wait: F64 = 0.0,
  late: Int = 0,
  dropped: Int = 0,
  mean_weight: F64 = 0.0,
  // How much longer its backlog got.
  growth: Int = 0,
  // The mean number of its workers, beyond its minimum, that had no job.
  unused: F64 = 0.0,
}

pub data Outcome {
  tallies: List<Tally>,
  set_aside: List<List<Goal>> = [],
  dormant: List<List<Goal>> = [],
  predicted_on_time: List<List<F64?>> = [],
}

// What happens in this many periods. They come `after` so many more, which aren't counted.
pub fn Trial.run(edit self, periods: Int, traffic: [Traffic], after: Int = 0) -> Outcome {
  _ = @run_crews(after, traffic)
  @run_crews(periods, traffic)
}

// What happens in this many periods if the demo's service does the work, in place of the crews. It
// drops nothing and has no workers, so those aren't tallied.
pub fn Trial.run_service(edit self, edit service: Service, periods: Int, rates: [F64]) -> Outcome {
  var outcome = Outcome { tallies: List.filled(rates.size, Tally {}) }
  for _ in 0..periods {
    reports = service.run(@period, @balancer.weights, rates)
    for at, report in reports {
      outcome.tallies[at].add(report, @balancer.weights[at], periods)
    }

    outcome.add(@balancer.update(@period, reports.map(report => as_told(report, @is_timed))))
  }

  outcome
}

fn Trial.run_crews(edit self, periods: Int, traffic: [Traffic]) -> Outcome {
  var outcome = Outcome { tallies: List.filled(@crews.size, Tally {}) }
  for _ in 0..periods {
    var reports = List<Report>()
    for at, weight in copy @balancer.weights {
      report = @serve(at, weight, traffic[at])
      is_timed = @is_timed and @crews[at].working_periods % traffic[at].timing_gap == 0
      reports.push(as_told(report, is_timed))

      edit tally = outcome.tallies[at]
      tally.add(report, weight, periods)
      tally.dropped += @crews[at].dropped
      beyond_minimum = F64(weight - @balancer.classes[at].minimum)
      tally.unused += min(@crews[at].idle, beyond_minimum) / F64(periods)
    }

    outcome.add(@balancer.update(@period, reports))
  }

  outcome
}

fn as_told(report: Report, is_timed: Bool) -> Report {
  if is_timed { report } else { Report { ..report, mean_wait: none } }
}

// Takes the report on one of so many `periods`, and the weight that it was served by.
fn Tally.add(edit self, report: Report, weight: Int, periods: Int) {
  @completions += report.completions
  @total_wait += (report.mean_wait else 0s).float_seconds() * F64(report.completions)
  @late += report.late_count else 0
  @mean_weight += F64(weight) / F64(periods)
  @growth += report.arrivals - report.completions
}

fn Outcome.add(edit self, tuning: Tuning) {
  @set_aside.push(tuning.set_aside)
  @dormant.push(tuning.dormant)
  @predicted_on_time.push(tuning.predicted_on_time)
}

pub fn Trial.change_total(edit self, total: Int) { _ = @balancer.change_total(total) }

fn Trial.serve(edit self, class: Size, weight: Int, traffic: Traffic) -> Report {
  match @unit {
    :worker => @crews[class].run(@period, weight, traffic)
    :share => @crews[class].run(@period, 1, traffic, speed: weight)
  }
}

// The mean over all of a class's completed jobs, in seconds.
pub fn Outcome.wait(self, class: Size) -> F64 {
  @tallies[class].total_wait / F64(@tallies[class].completions)
}

pub fn Outcome.always_set_aside(self, goals: [Goal]) -> Bool { @set_aside.all(one => one == goals) }

// Whether just these goals were set aside in at least four periods of five.
pub fn Outcome.mostly_set_aside(self, goals: [Goal]) -> Bool {
  5 * @set_aside.count(one => one == goals) >= 4 * @set_aside.size
}

// The part of a class's completed and dropped jobs that were on time.
pub fn Outcome.on_time(self, class: Size) -> F64 {
  Tally { completions, late, dropped, .. } = @tallies[class]
  F64(completions - late) / F64(completions + dropped)
}
