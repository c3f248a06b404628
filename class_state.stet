// What the balancer knows about one class, and how a report adds to it.

part of balancer

type ClassState {
  // The backlog in its last report, with any hung jobs. It's 0 before the first.
  reported_backlog: Int = 0,
  reader: Reader,
  predictor: Predictor,
  // This is none for a class with no on-time goal.
  punctuality: Punctuality?,
  overflow: Overflow = Overflow(),
}

fn ClassState.new(unit: WeightUnit, take punctuality: Punctuality?) -> ClassState {
  ClassState { reader: Reader(unit), predictor: Predictor(unit), punctuality }
}

// Takes the report on a period in which the class had this weight. `was_slowed` is whether that
// kept it waiting for a ratio, while workers were spare.
fn ClassState.observe(edit self, report: Report, elapsed: Duration, weight: Int, was_slowed: Bool) {
  proved require elapsed > 0s and weight >= 1 and not report.has_negative()
  claim never panics
  claim @reported_backlog == report.backlog
  claim (@punctuality is none) == (old @punctuality is none)
  claim identical(@predictor.forecast.seconds, elapsed.float_seconds())

  period = @reader.read(report.period(elapsed, weight, @reported_backlog))
  @predictor.observe(period)
  if edit @punctuality is some(punctuality) {
    punctuality.observe(period, report.finished(@reported_backlog), @predictor)
  }

  @overflow.observe(was_slowed, report.dropped(@reported_backlog) > 0, report.completions > 0)
  @reported_backlog = report.backlog
}

// Takes the weight that setup would give the class at a new total.
fn ClassState.set_first_weight(edit self, weight: Int) {
  claim @knows_the_same_as(old self)

  if edit @punctuality is some(punctuality) { punctuality.set_first_weight(weight) }
}

// What the planner needs to know, once the class's last report has been observed.
fn ClassState.standing(self, minimum: Int, weight: Int, is_idle: Bool) -> Standing {
  Standing {
    minimum,
    // Weight that was for work that has been dropped needn't be given up gradually.
    last_weight: if @predictor.has_dropped_stall { 1 } else { weight },
    forecast: @predictor.forecast,
    is_idle,
    has_queue: @predictor.has_queue(),
    usual_wait: @predictor.usual_wait(),
    on_time: @punctuality?.forecast() else OnTimeForecast {},
    usually_missed: @punctuality?.usually_missed(),
    overflows: @overflow.is_recent(),
  }
}

// The part of a report's finished jobs that were on time. The report can't have been observed yet.
fn ClassState.measured_on_time(self, report: Report) -> F64? {
  if @punctuality is none { return none }
  finished = report.completions + report.dropped(@reported_backlog)
  if finished == 0 { none } else { F64(report.on_time()) / F64(finished) }
}

fn ClassState.predicted_on_time(self, weight: Int) -> F64? {
  @punctuality.map(punctuality => 1.0 - punctuality.forecast().missed_at(weight))
}

// Only a report with no completions may lack a late count here.
fn Report.on_time(self) -> i128 { i128(@completions) - (@late_count else 0) }

// Dropped jobs are what the counts leave over.
fn Report.dropped(self, last_backlog: Int) -> i128 {
  max(i128(last_backlog) + @arrivals - @completions - @backlog, 0)
}

fn Report.finished(self, last_backlog: Int) -> Finished {
  Finished {
    on_time: F64(@on_time()),
    late: F64(@late_count else 0),
    dropped: F64(@dropped(last_backlog)),
  }
}

fn Report.period(self, elapsed: Duration, weight: Int, last_backlog: Int) -> ReportedPeriod {
  ReportedPeriod {
    seconds: elapsed.float_seconds(),
    weight,
    arrivals: F64(@arrivals),
    completions: F64(@completions),
    last_backlog: F64(last_backlog),
    backlog: F64(@backlog),
    timed_wait: @mean_wait.map(wait => wait.float_seconds()),
    service_time: @mean_service_time.map(service_time => service_time.float_seconds()),
  }
}
