// Works out what part of a class's jobs take longer than its deadline once a worker has started
// them. No number of workers puts those on time. Times are in seconds.

import ./forecast { Forecast }
import ./period { Period }

// Once jobs queue for this part of their time, the late count says little about how long they take.
const longest_queueing = 0.25

// The estimate rests on about this many long jobs, but on no fewer and no more periods than these.
const remembered_jobs = 200.0
const fewest_periods = 10.0
const most_periods = 100.0

pub type LongJobs {
  // In these four sums, older periods count for less.
  long: F64 = 0.0,
  completed: F64 = 0.0,
  // The backlogs that the reports caught, and the least that they averaged between reports.
  caught: F64 = 0.0,
  implied: F64 = 0.0,
  // The backlog, without hung jobs, that was left by the last period that completed any jobs. It
  // stands in for the next such period's opening backlog, whatever has arrived in between.
  unhung_after_last_work: F64 = 0.0,
}

pub fn LongJobs.new() -> LongJobs { LongJobs {} }

// It's a standard error short, so that chance seldom sets a goal aside.
pub fn LongJobs.part(self) -> F64 {
  if @long > 1.0 { (@long - @long.sqrt()) / @completed } else { 0.0 }
}

// Takes a period that completed some jobs, and the forecast of waits that followed it. Returns how
// many of its `late` jobs would have been late with no queue.
pub fn LongJobs.observe(
  edit self,
  period: Period,
  late: F64,
  deadline: F64,
  waits: Forecast,
) -> F64 {
  waited = max((period.timed_wait else 0.0) * period.completions, late * deadline)
  @implied = @implied * (1.0 - 1.0 / fewest_periods) + waited / period.seconds
  @caught = @caught * (1.0 - 1.0 / fewest_periods) + period.backlog

  expected = @part() * period.completions
  seen = @long_among(late, period, deadline, waits)
  @unhung_after_last_work = period.backlog

  // A period that shows nothing still ages the estimate, or a wrong one could stand for good.
  aging = max(seen else 0.0, expected) / remembered_jobs
  kept = 1.0 - aging.clamp(1.0 / most_periods, 1.0 / fewest_periods)
  @long = @long * kept + (seen else 0.0)
  @completed = @completed * kept + if seen is none { 0.0 } else { period.completions }
  seen else min(expected, late)
}

// How many of the late jobs their queueing doesn't explain, if that can be told.
fn LongJobs.long_among(self, late: F64, period: Period, deadline: F64, waits: Forecast) -> F64? {
  // Every job had a worker at once, whatever else the reports show.
  if max(@unhung_after_last_work + period.arrivals, period.completions) <= F64(period.weight) {
    return late
  }

  (job, queueing) = (waits.fixed_wait(), try @queueing_in(period, waits))
  if queueing > longest_queueing * job { return none }

  // A job that queues waits about this long for a worker, with an exponential tail.
  spare = max(F64(period.weight) - job * period.completions / period.seconds, 1.0)
  delay = max(job / spare, queueing)

  // Queueing makes some ordinary jobs late, and more of those that are nearly too long.
  delayed = period.completions * queueing / delay * (-max(deadline - job, 0.0) / delay).exp()
  unexplained = max(late - delayed, 0.0) / (1.0 + queueing / job)

  // Any more would take the mean time of a job above what it is.
  min(unexplained, period.completions * job / deadline)
}

// The mean time for which the period's jobs waited for a worker, if the reports show it.
fn LongJobs.queueing_in(self, period: Period, waits: Forecast) -> F64? {
  if period.timed_wait is some(wait) and period.service_time is some(service_time) {
    return max(wait - service_time, 0.0)
  }

  // A batch may come and go between two reports.
  workers = F64(period.weight)
  if @implied > 2.0 * @caught and period.completions > workers { return none }

  job = waits.fixed_wait()
  at_ends = job * max(max(@unhung_after_last_work, period.backlog) / workers - 1.0, 0.0)
  max(waits.wait_at(period.weight) - job, at_ends)
}
