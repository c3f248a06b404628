// Reads each period of one class in the light of the earlier ones, before anything is learned from
// it. Taken by itself, a report can make a class look far slower or quicker than it is.

import ./forecast { WeightUnit }
import ./hung_jobs { HungJobs }
import ./period { Period, ReportedPeriod, Timing }

// A mean wait also stands for this many later periods that complete jobs without one.
const timing_periods = 100

// The weight that a class had while it was idle shows in its averages for about this many periods
// that complete jobs.
const waking_periods = 20

pub type Reader {
  unit: WeightUnit,
  // For how many more periods the last mean wait stands.
  timing_left: Int = 0,
  // Whether the last completed jobs were judged by counts alone.
  is_counting: Bool = false,
  hung_jobs: HungJobs = HungJobs(),
  // For how many more periods the class counts as lately idle.
  waking_left: Int = 0,
  // The weight at which its first job since it was idle began, until that's done.
  first_job_weight: Int? = none,
}
  claim (@first_job_weight else 1) >= 1

pub fn Reader.new(unit: WeightUnit = :share) -> Reader { Reader { unit } }

pub fn Reader.read(edit self, reported: ReportedPeriod) -> Period {
  proved require reported.is_in_range()
  claim never panics
  claim result.is_in_range() and identical(result.seconds, reported.seconds)

  timing = @track_timing(reported)

  // Only timings would show that jobs are no longer being overtaken.
  if @is_counting { @hung_jobs = HungJobs() }
  backlog = @hung_jobs.observe(reported)

  ReportedPeriod { seconds, weight, arrivals, completions, timed_wait, service_time, .. } = reported
  var period = Period {
    seconds,
    weight,
    arrivals,
    completions,
    backlog,
    timed_wait,
    service_time,
    timing,
  }

  if @unit is :share { @allow_for_idling(edit period) }
  period
}

// Returns how the period's timing compares with the earlier ones.
fn Reader.track_timing(edit self, period: ReportedPeriod) -> Timing {
  if period.completions == 0.0 { return :unchanged }
  if period.timed_wait is not none {
    @timing_left = timing_periods
    return if replace(edit @is_counting, false) { :started } else { :unchanged }
  }

  @is_counting = @timing_left <= 0
  if @is_counting { return :unchanged }
  @timing_left -= 1
  :skipped
}

// A job that begins at an idle class's weight may be slow for that alone. If it were put down to
// the weight that it then draws, the class would seem to need more than there is, and so be left
// with its minimum whenever it's idle.
fn Reader.allow_for_idling(edit self, edit period: Period) {
  proved require period.is_in_range()
  claim period.is_in_range() and identical(period.seconds, old period.seconds)

  if @first_job_weight is some(weight) { period.weight = min(period.weight, weight) }
  is_first_job = @waking_left == waking_periods and period.completions == 0.0
  @first_job_weight = if is_first_job and period.backlog > 0.0 { period.weight } else { none }

  period.was_lately_idle = @waking_left > 0
  if period.is_idle() {
    @waking_left = waking_periods
  } else if period.completions > 0.0 and @waking_left > 0 {
    @waking_left -= 1
  }
}
