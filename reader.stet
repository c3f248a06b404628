// Reads each period of one class in the light of the earlier ones, before anything is learned from
// it. Taken by itself, a report can make a class look far slower or quicker than it is.

import ./hung_jobs { HungJobs }
import ./predictor { Period, Timing }

// A mean wait also stands for this many later periods that complete jobs without one.
const timing_periods = 100

pub type Reader {
  // For how many more such periods the last mean wait stands.
  timing_left: Int = 0,
  // Whether the last completed jobs were judged by counts alone.
  is_counting: Bool = false,
  hung_jobs: HungJobs = HungJobs(),
}

pub fn Reader.new() -> Reader { Reader {} }

pub fn Reader.read(edit self, reported: Period) -> Period {
  proved require reported.is_in_range()
  claim never panics
  claim result.is_in_range() and identical(result.seconds, reported.seconds)

  timing = @timing_of(reported)

  // Only timings would show that jobs are no longer being overtaken.
  if @is_counting { @hung_jobs = HungJobs() }
  Period { ..reported, timing, backlog: @hung_jobs.observe(reported) }
}

fn Reader.timing_of(edit self, period: Period) -> Timing {
  if period.completions == 0.0 { return :unchanged }
  if period.is_timed() {
    @timing_left = timing_periods
    return if replace(edit @is_counting, false) { :started } else { :unchanged }
  }

  @is_counting = @timing_left <= 0
  if @is_counting { return :unchanged }
  @timing_left -= 1
  :skipped
}
