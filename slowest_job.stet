// Works out the most weight that any of a class's jobs has needed to be on time, with shares.
//
// Misses can't show that less weight would do until thousands of them were expected and didn't
// come. Timings can, since a job's wait times its weight says how large it was.

import ./period { Period }

// It takes this many timed jobs, in this many periods, to have seen a slow one.
const telling_jobs = 200.0
const telling_periods = 30.0

// A later job may be this many times as slow, and still be on time.
const room = 1.5

// A slow job is forgotten in about this many timed periods.
const remembered_periods = 10_000.0

pub type SlowestJob {
  jobs: F64 = 0.0,
  periods: F64 = 0.0,
  // These are the weights at which the mean job and the slowest would just have been on time.
  mean: F64 = 0.0,
  slowest: F64 = 0.0,
}

pub fn SlowestJob.new() -> SlowestJob { SlowestJob {} }

// Takes a period, and how many of its jobs were late or dropped.
pub fn SlowestJob.observe(edit self, period: Period, missed: F64, deadline: F64) {
  weight = F64(period.weight)
  if missed > 0.0 { @slowest = max(@slowest, weight) }
  if period.completions > 0.0 and period.timed_wait is some(wait) {
    needed = weight * wait / deadline
    @jobs += period.completions
    @periods += 1.0
    @mean += (needed - @mean) * period.completions / @jobs

    // A mean wait hides which job was slow, so all of its excess is put down to one.
    slowest = needed + max(needed - @mean, 0.0) * (period.completions - 1.0)
    @slowest = max(@slowest * (1.0 - 1.0 / remembered_periods), slowest)
  }
}

// The most weight that's worth holding against chance, however rare misses have to be.
pub fn SlowestJob.enough_weight(self) -> F64 {
  if @jobs < telling_jobs or @periods < telling_periods { F64.infinity() } else { room * @slowest }
}
