// Counts the jobs in a class's backlog that newer ones are overtaking. Times are in seconds.
//
// If a class is served in order, the jobs that it completes have waited about as long as its
// backlog has stood. So a backlog that outlasts far quicker jobs isn't in their way.

import ./period { ReportedPeriod }
import ./ranges

// A backlog is hung if it has stood over this many times as long as the completed jobs waited, and
// is over this many times the queue that their waits account for.
const overtaking_factor = 4.0

pub type HungJobs {
  count: F64 = 0.0,
  // How much of the backlog has stood with nothing completed, and for how long.
  standing: F64 = 0.0,
  seconds: F64 = 0.0,
}
  claim ranges.is_backlog(@count) and ranges.is_backlog(@standing)

pub fn HungJobs.new() -> HungJobs { HungJobs {} }

// Returns the period's backlog without its hung jobs.
pub fn HungJobs.observe(edit self, period: ReportedPeriod) -> F64 {
  proved require period.is_in_range()
  claim 0.0 <= result <= period.backlog

  @count = min(@count, period.backlog)
  @standing = min(@standing, period.backlog)
  @seconds += period.seconds
  if period.completions > 0.0 and period.timed_wait is some(wait) {
    if @is_overtaken(period, wait) { @count = @standing }

    // So long a wait may be that of a job that was taken to be hung.
    if wait >= @seconds { @count = 0.0 }
  }

  if period.completions > 0.0 or @standing <= @count {
    @standing = period.backlog
    @seconds = 0.0
  }

  period.backlog - @count
}

fn HungJobs.is_overtaken(self, period: ReportedPeriod, wait: F64) -> Bool {
  // Work that expires also stands in the backlog, and shows in no wait.
  has_drops = period.last_backlog + period.arrivals > period.completions + period.backlog
  queue = wait * period.completions / @seconds
  not has_drops
    and @seconds > overtaking_factor * wait
    and @standing - @count > overtaking_factor * queue
}
