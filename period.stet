// What happened to one class in one period. Times are in seconds.

import ./ranges { product_grows }

// A period just as the caller reported it. Only the Reader takes one, and it makes a Period of it.
pub data ReportedPeriod {
  seconds: F64,
  // The weight that the class was served by.
  weight: Int,
  arrivals: F64,
  completions: F64,
  // The backlogs at its start and its end, with any hung jobs. The first report starts with 0.
  last_backlog: F64 = 0.0,
  backlog: F64,
  // The mean wait of the completed work, if the caller timed it.
  timed_wait: F64? = none,
  // The same for its time in service.
  service_time: F64? = none,
}

pub spec fn ReportedPeriod.is_in_range(self) -> Bool {
  ranges.is_period(@seconds)
    and @weight >= 1
    and ranges.is_reported(@arrivals)
    and ranges.is_reported(@completions)
    and ranges.is_backlog(@backlog)
    and 0.0 <= (@timed_wait else 0.0) <= ranges.longest_measured
}

// How a period's timing compares with the earlier ones. Counts see a short queue as either nothing
// or a whole job, so what they teach mustn't be mixed with what timings do.
pub type Timing =
  | unchanged
  // Its work was timed, and the earlier work was only counted.
  | started
  // Its work wasn't timed, and recent work was.
  | skipped

// A period as the Reader has read it, which is what's learned from. Wherever one comes with an
// `opening` backlog, that leaves out hung jobs too.
pub data Period {
  seconds: F64,
  // The weight that its work is put down to, which may be less than the class was served by.
  weight: Int,
  arrivals: F64,
  completions: F64,
  // The backlog at its end, without any hung jobs.
  backlog: F64,
  timed_wait: F64? = none,
  service_time: F64? = none,
  timing: Timing = :unchanged,
  // Whether one of the last few periods had no work.
  was_lately_idle: Bool = false,
}

pub fn Period.is_idle(self) -> Bool { @arrivals == 0.0 and @completions == 0.0 and @backlog == 0.0 }

pub spec fn Period.is_in_range(self) -> Bool {
  ranges.is_period(@seconds)
    and @weight >= 1
    and ranges.is_reported(@arrivals)
    and ranges.is_reported(@completions)
    and ranges.is_backlog(@backlog)
    and 0.0 <= (@timed_wait else 0.0) <= ranges.longest_measured
}

pub fn Period.drops_all_earlier_work(self) -> Bool { @backlog == 0.0 and @completions <= @arrivals }

// The arrivals, less the work that was dropped. That takes no service, so it delays nothing.
pub fn Period.kept_arrivals(self, opening: F64) -> F64 {
  (@backlog - opening + @completions).clamp(0.0, @arrivals)
}

// How much work a new item has to wait for.
pub fn Period.backlog_to_serve(self, opening: F64) -> F64 {
  proved require @is_in_range() and ranges.is_count(opening)
  claim 0.0 <= result <= 2e39

  wait = @timed_wait else return @backlog
  if @completions == 0.0 { return @backlog }

  // By Little's law, this is the mean queue of work that went on to be completed.
  rate = @completions / @seconds
  proof product_grows(wait, rate, ranges.longest_measured, 1e26)
  queue = wait * rate

  // A backlog may lose as large a share as was dropped in this period.
  served = @completions / max(opening + @arrivals - @backlog, @completions)
  (at_start, at_end) = (opening * served, @backlog * served)

  // A queue that comes and goes within a period may be caught at a high or a low by every report.
  if wait < @seconds and @backlog <= @arrivals { return shifted_end(at_start, at_end, queue) }

  queue.clamp(at_end, @backlog)
}

// Moves both ends of a period by the least that puts its `mean` between them, and returns the
// later.
fn shifted_end(start: F64, end: F64, mean: F64) -> F64 {
  proved require ranges.is_count(start) and ranges.is_count(end) and 0.0 <= mean <= 1e39
  claim 0.0 <= result <= 2e39

  nearest = mean.clamp(min(start, end), max(start, end))
  end + (mean - nearest)
}

// The jobs that were completed or dropped in one period.
pub data Finished { on_time: F64, late: F64, dropped: F64 }

pub fn Finished.missed(self) -> F64 { @late + @dropped }
pub fn Finished.count(self) -> F64 { @on_time + @missed() }
pub fn Finished.is_all_dropped(self) -> Bool { @dropped > 0.0 and @dropped == @count() }
