// What's particular to a class whose weight is a number of workers, each doing one job at a time.
// Times are in seconds.

import ./bisect { bisect }
import ./forecast { standby_workers }
import ./period { Period }

// The recent estimate of a job's time rests on about this many jobs, or periods if that's more.
const recent_jobs = 50.0
const recent_periods = 2.5

// The settled estimate rests on this many times as much. If it were noisier, it would set aside a
// limit that's a little above a job's time.
const settling = 5.0

// The two estimates seldom differ by this factor unless the jobs have changed.
const largest_drift = 1.5

// A report's time in service also stands for this many later periods that complete jobs without
// one.
const service_time_periods = 10

// The time that workers spent on some jobs. If a report only gives their wait, that includes
// queueing.
data Effort {
  jobs: F64 = 0.0,
  // Going by how many were busy at the ends of each period, which is noisy if jobs are short.
  sampled: F64 = 0.0,
  // Going by the jobs' waits. These bounds are close together while there are workers to spare.
  least: F64 = 0.0,
  most: F64 = 0.0,
}

fn Effort.add(edit self, new: Effort, kept: F64) {
  @jobs = @jobs * kept + new.jobs
  @sampled = @sampled * kept + new.sampled
  @least = @least * kept + new.least
  @most = @most * kept + new.most
}

fn Effort.per_job(self) -> F64 {
  if @jobs > 0.0 { @sampled.clamp(@least, @most) / @jobs } else { 0.0 }
}

// Works out how long a job takes once a worker has started it.
pub type JobTimer {
  in_service: F64,
  recent: Effort,
  settled: Effort,
  // The last time in service that a report gave, for as long as it stands.
  pub readonly service_time: F64? = none,
  periods_left: Int = 0,
}

pub fn JobTimer.new() -> JobTimer {
  JobTimer { in_service: 0.0, recent: Effort {}, settled: Effort {} }
}

// Takes a period, with the backlog at its start and the mean wait of any jobs that it completed.
pub fn JobTimer.observe(edit self, period: Period, opening: F64, mean_wait: F64?) {
  // A worker that's taken away still finishes its job.
  workers = F64(period.weight)
  at_start = min(opening, max(workers, @in_service))
  @in_service = min(period.backlog, max(workers, at_start - period.completions))

  jobs = period.completions
  var effort = Effort { jobs, sampled: (at_start + @in_service) / 2.0 * period.seconds }
  if mean_wait is some(wait) {
    @update_service_time(period)
    if @service_time is some(service_time) {
      spent = jobs * service_time
      effort = Effort { jobs, sampled: spent, least: spent, most: spent }
    } else {
      effort.least = jobs * least_job_seconds(period, wait)
      effort.most = jobs * wait
    }
  }

  // Without timings, only the jobs that are caught in service tell anything.
  is_timed = period.timed_wait is not none or @service_time is not none
  seen = if is_timed { jobs } else { min(jobs, max(@in_service, 1.0)) }
  aging = min(seen / recent_jobs, 1.0 / recent_periods)
  @recent.add(effort, (-aging).exp())
  @settled.add(effort, (-aging / settling).exp())

  (recent, settled) = (@recent.per_job(), @settled.per_job())
  if max(recent, settled) > min(recent, settled) * largest_drift { @settled = @recent }
}

fn JobTimer.update_service_time(edit self, period: Period) {
  if period.service_time is not none {
    @service_time = period.service_time
    @periods_left = service_time_periods
  } else if @periods_left > 0 {
    @periods_left -= 1
  } else {
    @service_time = none
  }
}

// The mean time of a job, when none has been completed for `stalled_seconds`. The jobs in service
// count as taking at least that long.
pub fn JobTimer.job_seconds(self, stalled_seconds: F64) -> F64 {
  usual = @settled.per_job()
  if stalled_seconds <= usual { return usual }
  usual + (stalled_seconds - usual) * @in_service / (@settled.jobs + @in_service)
}

// The job time that would explain a period's wait, if its jobs queued as random traffic does.
fn least_job_seconds(period: Period, wait: F64) -> F64 {
  rate = max(period.arrivals, period.completions) / period.seconds
  (job_seconds, _) = bisect(0.0, wait, tried => {
    load = tried * rate
    load + standby_workers(load, wait / tried - 1.0) > F64(period.weight)
  })

  job_seconds
}
