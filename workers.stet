// What's particular to a class whose weight is a number of workers, each doing one job at a time:
// learning how long its jobs take, and how bursty they are. The formulas that use those are in
// forecast.stet. Times are in seconds.

import ./bisect { bisect }
import ./forecast { Forecast, largest_correction, negligible_delay, standby_workers }
import ./period { Period }
import ./ranges

// The recent estimate of a job's time rests on about this many jobs, or periods if that's more.
const recent_jobs = 50.0
const recent_periods = 2.5

// The settled estimate rests on this many times as much. If it were noisier, it would set aside a
// limit that's a little above a job's time.
const settling = 5.0

// The two estimates seldom differ by this factor unless the jobs have changed.
const largest_drift = 1.5

// A report's time in service also stands for this many later periods that complete jobs without
// one.
const service_time_periods = 10

// The share of each period's error in the queueing that goes into the burstiness.
const burstiness_gain = 0.1

// This much burstiness for each job is more than enough to give every job its own worker.
const burstiness_per_job = 10.0

// How much of the burstiness that batches called for is kept at a period that shows none.
const batch_memory = 0.9

// The time that workers spent on some jobs. If a report only gives their wait, that includes
// queueing.
data Effort {
  jobs: F64 = 0.0,
  // Going by how many were busy at the ends of each period, which is noisy if jobs are short.
  sampled: F64 = 0.0,
  // Going by the jobs' waits. These bounds are close together while there are workers to spare.
  least: F64 = 0.0,
  most: F64 = 0.0,
}

fn Effort.add(edit self, new: Effort, kept: F64) {
  @jobs = @jobs * kept + new.jobs
  @sampled = @sampled * kept + new.sampled
  @least = @least * kept + new.least
  @most = @most * kept + new.most
}

fn Effort.per_job(self) -> F64 {
  if @jobs > 0.0 { @sampled.clamp(@least, @most) / @jobs } else { 0.0 }
}

// Works out how long a job takes once a worker has started it.
pub type JobTimer {
  in_service: F64,
  recent: Effort,
  settled: Effort,
  // The last time in service that a report gave, for as long as it stands.
  service_time: F64? = none,
  periods_left: Int = 0,
}

pub fn JobTimer.new() -> JobTimer {
  JobTimer { in_service: 0.0, recent: Effort {}, settled: Effort {} }
}

// Takes a period, with the backlog at its start and the mean wait of any jobs that it completed.
pub fn JobTimer.observe(edit self, period: Period, opening: F64, mean_wait: F64?) {
  // A worker that's taken away still finishes its job.
  workers = F64(period.weight)
  at_start = min(opening, max(workers, @in_service))
  @in_service = min(period.backlog, max(workers, at_start - period.completions))

  jobs = period.completions
  var effort = Effort { jobs, sampled: (at_start + @in_service) / 2.0 * period.seconds }
  if mean_wait is some(wait) {
    @update_service_time(period)
    if @service_time is some(service_time) {
      spent = jobs * service_time
      effort = Effort { jobs, sampled: spent, least: spent, most: spent }
    } else {
      effort.least = jobs * least_job_seconds(period, wait)
      effort.most = jobs * wait
    }
  }

  // Without timings, only the jobs that are caught in service tell anything.
  is_timed = period.timed_wait is not none or @service_time is not none
  seen = if is_timed { jobs } else { min(jobs, max(@in_service, 1.0)) }
  aging = min(seen / recent_jobs, 1.0 / recent_periods)
  @recent.add(effort, (-aging).exp())
  @settled.add(effort, (-aging / settling).exp())

  (recent, settled) = (@recent.per_job(), @settled.per_job())
  if max(recent, settled) > min(recent, settled) * largest_drift { @settled = @recent }
}

fn JobTimer.update_service_time(edit self, period: Period) {
  if period.service_time is not none {
    @service_time = period.service_time
    @periods_left = service_time_periods
  } else if @periods_left > 0 {
    @periods_left -= 1
  } else {
    @service_time = none
  }
}

// The mean time of a job, when none has been completed for `stalled_seconds`. The jobs in service
// count as taking at least that long.
pub fn JobTimer.job_seconds(self, stalled_seconds: F64) -> F64 {
  usual = @settled.per_job()
  if stalled_seconds <= usual { return usual }
  usual + (stalled_seconds - usual) * @in_service / (@settled.jobs + @in_service)
}

// The job time that would explain a period's wait, if its jobs queued as random traffic does.
fn least_job_seconds(period: Period, wait: F64) -> F64 {
  rate = max(period.arrivals, period.completions) / period.seconds
  (job_seconds, _) = bisect(0.0, wait, tried => {
    load = tried * rate
    load + standby_workers(load, wait / tried - 1.0) > F64(period.weight)
  })

  job_seconds
}

// Returns the forecast's next burstiness. It takes a period that completed jobs and that `timer`
// has observed, the backlog at its start, and the wait that was `predicted` for it.
pub fn next_burstiness(
  forecast: Forecast,
  timer: JobTimer,
  period: Period,
  opening: F64,
  predicted: F64,
) -> F64 {
  proved require period.is_in_range() and ranges.is_count(opening)

  if timer.brief_queueing(period) is some(queueing) {
    burstiness_by_queueing(forecast, period, queueing, predicted)
  } else {
    burstiness_by_backlog(forecast, period, opening, predicted)
  }
}

// How long the period's jobs queued for a worker, if that was timed. A queue that's longer than the
// period isn't put down to batches, since it shows in the backlog.
fn JobTimer.brief_queueing(self, period: Period) -> F64? {
  wait = try period.timed_wait
  queueing = max(wait - try @service_time, 0.0)
  if queueing < period.seconds { queueing } else { none }
}

// Moves the burstiness until jobs queue for as long as the model expects. If they come in batches,
// that takes far more workers standing by than random traffic would.
fn burstiness_by_queueing(
  forecast: Forecast,
  period: Period,
  queueing: F64,
  predicted: F64,
) -> F64 {
  job = forecast.price
  expected = max(predicted - job, 0.0) / forecast.correction
  error = min((queueing - expected) / (expected + negligible_delay * job), 4.0)

  // If no job queues, only asking for fewer workers can show whether the batches have ended.
  may_have_ended = forecast.burstiness > 1.0
    and queueing == 0.0
    and F64(period.weight) < forecast.weight_for(job) + 1.0
  change = if may_have_ended { batch_memory } else { 1.0 + burstiness_gain * error }
  most = max(forecast.burstiness, burstiness_per_job * period.completions)
  bounded_burstiness(forecast.burstiness * change, most)
}

// Moves the burstiness until as many jobs are left without a worker as the model expects. Even
// traffic leaves none, and so comes to keep few workers standing by.
fn burstiness_by_backlog(forecast: Forecast, period: Period, opening: F64, predicted: F64) -> F64 {
  proved require period.is_in_range() and ranges.is_count(opening)

  workers = F64(period.weight)
  expected = workers * max(predicted / forecast.price - 1.0, 0.0) / forecast.correction

  // If the report missed most of the backlog, only means are known. The workers weren't all busy
  // all the time, so the jobs in service come from Little's law too.
  backlog = period.backlog_to_serve(opening)
  queued = if backlog > 2.0 * period.backlog {
    max(backlog - forecast.price * period.completions / period.seconds, 0.0)
  } else {
    max(period.backlog - workers, 0.0)
  }

  // Such queues are rare but long, so a surprise may count for more here than in the correction.
  error = min((queued - expected) / (expected + 1.0), 4.0)
  burstiness = forecast.burstiness * (1.0 + burstiness_gain * error)
  bounded_burstiness(burstiness, most: forecast.burstiness * batch_memory)
}

// Keeps a burstiness in the correction's range, which batches can stretch as far as `most`.
fn bounded_burstiness(burstiness: F64, most: F64) -> F64 {
  max(min(burstiness, max(most, largest_correction)), 1.0 / largest_correction)
}
