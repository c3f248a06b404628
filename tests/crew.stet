// One class's simulated workers. Each does one job at a time, in order of arrival, and finishes a
// job that it has started even if the class loses workers. Times are in whole microseconds, so that
// even traffic gives exact reports. It shares nothing with the balancer's model.

import balancer { Report }
import random

pub data Traffic {
  // Jobs a second.
  rate: F64,
  // The seconds that a job takes with one unit of weight, be that a worker or a share. More workers
  // leave that time as it is, and more shares divide it.
  job_size: F64,
  // Whether arrivals are Poisson and job times exponential. Otherwise both are exact.
  is_random: Bool = false,
  // Whether job times are exact even so.
  has_exact_jobs: Bool = false,
  // Some jobs may have a size of their own.
  long_job: LongJob? = none,
  // How many jobs arrive together, and when the first of them do.
  batch: Int = 1,
  start: Duration = 0s,
  // No job arrives after this time.
  stop: Duration? = none,
  // No job is started during an outage.
  has_outage: Bool = false,
  // A job is turned away if this many are waiting for a worker.
  room: Int? = none,
  // A job is dropped once it has waited this long for a worker.
  patience: Duration? = none,
  // This part of the arrivals is turned away, however much room there is.
  rejected: F64 = 0.0,
  // Whether a new job time also applies to what's left of the jobs in service.
  changes_speed: Bool = false,
  // This many more jobs are in the backlog. They use no service, and don't finish.
  hung: Int = 0,
  // Whether reports give the time in service.
  is_service_timed: Bool = false,
  // The balancer is only told the mean wait in one of this many periods that complete jobs.
  timing_gap: Int = 1,
  // Reports count the jobs that waited longer than this.
  deadline: Duration? = none,
}

// The last of every `one_in` jobs that are started has this size.
pub data LongJob { one_in: Int, job_size: F64 }

// How much weight the traffic keeps busy, apart from any long jobs.
pub fn Traffic.load(self) -> F64 { @rate * @job_size }

data Job { arrived: Int, began: Int, ends: Int }

pub type Crew {
  // The mean number of workers that had no job in the last period.
  pub readonly idle: F64 = 0.0,
  // How many jobs were turned away or expired in the last period.
  pub readonly dropped: Int = 0,
  // How many periods have completed any.
  pub readonly working_periods: Int = 0,
  hung: Int = 0,
  jobs_started: Int = 0,
  job_seconds: F64 = 0.0,
  now: Int = 0,
  next_arrival: Int = 0,
  waiting: Deque<Int> = Deque(),
  started: Heap<Job> = Heap(),
  rng: random.Rng,
}

pub fn Crew.new(seed: Int) -> Crew { Crew { rng: random.new(seed) } }

// Serves for one period, with workers that each get through `speed` of a job's size in a second.
pub fn Crew.run(
  edit self,
  period: Duration,
  workers: Int,
  traffic: Traffic,
  speed: Int = 1,
) -> Report {
  if @now == 0 { @next_arrival = traffic.start.micros() }
  job_seconds = traffic.job_size / F64(speed)
  if traffic.changes_speed { @stretch_jobs(job_seconds / @job_seconds) }
  @job_seconds = job_seconds
  end = @now + period.micros()
  @dropped = 0
  var arrivals = 0, completions = 0, late = 0, total_wait = 0, total_service = 0, total_idle = 0
  loop {
    if traffic.patience is some(patience) { @drop_older_than(patience) }
    while not traffic.has_outage
        and @started.size < workers
        and @waiting.pop_front() is some(arrived) {
      @jobs_started += 1
      seconds = if traffic.long_job is some(long) and @jobs_started % long.one_in == 0 {
        long.job_size / F64(speed)
      } else {
        job_seconds
      }

      ends = @now + @draw(seconds, traffic.is_random and not traffic.has_exact_jobs)
      @started.push(Job { arrived, began: @now, ends }, ends_sooner)
    }

    next = min(min(@next_arrival, end), @started.peek()?.ends else end)
    total_idle += max(workers - @started.size, 0) * (next - @now)
    @now = next
    if @now == end { break }

    if @now == @next_arrival {
      for _ in 0..traffic.batch {
        is_rejected = traffic.rejected > 0.0 and @rng.chance(traffic.rejected)
        if is_rejected or (traffic.room is some(room) and @waiting.size >= room) {
          @dropped += 1
        } else {
          @waiting.push_back(@now)
        }
      }

      @next_arrival = @now + @draw(F64(traffic.batch) / traffic.rate, traffic.is_random)
      if traffic.stop is some(stop) and @next_arrival > stop.micros() {
        @next_arrival = Int.max_value()
      }

      arrivals += traffic.batch
    } else {
      job = @started.pop(ends_sooner) else panic("a job was being served")
      completions += 1
      if traffic.deadline is some(deadline) and @now - job.arrived > deadline.micros() { late += 1 }
      total_wait += @now - job.arrived
      total_service += @now - job.began
    }
  }

  if completions > 0 { @working_periods += 1 }
  arrivals += max(traffic.hung - @hung, 0)
  @hung = traffic.hung
  @idle = F64(total_idle) / F64(period.micros())
  Report {
    arrivals,
    completions,
    backlog: @waiting.size + @started.size + @hung,
    mean_wait: mean(total_wait, completions),
    mean_service_time: if traffic.is_service_timed {
      mean(total_service, completions)
    } else {
      none
    },
    late_count: traffic.deadline.map(_ => late),
  }
}

fn mean(total_micros: Int, count: Int) -> Duration? {
  if count == 0 { none } else { total_micros / count * 1us }
}

fn Crew.stretch_jobs(edit self, factor: F64) {
  jobs = replace(edit @started, Heap())
  for job in jobs.unordered() {
    ends = @now + @draw(F64(job.ends - @now) / 1e6 * factor, is_random: false)
    @started.push(Job { ..job, ends }, ends_sooner)
  }
}

fn Crew.drop_older_than(edit self, age: Duration) {
  while @waiting.first() is some(arrived) and @now - arrived > age.micros() {
    _ = @waiting.pop_front()
    @dropped += 1
  }
}

fn Crew.draw(edit self, mean_seconds: F64, is_random: Bool) -> Int {
  factor = if is_random { (1.0 - @rng.float()).ln().abs() } else { 1.0 }
  (mean_seconds * factor * 1e6).round().to_int() else panic("the traffic's times are finite")
}

fn ends_sooner(a: Job, b: Job) -> Bool { a.ends < b.ends }
