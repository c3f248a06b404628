// Some seconds in which 20 jobs arrive and 20 are completed.
fn JobTimer.run(edit self, periods: Int, workers: Int, backlog: F64, wait: F64) {
  period = Period {
    seconds: 1.0,
    weight: workers,
    arrivals: 20.0,
    completions: 20.0,
    backlog,
    timed_wait: wait,
  }

  for _ in 0..periods { @observe(period, backlog, wait) }
}

test "a job's time is its wait without the queueing" {
  (workers, backlog) = each((90, 16.0), (16, 16.0), (16, 5000.0))
  var timer = JobTimer()
  timer.run(3, workers, backlog, backlog / 20.0)
  expect timer.job_seconds(0.0).is_near(0.8, 1e-9)
}

test "timings overrule a backlog that's always caught at a high or a low" {
  var timer = JobTimer()
  timer.run(3, 30, each(0.0, 20.0), 0.1)
  expect timer.job_seconds(0.0).is_near(0.1, 1e-9)
}

test "one slow period counts for little, but a lasting change is soon followed" {
  var timer = JobTimer()
  timer.run(100, 90, 16.0, 0.8)
  timer.run(1, 90, 30.0, 1.5)
  expect timer.job_seconds(0.0) < 0.9

  changed = each(0.1, 4.0)
  timer.run(20, 90, 20.0 * changed, changed)
  expect changed / 1.5 < timer.job_seconds(0.0) < changed * 1.5
  timer.run(40, 90, 20.0 * changed, changed)
  expect (timer.job_seconds(0.0) / changed).is_near(1.0, 0.02)
}

test "jobs look longer once they've been stuck for longer than they usually take" {
  var timer = JobTimer()
  timer.run(100, 90, 16.0, 0.8)
  expect timer.job_seconds(0.7) == timer.job_seconds(0.0)
  expect 1.0 < timer.job_seconds(10.0) < timer.job_seconds(100.0)
}

test "workers that were taken away count until they've finished their jobs" {
  // Of 40 workers, 39 are taken away. Two jobs then finish each second.
  var timer = JobTimer()
  timer.run(1, 40, 40.0, 2.0)
  for second in 1..=19 {
    period = Period { seconds: 1.0, weight: 1, arrivals: 2.0, completions: 2.0, backlog: 40.0 }
    timer.observe(period, 40.0, F64(second))
    expect timer.in_service == F64(40 - 2 * second)
  }
}

test "without timings, many short jobs count for no more than the few that are caught in service" {
  // A thousand jobs a second keep one worker busy, until a report happens to catch ten of them.
  usual = Period { seconds: 1.0, weight: 20, arrivals: 1000.0, completions: 1000.0, backlog: 1.0 }
  var timer = JobTimer()
  for _ in 0..500 { timer.observe(usual, 1.0, 0.001) }
  timer.observe(Period { ..usual, backlog: 10.0 }, 1.0, 0.0055)
  expect timer.job_seconds(0.0).is_near(0.001, 0.0001)
}

test "a flood of arrivals doesn't make the jobs that were completed look longer" {
  // Ten workers go from idle to busy, and complete 50 jobs of 0.1 seconds as 500 arrive.
  flood = Period { seconds: 1.0, weight: 10, arrivals: 500.0, completions: 50.0, backlog: 450.0 }
  var timer = JobTimer()
  timer.observe(Period { ..flood, timed_wait: 0.28 }, 0.0, 0.28)
  expect timer.job_seconds(0.0).is_near(0.1, 1e-9)
}

// A hundred jobs of 0.05 seconds arrive together, and are done before the report.
const batch = Period {
  seconds: 1.0,
  weight: 34,
  arrivals: 100.0,
  completions: 100.0,
  backlog: 0.0,
  timed_wait: 0.099,
}

test "a time in service is taken as the jobs' time, whatever they waited" {
  service_time = each(0.0, 0.05, 7.0)
  var timer = JobTimer()
  timer.observe(Period { ..batch, service_time }, 0.0, batch.timed_wait)
  expect timer.job_seconds(0.0).is_near(service_time, 1e-9)
}

test "a time in service stands for ten more periods that don't give one" {
  var timer = JobTimer()
  timer.observe(Period { ..batch, service_time: 0.05 }, 0.0, batch.timed_wait)
  for _ in 0..10 { timer.observe(batch, 0.0, batch.timed_wait) }
  expect timer.job_seconds(0.0).is_near(0.05, 1e-9)

  timer.observe(batch, 0.0, batch.timed_wait)
  expect timer.job_seconds(0.0) > 0.051
}
