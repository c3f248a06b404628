// At this weight and a deadline of 1, a wait of 0.1 is that of a job that needs a weight of 10.
fn period(completions: F64, wait: F64? = 0.1) -> Period {
  Period {
    seconds: 1.0,
    weight: 100,
    arrivals: completions,
    completions,
    backlog: 0.0,
    timed_wait: wait,
  }
}

fn after(periods: [Period]) -> SlowestJob {
  var slowest = SlowestJob()
  for one in periods { slowest.observe(one, 0.0, 1.0) }
  slowest
}

test "the slowest job only bounds a class's need after 200 timed jobs in 30 periods" {
  (count, jobs) = each((200, 1.0), (30, 100.0))
  periods = List.filled(count, period(jobs))
  expect after(periods).enough_weight().is_near(15.0, 1e-9)
  expect not after(periods[1..] + [period(jobs, none)]).enough_weight().is_finite()
}

test "a slow period's excess is put down to one job, and is slowly forgotten" {
  usual = List.filled(10_000, period(4.0))
  periods = usual + [period(4.0, 0.2)]
  expect after(periods).enough_weight().is_near(1.5 * 50.0, 0.1)
  expect after(periods + usual).enough_weight().is_near(1.5 * 50.0 * (-1.0).exp(), 0.1)
}

test "a missed job needed at least the weight that it had, whatever the mean wait was" {
  var slowest = after(List.filled(200, period(4.0)))
  slowest.observe(period(4.0, each(none, some(0.1))), 1.0, 1.0)
  expect slowest.enough_weight().is_near(150.0, 0.1)
}
