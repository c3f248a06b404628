const timed = Period {
  seconds: 1.0,
  weight: 500,
  arrivals: 40.0,
  completions: 40.0,
  backlog: 0.0,
  timed_wait: 0.02,
}

// The settled price when a long run of 5 is followed by one period that suggests `recent`.
fn after_change(recent: F64, period: Period, queue: F64 = 0.8) -> F64 {
  var price = SettledPrice()
  for _ in 0..200 { price.add(5.0, timed, 0.8) }
  price.add(recent, period, queue)
  price.mean
}

test "with a short queue, a small swing in the price counts for little" {
  swing = each(-1.0, 1.0)
  expect after_change(5.0 + swing, timed).is_near(5.0 + swing / 20.0, 0.001)
}

test "a large change in the price is followed at once, to within a factor of two" {
  expect after_change(50.0, timed) == 25.0 and after_change(0.5, timed) == 1.0
}

test "the recent price stands with a long queue, much work, a stall or no timings" {
  expect after_change(6.0, timed, queue: 20.0) == 6.0
  expect after_change(6.0, Period { ..timed, completions: each(0.0, 1000.0) }) == 6.0
  expect after_change(6.0, Period { ..timed, timed_wait: none }) == 6.0
}
