test "weight_for undoes wait_at, and more weight never means a longer wait" {
  forecast = Forecast {
    seconds: each(1e-6, 1.0, 1e9),
    work: each(0.0, 7.0, 1e18),
    price: each(1e-20, 0.5, 1e20),
    correction: each(0.25, 1.0, 3.0),
  }

  weight = each(1, 1000, 1 << 61)
  wait = forecast.wait_at(weight)
  expect (forecast.weight_for(wait) / F64(weight)).is_near(1.0, 1e-9)
  expect 0.0 < forecast.wait_at(2 * weight) < wait
}

test "more workers shorten a wait, but never below the time that a job takes" {
  forecast = Forecast {
    seconds: each(0.01, 1.0, 60.0),
    work: each(0.0, 36.0, 1e6),
    price: each(0.001, 0.8, 30.0),
    correction: each(0.25, 3.0),
    unit: :worker,
  }

  workers = each(1, 20, 1000)
  wait = forecast.wait_at(workers)
  expect forecast.weight_for(wait) <= F64(workers) < forecast.weight_for(wait * 0.999)
  expect forecast.wait_at(workers + 1) <= wait
  expect forecast.wait_at(Int.max_value()).is_near(forecast.price, 1e-6)
}

// Erlang's C formula for the mean time in the queue, as a multiple of a job's time.
fn erlang_delay(load: F64, workers: Int) -> F64 {
  var blocked = 1.0
  for count in 1..=workers { blocked = load * blocked / (F64(count) + load * blocked) }
  blocked / (1.0 - load / F64(workers) * (1.0 - blocked)) / (F64(workers) - load)
}

test "the workers that stand by are within one of what Erlang's formula asks for" {
  load = each(0.1, 0.5, 2.0, 16.0, 200.0)
  var workers = load.to_int_clamped() + 1
  while erlang_delay(load, workers) > 0.01 {
    expect (load + standby_workers(load, erlang_delay(load, workers))).is_near(F64(workers), 1.0)
    workers += 1
  }
}
