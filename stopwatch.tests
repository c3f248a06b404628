test "a steady queue follows Little's law" {
  backlog = each(0.0, 5.0, 730.0)
  var stopwatch = Stopwatch(backlog, backlog / 100.0)
  for _ in 0..20 {
    expect stopwatch.advance(2.0, 200.0, backlog) is some(wait)
      and wait.is_near(backlog / 100.0, 1e-9)
  }
}

test "in a growing queue, the stopwatch gives the wait of the items that were completed" {
  // Items arrive twice as fast as they're served, so one that's done at time t arrived at t / 2.
  var stopwatch = Stopwatch(0.0, 0.0)
  for period in 0..20 {
    middle = F64(period) + 0.5
    expect stopwatch.advance(1.0, 100.0, 100.0 * F64(period + 1)) == middle / 2.0
  }
}

test "items age through a stall" {
  var stopwatch = Stopwatch(0.0, 0.0)
  for _ in 0..7 { expect stopwatch.advance(1.0, 0.0, 10.0) is none }
  expect stopwatch.advance(1.0, 10.0, 0.0) == 7.0
}

test "a backlog that's dropped leaves no trace" {
  var stopwatch = Stopwatch(5000.0, 60.0)
  expect stopwatch.advance(1.0, 0.0, 0.0) is none
  expect stopwatch.advance(1.0, 100.0, 0.0) == 0.0
  expect stopwatch.batches.size == 0
}

test "dropped work comes from the period's arrivals first, and then from the oldest" {
  // A hundred items arrived over the last ten seconds. Any that arrive now are dropped.
  (left, wait) = each((100.0, 6.5), (20.0, 2.5))
  var stopwatch = Stopwatch(100.0, 10.0)
  expect stopwatch.advance(1.0, 0.0, left) is none
  expect stopwatch.advance(1.0, left, 0.0) == wait
}
