// Each class has so long a backlog that its wait is very nearly 1e9 * price / weight.
fn backlogged(total: Int, prices: [F64]) -> Allocation {
  require prices.size > 0 and prices.size <= total

  forecasts = prices.map(price => Forecast { seconds: 1.0, work: 1e9, price })
  Allocation(Pool.new(total, List.filled(prices.size, 1)), forecasts)
}

test "a wait is reached with the least whole weight, or not at all" {
  var allocation = backlogged(100, [1.0, 1.0])
  expect allocation.reach(0, 3e7) and allocation.pool.weights == [34, 1]
  expect allocation.reach(0, 5e7) and allocation.pool.weights == [34, 1]
  expect not allocation.reach(1, each(1e9 / 66.5, 1e-300, 0.0))
  expect allocation.pool.weights == [34, 1]
  expect allocation.reach(1, 1e9 / 65.5) and allocation.pool.weights == [34, 66]
}

test "tied classes speed up together, and others are left alone" {
  var allocation = backlogged(1000, [1.0, 1.0, 1.0, 1.0])
  expect allocation.reach(0, 1e9 / 2.0)
  allocation.tie(0, 1)
  allocation.tie(2, 1)
  expect allocation.reach(2, 1e9 / 10.2)
  expect allocation.pool.weights == [21, 11, 11, 1]

  allocation.spend(1, 357)
  expect allocation.pool.weights == [200, 100, 100, 1]
}

test "what's spent is exact, even when equal classes can't share it equally" {
  var allocation = backlogged(Int.max_value(), [1.0, 1.0, 1.0])
  allocation.tie(0, 1)
  allocation.tie(1, 2)
  units = each(0, 1, 2, 3, 1000, Int.max_value() - 3)
  allocation.spend(0, units)
  expect allocation.pool.spare == Int.max_value() - 3 - units
}
