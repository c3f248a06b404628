expect Pool.new(10, [1, 1, 1]).finish() == [4, 3, 3]
expect Pool.new(10, [7, 3]).finish() == [7, 3]
expect Pool.new(Int.max_value(), [1]).finish() == [Int.max_value()]

test "what's given stays with its class, and only the rest is divided" {
  var pool = Pool.new(20, [1, 5])
  pool.give(0, 10)
  expect pool.spare == 4
  expect pool.finish() == [13, 7]
}
