// Scales weights to a new total, in exact arithmetic.

import decimal
import ./pool { Pool }

// Divides `total` in proportion to the weights. If that would leave any below its floor, it gets
// just that, and the others pay in proportion to what they have above theirs.
pub fn scale(total: Int, weights: [Int], floors: [Int]) -> List<Int> {
  scaled = in_proportion(total, weights)
  surpluses = List.filled_by(scaled.size, at => scaled[at] - floors[at])
  if surpluses.all(surplus => surplus >= 0) { return scaled }

  var pool = Pool.new(total, floors)
  kept = in_proportion(pool.spare, surpluses.map(surplus => max(surplus, 0)))
  for at, units in kept { pool.give(at, units) }
  pool.finish()
}

// Rounds down, and gives the units that are left over to the largest remainders. A tie goes to the
// earlier weight.
fn in_proportion(total: Int, weights: [Int]) -> List<Int> {
  decimal.split_by_weights(total, weights) else panic("some weight is above 0")
}
