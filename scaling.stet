// Scales weights to a new total, in exact arithmetic.

import decimal
import ./pool { Pool }

// Whether each portion is less than one unit from its weight's exact part of `total`.
pub spec fn is_in_proportion(portions: [Int], total: Int, weights: [Int]) -> Bool {
  whole = weights.sum()
  portions.size == weights.size and every at, portion in portions {
    (portion - 1) * whole < weights[at] * total < (portion + 1) * whole
  }
}

// Divides `total` in proportion to the weights. If that would leave any below its floor, it gets
// just that, and the others pay in proportion to what they have above theirs.
pub fn scale(total: Int, weights: [Int], floors: [Int]) -> List<Int> {
  proved require weights.size > 0 and every weight in weights { weight >= 1 }
  proved require floors.size == weights.size and floors.sum() <= total
  proved require every floor in floors { floor >= 1 }
  claim never panics
  claim result.size == weights.size and result.sum() == total
  claim every at, floor in floors { result[at] >= floor }
  claim if every at, floor in floors { floor * weights.sum() <= weights[at] * total } {
    is_in_proportion(result, total, weights)
  }

  scaled = in_proportion(total, weights)
  surpluses = List.filled_by(scaled.size, at => scaled[at] - floors[at])
  if surpluses.all(surplus => surplus >= 0) { return scaled }

  var pool = Pool.new(total, floors)
  kept = in_proportion(pool.spare, surpluses.map(surplus => max(surplus, 0)))
  for at, units in kept {
    invariant pool.spare == kept[at..].sum() and pool.weights.size == kept.size

    pool.give(at, units)
  }

  pool.finish()
}

// Rounds down, and gives the units that are left over to the largest remainders. A tie goes to the
// earlier weight.
fn in_proportion(total: Int, weights: [Int]) -> List<Int> {
  proved require total >= 0 and weights.sum() > 0 and every weight in weights { weight >= 0 }
  claim never panics
  claim result.size == weights.size and result.sum() == total
  claim is_in_proportion(result, total, weights)
  claim every portion in result { portion >= 0 }

  decimal.split_by_weights(total, weights) else panic("some weight is above 0")
}
