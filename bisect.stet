// Finds where a test on numbers turns from false to true.

// Returns the last number that isn't enough, and the next float after it. It takes `low` not to be
// enough and `high` to be, without trying them. Neither may be negative.
pub fn bisect(low: F64, high: F64, is_enough: fn(F64) -> Bool) -> (F64, F64) {
  // Such floats are in the order of their bits, so the search ends with two neighbors.
  var too_little = low.bits(), enough = high.bits()
  while enough - too_little > 1 {
    decreases enough - too_little

    middle = too_little + (enough - too_little) / 2
    if is_enough(F64.from_bits(middle)) { enough = middle } else { too_little = middle }
  }

  (F64.from_bits(too_little), F64.from_bits(enough))
}
