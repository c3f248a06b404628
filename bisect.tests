test "a bisection ends with the two floats on either side of the turn" {
  turn = each(1e-300, 0.3, 1e300)
  (too_little, enough) = bisect(0.0, F64.max_value(), tried => tried >= turn)
  expect enough == turn and too_little.bits() == turn.bits() - 1
}

test "a bisection stays within its ends" {
  expect bisect(1.0, 2.0, _ => true).0 == 1.0
  expect bisect(1.0, 2.0, _ => false).1 == 2.0
  expect bisect(0.0, 0.0, _ => true) == (0.0, 0.0)
}
