// Why the formulas for shares never overflow or reach 0. Each lemma follows one of them a step at a
// time, so it has to change when that formula does.

part of forecast

proof fn share_wait_is_in_range(forecast: Forecast, weight: Int) {
  require forecast.unit is :share and forecast.is_in_range() and 1 <= weight <= Int.max_value()

  spec rate = F64(weight) / forecast.price
  spec excess = forecast.work + 1.0 - rate * forecast.seconds
  spec root = (excess * excess + 4.0 * rate * forecast.seconds).sqrt()
  spec modeled = if excess > 0.0 {
    (excess + root) / (2.0 * rate)
  } else {
    2.0 * forecast.seconds / (root - excess)
  }

  claim ranges.is_predicted(modeled * forecast.correction)

  quotient_grows(1.0, 1e105, F64(weight), forecast.price)
  quotient_grows(F64(weight), forecast.price, 1e19, 1e-105)
  product_grows(rate, forecast.seconds, 1e125, 1e13)
  root_is_in_range(excess, rate, forecast.seconds)
  if excess > 0.0 {
    sum_grows(excess, root, 1e139, 1e140)
    product_grows(2.0, rate, 2.0, 1e125)
    product_grows(2.0, 1e-106, 2.0, rate)
    wait_is_in_range(excess + root, 2.0 * rate, forecast.correction)
  } else {
    prove root <= root - excess <= 1e140 - excess <= 1e140 - -1e139
    wait_is_in_range(2.0 * forecast.seconds, root - excess, forecast.correction)
  }
}

proof fn root_is_in_range(excess: F64, rate: F64, seconds: F64) {
  require -1e139 <= excess <= 1e139 and 1e-106 <= rate <= 1e125 and ranges.is_period(seconds)
  claim 1e-57 <= (excess * excess + 4.0 * rate * seconds).sqrt() <= 1e140

  square_grows(excess, -1e139, 1e139)
  product_grows(4.0, 1e-106, 4.0, rate)
  product_grows(1e-106, 9e-7, 4.0 * rate, seconds)
  product_grows(4.0 * rate, seconds, 1e126, 1e13)
  sum_grows(excess * excess, 4.0 * rate * seconds, 2e278, 1e140)
  root_grows(1e-113, excess * excess + 4.0 * rate * seconds)
  root_grows(excess * excess + 4.0 * rate * seconds, 1e279)
}

proof fn wait_is_in_range(above: F64, below: F64, correction: F64) {
  require 1e-57 <= above <= 1e141 and 1e-106 <= below <= 1e141 and 0.2 <= correction <= 100.0
  claim ranges.is_predicted(above / below * correction)

  quotient_grows(1e-57, 1e141, above, below)
  product_grows(1e-199, 0.2, above / below, correction)
}
