// Ranges that the package's floats stay in, whatever it's told. They're only for proofs, which use
// them to show that no wait is NaN, so they're far looser than any real value. Nothing is clamped
// to them.

// These hold for any positive Duration in seconds, and any Int that isn't negative.
pub spec fn is_period(seconds: F64) -> Bool { 9e-7 <= seconds <= 1e13 }
pub spec fn is_reported(count: F64) -> Bool { count == 0.0 or 1.0 <= count <= 1e19 }

// What's left of a reported backlog without its hung jobs.
pub spec fn is_backlog(count: F64) -> Bool { 0.0 <= count <= 1e19 }

// A count that may be the sum of a few reported ones.
pub spec fn is_count(count: F64) -> Bool { 0.0 <= count <= 1e20 }

// Adding a period to a time this long rounds back to the same float.
pub const longest_time = 1e34

pub const longest_measured = 1e73

pub spec fn is_price(price: F64) -> Bool { 1e-105 <= price <= 1e105 }
pub spec fn is_predicted(wait: F64) -> Bool { 1e-200 <= wait <= 1e250 }

// The prover only works out ranges under 1e60 by itself. These carry a bound further, since
// rounding keeps numbers in order.
pub proof fn sum_grows(x: F64, y: F64, more_x: F64, more_y: F64) {
  require x <= more_x and y <= more_y and y.is_finite() and more_y.is_finite()
  claim x + y <= more_x + more_y

  prove x + y <= more_x + y
}

pub proof fn product_grows(x: F64, y: F64, more_x: F64, more_y: F64) {
  require 0.0 <= x <= more_x and 0.0 <= y <= more_y and more_x.is_finite() and more_y.is_finite()
  claim 0.0 <= x * y <= more_x * more_y

  prove x * y <= more_x * y
}

pub proof fn quotient_grows(x: F64, y: F64, more_x: F64, less_y: F64) {
  require 0.0 <= more_x and x <= more_x and 0.0 < less_y <= y and y.is_finite()
  claim x / y <= more_x / less_y

  prove x / y <= more_x / y
}

pub proof fn square_grows(x: F64, least: F64, most: F64) {
  require least <= x <= most and least.is_finite() and most.is_finite()
  claim 0.0 <= x * x and (x * x <= most * most or x * x <= least * least)

  if x >= 0.0 { product_grows(x, x, most, most) } else { prove x * x <= least * x <= least * least }
}

pub proof fn root_grows(x: F64, more_x: F64) {
  require 0.0 <= x <= more_x
  claim x.sqrt() <= more_x.sqrt()
}
