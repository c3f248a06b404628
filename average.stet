// A mean over time, in which older periods count for less.

import ./ranges

// How much of what was learned is kept at each period. Arrivals and completions have to share it,
// or a rise in both would look like an overload until the slower one caught up.
const memory = 0.65

pub type Average { pub readonly mean: F64 = 0.0, pub readonly seconds: F64 = 0.0 }
  claim 0.0 <= @mean <= 1e100 and 0.0 <= @seconds <= 1e14

pub fn Average.new() -> Average { Average {} }

pub fn Average.add(edit self, value: F64, seconds: F64) {
  proved require 0.0 <= value <= 1e100 and ranges.is_period(seconds)
  claim @mean <= old @mean or @mean <= value
  claim @seconds >= 1e-7
  claim if value >= 1.0 { @mean >= 1e-21 }

  kept = @seconds * memory
  @seconds = kept + seconds

  // Rounding could put the new mean just above both of its parts.
  @mean = min((@mean * kept + value * seconds) / @seconds, max(@mean, value))
}

// Remembers the past as having averaged no more than this.
pub fn Average.cap(edit self, most: F64) {
  proved require most >= 0.0

  @mean = min(@mean, most)
}
