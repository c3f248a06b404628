// What's particular to a class whose weight is a share of the service's speed.

import ./period { Period }
import ./ranges

// The settled price rests on about this many items, or periods if that's fewer.
const settling_items = 1000.0
const settling_periods = 20.0

// A class with this long a queue is nearly always busy, so its price needs no settling.
const telling_queue = 20.0

// The recent and the settled price seldom differ by this factor unless the service has changed.
const largest_drift = 2.0

// A mean of a class's recent prices. While its queue is short, those swing by a tenth or more from
// chance alone. Each high would take weight from the other classes that a low doesn't give back.
pub type SettledPrice { pub readonly mean: F64, periods: F64 }
  claim ranges.is_price(@mean) and 0.0 <= @periods <= 2.0 * settling_periods

// The first price that's added replaces this one.
pub fn SettledPrice.new() -> SettledPrice { SettledPrice { mean: 1.0, periods: 0.0 } }

// Takes the price that the last few periods suggest, with the last of them and its mean queue.
pub fn SettledPrice.add(edit self, recent: F64, period: Period, queue: F64) {
  proved require ranges.is_price(recent) and period.is_in_range() and 0.0 <= queue <= 1e100

  // Without timings, prices swing too far for chance to be told from a change.
  if @periods == 0.0 or period.timed_wait is none or period.completions == 0.0 {
    self = SettledPrice { mean: recent, periods: 1.0 }
    return
  }

  aging = max(period.completions / settling_items, queue / telling_queue)
  @periods = @periods * (1.0 - aging.clamp(1.0 / settling_periods, 1.0)) + 1.0
  mean = @mean + (recent - @mean) / @periods

  // Rounding could put the new mean just outside its parts.
  (least, most) = (min(@mean, recent), max(@mean, recent))
  @mean = min(max(mean, recent / largest_drift), recent * largest_drift).clamp(least, most)
}
