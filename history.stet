// What a class's price and usual wait are worked out from. Times are in seconds.

import ./average { Average }
import ./forecast { WeightUnit }
import ./period { Period }
import ./ranges { quotient_grows, sum_grows }
import ./shares { SettledPrice }
import ./workers { JobTimer }

// How much of the usual wait is kept at each period. It takes far more work to tell whether a limit
// is being met than to follow a change in the traffic.
const long_memory = 0.95

// When a long queue drains, it's remembered as at most this many times longer than it is now. It
// would otherwise make the class look saturated for dozens of periods.
const longest_remembered_queue = 4.0

// An empty queue counts as this long, so that every predicted wait is above 0 and has a ratio.
const shortest_queue = 0.000_001

// For the same reason, a worker's job counts as taking at least this long.
const shortest_job = 1e-9

// Work keeps a class busy for at least the shortest time that a report can give.
const shortest_busy = 0.000_001

// Until a class has had work, it's taken to need next to no weight.
pub const unknown_price = 0.000_001

// The work that was completed, and the sum of its waits, with older periods counting for less.
type WaitTally { completed: F64 = 0.0, waited: F64 = 0.0 }

fn WaitTally.add(edit self, period: Period, wait: F64) {
  // Counts alone say little about a queue that's mostly empty.
  if period.timed_wait is none and wait * period.completions < period.seconds { return }

  @completed = @completed * long_memory + period.completions
  @waited = @waited * long_memory + period.completions * wait
}

fn WaitTally.mean(self) -> F64? {
  if @completed > 0.0 { @waited / @completed } else { none }
}

// Idle periods add nothing to it.
pub type History {
  completion_rate: Average = Average(),
  weight: Average = Average(),
  // The same, with each period counting for as long as the class was busy in it.
  busy_weight: Average = Average(),
  queue: Average = Average(),
  waits: WaitTally = WaitTally {},
  // How long work has been waiting with none of it completed.
  stalled_seconds: F64 = 0.0,
  // This is only used for shares.
  share_price: SettledPrice = SettledPrice(),
  // This is only used for workers.
  pub job_timer: JobTimer = JobTimer(),
}
  claim @completion_rate.mean <= 1e26 and @weight.mean <= 1e19
  claim @weight.seconds == 0.0 or (@weight.mean >= 1e-21 and @completion_rate.seconds >= 1e-7)
  claim 0.0 <= @stalled_seconds <= ranges.longest_time

pub fn History.new() -> History { History {} }

pub fn History.is_empty(self) -> Bool { @weight.seconds == 0.0 }

// Whether recent periods had at least one item waiting or in service, on average.
pub fn History.has_queue(self) -> Bool { @queue.mean >= 1.0 }

// Whether work has been waiting with none of it completed.
pub fn History.is_stalled(self) -> Bool { @stalled_seconds > 0.0 }

// The mean wait over the last twenty or so periods in which it could be told, if there are any.
pub fn History.usual_wait(self) -> F64? { @waits.mean() }

pub fn History.adopt_usual_wait(edit self, other: History) { @waits = other.waits }

// Takes a period that completed work, with that work's mean wait and the mean queue.
pub fn History.add_work(edit self, period: Period, wait: F64, queue: F64) {
  proved require period.is_in_range() and 0.0 <= queue <= 1e100

  @stalled_seconds = 0.0
  @waits.add(period, wait)
  @add(period, queue)
}

// Takes a period that left work waiting and completed none, with its mean queue.
pub fn History.add_stall(edit self, period: Period, queue: F64) {
  proved require period.is_in_range() and 0.0 <= queue <= 1e100

  @stalled_seconds += period.seconds
  @add(period, queue)
}

fn History.add(edit self, period: Period, queue: F64) {
  proved require period.is_in_range() and 0.0 <= queue <= 1e100

  @queue.cap(longest_remembered_queue * (queue + 1.0))
  @queue.add(queue, period.seconds)
  @weight.add(F64(period.weight), period.seconds)
  @busy_weight.add(F64(period.weight), max(period.seconds * busy_share(queue), shortest_busy))
  @completion_rate.add(period.completions / period.seconds, period.seconds)
  @share_price.add(@recent_share_price(period.was_lately_idle), period, queue)
}

// The weight that buys one completion a second. Each class has its own price, so classes may differ
// in how costly their work is, and the service's capacity never has to be known.
pub fn History.price(self, unit: WeightUnit) -> F64 {
  claim unit is :worker or ranges.is_price(result)

  if @is_empty() { return unknown_price }
  match unit {
    :share => @share_price.mean
    :worker => max(@job_timer.job_seconds(@stalled_seconds), shortest_job)
  }
}

fn History.recent_share_price(self, was_lately_idle: Bool) -> F64 {
  proved require @weight.mean >= 1e-21 and @busy_weight.mean >= 1e-21
  proved require @completion_rate.seconds >= 1e-7
  claim ranges.is_price(result)

  // A stalled class is taken to be halfway through one item, which keeps its price finite.
  slowest_rate = 0.5 / (@stalled_seconds + @completion_rate.seconds)
  rate = max(@completion_rate.mean, slowest_rate)

  // A class may hold next to nothing while it's idle, and everything once it has work. A queue that
  // formed at the one weight mustn't be put down to the other.
  weight = if was_lately_idle { min(@weight.mean, @busy_weight.mean) } else { @weight.mean }
  weight * busy_share(@queue.mean) / rate
}

// The part of the time for which one server is busy, if this is its mean queue.
fn busy_share(queue: F64) -> F64 {
  proved require 0.0 <= queue <= 1e100
  claim 1e-51 <= result <= 1.0 by { busy_share_is_in_range(max(queue, shortest_queue)) }

  length = max(queue, shortest_queue)
  length / (length + 1.0)
}

proof fn busy_share_is_in_range(length: F64) {
  require 1e-6 <= length <= 1e100
  claim 1e-51 <= length / (length + 1.0) <= 1.0

  sum_grows(length, 1.0, 1e100, 1.0)
  if length > 1e50 { quotient_grows(1e50, 2e100, length, length + 1.0) }
}
