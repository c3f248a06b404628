// The formulas that turn a class's weight into its wait, and back. Times are in seconds.

part proofs/forecast

import ./bisect { bisect }
import ./ranges { product_grows, quotient_grows, root_grows, square_grows, sum_grows }

pub type WeightUnit =
  // A share of the service's speed. With twice the weight, an item can be served in half the time.
  | share
  // A worker that does one job at a time. More of them shorten the queue, but not the job.
  | worker

// The correction stays within this factor, so that it can't wind up while the model is wrong for
// some reason that no weight can mend.
pub const largest_correction = 4.0

// Unless a goal needs it, no worker is spent on queueing that's under this part of a job's time.
pub const negligible_delay = 0.05

// Queueing for less than this share of a job's time counts as not queueing at all.
const shortest_delay = 0.001

// A wait may be this close below a job's time, so that rounding can't rule out a limit equal to it.
const rounding = 1e-9

// Over this many periods, letting a queue grow saves next to no weight.
pub const long_run = 1e9

// Predicts a class's wait at the end of the next period.
//
// With shares, the class is a queue with one server whose rate is in proportion to the weight. With
// q items in it, that server is busy q / (q + 1) of the time, and a new item waits (q + 1) / rate.
// Balancing what comes in with what goes out gives
//
//   rate = work / (seconds + wait) + 1 / wait
//
// The first term rules under a backlog, and the second when queues come only from chance.
//
// With workers, the first term is the same, and gives the number that are busy. The second becomes
// those that stand by, and no number of them brings the wait below the time that a job takes.
pub data Forecast {
  seconds: F64,
  // The backlog and the expected arrivals, without what's expected to be dropped.
  work: F64,
  // The part of that work that's expected to come again in each period.
  arrivals: F64 = 0.0,
  // The weight that buys one completion a second. For workers, that's the time that a job takes.
  price: F64,
  // What the model's waits are multiplied by, apart from the fixed wait, to make up for its earlier
  // errors.
  correction: F64 = 1.0,
  unit: WeightUnit = :share,
  // How many workers have to stand by, for each one that random traffic would need.
  burstiness: F64 = 1.0,
}

// A worker's wait comes from a search of the floats, so it's a number whatever the forecast holds.
pub spec fn Forecast.is_in_range(self) -> Bool {
  @unit is :worker
    or (ranges.is_period(@seconds)
      and 0.0 <= @work <= 1e40
      and ranges.is_price(@price)
      and 1.0 / largest_correction <= @correction <= largest_correction)
}

// The part of a wait that no weight can shorten.
pub fn Forecast.fixed_wait(self) -> F64 {
  match @unit {
    :share => 0.0
    :worker => @price
  }
}

// The weight that the arrivals keep busy.
pub fn Forecast.load(self) -> F64 { @price * @arrivals / @seconds }

// Whether no weight at all would bring the wait down to this.
pub fn Forecast.rules_out(self, wait: F64) -> Bool { wait < @fixed_wait() * (1.0 - rounding) }

// The shortest wait that's worth spending weight on.
pub fn Forecast.best_wait(self) -> F64 { @fixed_wait() * (1.0 + negligible_delay) }

pub fn Forecast.weight_for(self, wait: F64) -> F64 {
  match @unit {
    :share => @shares_for(wait)
    :worker => @workers_for(wait)
  }
}

// The forecast for a weight that's held for good, and that in each period has to serve the arrivals
// and the `drained` part of today's queue.
pub fn Forecast.in_long_run(self, drained: F64) -> Forecast {
  in_service = @arrivals * @fixed_wait() / @seconds
  each_period = @arrivals + max(@work - @arrivals - in_service, 0.0) * drained
  Forecast { ..self, seconds: @seconds * long_run, work: each_period * long_run }
}

// Whether a whole weight is at least what the forecast asks for this wait.
pub spec fn Forecast.is_enough(self, weight: Int, wait: F64) -> Bool {
  @whole_weight_for(wait) is some(needed) and needed <= weight
}

// This is none if no Int is enough.
pub fn Forecast.whole_weight_for(self, wait: F64) -> Int? { @weight_for(wait).ceil().to_int() }

// The inverse of weight_for.
pub fn Forecast.wait_at(self, weight: Int) -> F64 {
  claim if @is_in_range() and weight >= 1 {
    result >= 0.0 and (@unit is :worker or ranges.is_predicted(result))
  }

  claim never panics

  match @unit {
    :share => @wait_with_shares(weight)
    :worker => bisect(0.0, F64.max_value(), wait => @workers_for(wait) <= F64(weight)).1
  }
}

fn Forecast.workers_for(self, wait: F64) -> F64 {
  if @rules_out(wait) { return F64.infinity() }
  queueing = max(wait - @price, 0.0) / @correction
  busy = @price * @work / (@seconds + @price + queueing)
  busy + @burstiness * standby_workers(busy, queueing / @price)
}

// How many workers it takes, beyond the `load` that are busy on average, for random traffic to
// queue for no more than `delay` times a job's time. It's a fit to the inverse of Erlang's C
// formula.
pub fn standby_workers(load: F64, delay: F64) -> F64 {
  spread = 0.4 * load.sqrt() + 0.1
  spread * (1.0 + 1.0 / (spread * max(delay, shortest_delay))).ln()
}

fn Forecast.shares_for(self, wait: F64) -> F64 {
  modeled = wait / @correction
  @price * (@work / (@seconds + modeled) + 1.0 / modeled)
}

// This is the positive root of a quadratic.
fn Forecast.wait_with_shares(self, weight: Int) -> F64 {
  claim if @unit is :share and @is_in_range() and weight >= 1 { ranges.is_predicted(result) } by {
    share_wait_is_in_range(self, weight)
  }

  rate = F64(weight) / @price
  excess = @work + 1.0 - rate * @seconds
  root = (excess * excess + 4.0 * rate * @seconds).sqrt()

  // These are equal, but each would lose its precision to cancellation on the other side.
  modeled = if excess > 0.0 {
    (excess + root) / (2.0 * rate)
  } else {
    2.0 * @seconds / (root - excess)
  }

  modeled * @correction
}
