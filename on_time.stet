// Predicts the part of a class's jobs that miss its deadline, by being late or dropped. Times are
// in seconds.

import ./bisect { bisect }
import ./forecast { long_run }

// A queue may stand at 1 / (1 + this * rarity) of the slack, so the rarer that misses have to
// be, the more of it is left for chance.
const queue_caution = 0.25

// The weight that a class needs has two terms. One keeps up with the work, and the other is
// headroom against chance. Long waits have an exponential tail, so each `headroom` of weight makes
// misses e times as rare. The number of such steps is a part's *rarity*.
pub data OnTimeForecast {
  seconds: F64 = 1.0,
  deadline: F64 = 1.0,
  // The jobs that are expected in a period, including any that would be dropped.
  arrivals: F64 = 0.0,
  backlog: F64 = 0.0,
  // The weight that buys one completion a second.
  price: F64 = 0.0,
  headroom: F64 = 0.0,
  // What the headroom would be if arrivals and job times were random.
  random_headroom: F64 = 0.0,
  // However rare misses have to be, the second term is no more than this.
  most_against_chance: F64 = F64.infinity(),
  // The part of the misses that are drops. The rest are late.
  drop_share: F64 = 0.0,
  // For workers, the mean time that a job takes, and the part that take longer than the deadline.
  fixed_wait: F64 = 0.0,
  too_long: F64 = 0.0,
}

// The weight at which only this part of the jobs are missed, by the end of the next period.
pub fn OnTimeForecast.weight_for(self, missed: F64) -> F64 {
  if missed <= @too_long { return F64.infinity() }
  avoidable = @avoidable(missed)
  rarity = -avoidable.ln()

  // A job's own time has such a tail too.
  slack = max(@deadline - @fixed_wait * max(rarity, 1.0), 0.0)
  wait = @fixed_wait + slack / (1.0 + queue_caution * rarity)
  @price * @rate_for(avoidable, wait) + min(@headroom * rarity, @most_against_chance)
}

// The weight that the arrivals would keep busy, if none were dropped.
pub fn OnTimeForecast.load(self) -> F64 { @price * @arrivals / @seconds }

// The missed part whose rarity is this many times that of `missed`.
pub fn OnTimeForecast.rarer(self, missed: F64, factor: F64) -> F64 {
  if missed <= @too_long { return missed }
  @too_long + (1.0 - @too_long) * @avoidable(missed).pow(factor)
}

// The same misses, as a part of the jobs that aren't too long.
fn OnTimeForecast.avoidable(self, missed: F64) -> F64 { (missed - @too_long) / (1.0 - @too_long) }

// The completions a second that leave a queue of this wait.
fn OnTimeForecast.rate_for(self, missed: F64, wait: F64) -> F64 {
  // The jobs that may be dropped take no service.
  kept_rate = @arrivals * (1.0 - @drop_share * missed) / @seconds
  excess = @backlog - kept_rate * wait

  // A class that drops work has no room to let its queue grow.
  to_clear = if excess < 0.0 { excess * (1.0 - @drop_share) } else { excess }
  kept_rate + to_clear / (@seconds + wait)
}

// Whether a whole weight is at least what the forecast asks for this missed part.
pub spec fn OnTimeForecast.is_enough(self, weight: Int, missed: F64) -> Bool {
  @whole_weight_for(missed) is some(needed) and needed <= weight
}

// This is none if no Int is enough.
pub fn OnTimeForecast.whole_weight_for(self, missed: F64) -> Int? {
  @weight_for(missed).ceil().to_int()
}

// The inverse of weight_for.
pub fn OnTimeForecast.missed_at(self, weight: Int) -> F64 {
  claim 0.0 <= result <= 1.0

  bisect(0.0, 1.0, missed => @weight_for(missed) <= F64(weight)).1
}

// The forecast for a weight that's held for good, and that in each period has to serve the arrivals
// and the `drained` part of today's queue.
pub fn OnTimeForecast.in_long_run(self, drained: F64) -> OnTimeForecast {
  queue = max(@backlog - @arrivals * @fixed_wait / @seconds, 0.0)
  arrivals = (@arrivals + queue * drained) * long_run
  OnTimeForecast { ..self, seconds: @seconds * long_run, arrivals, backlog: 0.0 }
}
