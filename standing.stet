// What the planner knows about each class, and what a rule asks of one. Each step of a plan uses
// these.

import ./allocation { Allocation }
import ./forecast { Forecast }
import ./on_time { OnTimeForecast }
import ./rules { OnTime, Rule }

pub data Standing {
  minimum: Int,
  last_weight: Int,
  forecast: Forecast,
  // Whether it had no arrivals, completions or backlog in the last period.
  is_idle: Bool = false,
  // Whether its queue has lately been long enough for a weight to act on.
  has_queue: Bool = true,
  // Its mean measured wait over many periods, if that's known.
  usual_wait: F64? = none,
  // These are only used if it has an on-time goal.
  on_time: OnTimeForecast = OnTimeForecast {},
  // The part of its jobs that were late or dropped over many periods, if that's known.
  usually_missed: F64? = none,
  // Whether it has lately dropped work that a ratio kept waiting.
  overflows: Bool = false,
}

// What a rule asks for, given the aims so far.
pub data Demand { class: Size, wait: F64 }

pub fn demand_of(rule: Rule, allocation: Allocation, classes: [Standing]) -> Demand {
  match rule {
    :limit(limit) => Demand { class: limit.class, wait: limit.seconds }
    :on_time(OnTime { class, missed }) => {
      weight = classes[class].on_time.weight_for(missed).ceil().to_int_clamped(1)
      Demand { class, wait: classes[class].forecast.wait_at(weight) }
    }
    :ratio(ratio) => {
      // Aims never get longer, so a ratio is met by speeding up whichever side is too slow.
      proportion = F64(ratio.first_part) / F64(ratio.second_part)
      first_wait = allocation.aims[ratio.second] * proportion
      if allocation.aims[ratio.first] > first_wait {
        Demand { class: ratio.first, wait: first_wait }
      } else {
        Demand { class: ratio.second, wait: allocation.aims[ratio.first] / proportion }
      }
    }
  }
}

// Whether any of a class's group has a queue.
pub fn has_queue(allocation: Allocation, classes: [Standing], class: Size) -> Bool {
  proved require classes.size == allocation.aims.size and class < classes.size
  claim never panics

  allocation.group(class).any(member => classes[member].has_queue)
}

// Gives an idle class back as much of its minimum as is spare. The others already have theirs.
pub fn return_minimum(edit allocation: Allocation, at: Size, class: Standing) {
  proved require at < allocation.aims.size
  claim never panics
  claim allocation.pool.follows(old allocation.pool)

  held = allocation.pool.weights[at]
  if held < class.minimum {
    allocation.spend(at, min(class.minimum - held, allocation.pool.spare))
  }
}
