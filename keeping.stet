// The first step of a plan, which decides which goals to keep, and pays for them.
//
// A shorter wait always costs more weight. So the cheapest way to keep some goals is to start from
// the longest waits, which are those at the floors, and shorten only what each goal demands. Doing
// that in order of importance finds the first goal that can't be added to those above it.
//
// An on-time goal asks for a weight. Ratios see it as a limit on the wait that this weight brings.

import ./allocation { Allocation }
import ./pool { is_at_most }
import ./rules { Limit, OnTime, Ratio, Rule }
import ./standing { Standing, demand_of, has_queue, return_minimum }

type Verdict = met | dormant | out_of_reach

// Whether the rule is a ratio, or else its class is idle or has the weight that it needs.
pub spec fn is_paid_for(rule: Rule, classes: [Standing], weights: [Int]) -> Bool {
  match rule {
    :limit(limit) => classes.get(limit.class) is some(class)
      and weights.get(limit.class) is some(weight)
      and (class.is_idle or class.forecast.is_enough(weight, limit.seconds))
    :on_time(goal) => classes.get(goal.class) is some(class)
      and weights.get(goal.class) is some(weight)
      and (class.is_idle or class.on_time.is_enough(weight, goal.missed))
    :ratio(_) => true
  }
}

// Whether none of the first `count` rules is a ratio, and `split` is enough for those and for the
// minimums.
pub spec fn meets_limits(split: [Int], classes: [Standing], rules: [Rule], count: Int) -> Bool {
  split.size == classes.size
    and count <= rules.size
    and every at, class in classes {
      split[at] >= if class.is_idle { 1 } else { class.minimum }
    }
    and every at in 0..count {
      match rules[at] {
        :limit(limit) => classes.get(limit.class) is some(class)
          and split[limit.class] >= class.minimum
          and class.forecast.is_enough(split[limit.class], limit.seconds)
        :on_time(goal) => classes.get(goal.class) is some(class)
          and split[goal.class] >= class.minimum
          and class.on_time.is_enough(split[goal.class], goal.missed)
        :ratio(_) => false
      }
    }
}

spec fn is_for(allocation: Allocation, classes: [Standing]) -> Bool {
  allocation.forecasts.size == classes.size
    and every at, class in classes { identical(allocation.forecasts[at], class.forecast) }
}

// Pays for the rules in order. Returns how many come before the first that's out of reach, and
// which of those are dormant.
pub fn keep_rules(
  edit allocation: Allocation,
  classes: [Standing],
  rules: [Rule],
) -> (Size, List<Size>) {
  proved require is_for(allocation, classes) and allocation.has_no_ties()
  proved require every rule in rules { rule.is_about(classes.size) }
  proved require every at, class in classes {
    allocation.pool.weights[at] == if class.is_idle { 1 } else { class.minimum }
  }

  claim never panics
  claim allocation.pool.follows(old allocation.pool)
  claim result.0 <= rules.size and every at in result.1 { at < result.0 }
  claim every at in 0..result.0 { is_paid_for(rules[at], classes, allocation.pool.weights) }
  claim every split: List<Int> {
    if meets_limits(split, classes, rules, result.0 + 1) { split.sum() > allocation.pool.total }
  }

  var dormant = List<Size>()
  for at, rule in rules {
    invariant every earlier in 0..at {
      is_paid_for(rules[earlier], classes, allocation.pool.weights)
    }

    invariant every split: List<Int> {
      if meets_limits(split, classes, rules, at + 1) {
        allocation.has_no_ties() and is_at_most(allocation.pool.weights, split)
      }
    }

    verdict = match rule {
      :limit(limit) => keep_limit(edit allocation, classes[limit.class], limit)
      :ratio(ratio) => keep_ratio(edit allocation, classes, ratio)
      :on_time(goal) => keep_on_time(edit allocation, classes[goal.class], goal)
    }

    match verdict {
      :met => {}
      :dormant => dormant.push(at)
      :out_of_reach => return (at, dormant)
    }
  }

  (rules.size, dormant)
}

fn keep_limit(edit allocation: Allocation, class: Standing, limit: Limit) -> Verdict {
  proved require limit.class < allocation.aims.size
    and identical(allocation.forecasts[limit.class], class.forecast)
  claim allocation.pool.follows(old allocation.pool)
  claim result is :out_of_reach
    or class.is_idle
    or class.forecast.is_enough(allocation.pool.weights[limit.class], limit.seconds)

  // It stays within any split that's enough for this limit and the earlier ones.
  claim every split: List<Int> {
    if (old allocation).has_no_ties()
        and is_at_most(old allocation.pool.weights, split)
        and split[limit.class] >= class.minimum
        and class.forecast.is_enough(split[limit.class], limit.seconds) {
      allocation.has_no_ties()
        and is_at_most(allocation.pool.weights, split)
        and (result is not :out_of_reach or split.sum() > allocation.pool.total)
    }
  }

  // Work may arrive at any time, so even an idle class holds what it would need, if that fits.
  return_minimum(edit allocation, limit.class, class)
  is_reached = allocation.reach_exactly(limit.class, limit.seconds)
  if class.is_idle { :dormant } else if is_reached { :met } else { :out_of_reach }
}

fn keep_on_time(edit allocation: Allocation, class: Standing, goal: OnTime) -> Verdict {
  proved require goal.class < allocation.aims.size
  claim never panics
  claim allocation.pool.follows(old allocation.pool)
  claim result is :out_of_reach
    or class.is_idle
    or class.on_time.is_enough(allocation.pool.weights[goal.class], goal.missed)

  // It stays within any split that's enough for this goal and the earlier ones.
  claim every split: List<Int> {
    if (old allocation).has_no_ties()
        and is_at_most(old allocation.pool.weights, split)
        and split[goal.class] >= class.minimum
        and class.on_time.is_enough(split[goal.class], goal.missed) {
      allocation.has_no_ties()
        and is_at_most(allocation.pool.weights, split)
        and (result is not :out_of_reach or split.sum() > allocation.pool.total)
    }
  }

  return_minimum(edit allocation, goal.class, class)
  is_reached = class.on_time.whole_weight_for(goal.missed) is some(weight)
    and allocation.raise(goal.class, weight)
  if class.is_idle { :dormant } else if is_reached { :met } else { :out_of_reach }
}

fn keep_ratio(edit allocation: Allocation, classes: [Standing], ratio: Ratio) -> Verdict {
  proved require classes.size == allocation.aims.size
  proved require ratio.first < classes.size and ratio.second < classes.size
  claim never panics
  claim allocation.pool.follows(old allocation.pool)

  if classes[ratio.first].is_idle or classes[ratio.second].is_idle { return :dormant }

  // Setup has checked that this ratio agrees with the ones that tied its classes.
  if allocation.are_tied(ratio.first, ratio.second) { return :met }

  demand = demand_of(:ratio(ratio), allocation, classes)
  scale = demand.wait / allocation.aims[demand.class]
  if allocation.would_slow_exempt(demand.class, ratio.other_side(demand.class), scale) {
    return :dormant
  }

  if allocation.reach(demand.class, demand.wait) {
    allocation.tie(ratio.first, ratio.second)
    return :met
  }

  // If the slower side has next to no backlog, or its jobs take too long, no weight would help.
  // That's no overload, and mustn't take the less important goals down with it.
  would_weight_help =
    has_queue(allocation, classes, demand.class) and not allocation.rules_out(demand.class, scale)
  if would_weight_help { :out_of_reach } else { :dormant }
}
