// Spends a pool of weight on shorter waits, while keeping the ratios between classes that are tied.
//
// Each class has an aim, which starts as its predicted wait at its floor and only gets shorter. Its
// weight is the least whole number that's predicted to reach that aim. Tied classes form a group,
// whose aims all change by the same scale.

import ./bisect { bisect }
import ./forecast { Forecast }
import ./pool { Pool }

pub type Allocation {
  pub readonly pool: Pool,
  pub readonly aims: List<F64>,
  pub readonly forecasts: List<Forecast>,
  pub readonly group_of: List<Size>,
  groups: List<List<Size>>,
  // The classes that mustn't be kept waiting by a tie.
  exempt: List<Size>,
}
  claim @aims.size == @pool.weights.size and @forecasts.size == @aims.size
  claim @group_of.size == @aims.size and is_grouping(@group_of, @groups)
  claim every class in @exempt { class < @aims.size }
  // Weight that a class has been given is never taken back.
  claim every method {
    @pool.follows(old @pool) and identical(@forecasts, old @forecasts)
  }
  claim every method except [tie] { @group_of == old @group_of and @groups == old @groups }

// Each class is in the group that `group_of` says, and in no other.
spec fn is_grouping(group_of: [Size], groups: [List<Size>]) -> Bool {
  groups.size == group_of.size
    and every class, group in group_of {
      group < groups.size and any member in groups[group] { member == class }
    }
    and every at, group in groups {
      every member in group { member < group_of.size and group_of[member] == at }
    }
}

pub spec fn Allocation.has_no_ties(self) -> Bool {
  every group in @groups { group.size == 1 }
}

pub fn Allocation.new(
  take pool: Pool,
  take forecasts: List<Forecast>,
  exempt: [Size] = [],
) -> Allocation {
  proved require forecasts.size == pool.weights.size
  proved require every class in exempt { class < forecasts.size }
  claim identical(result.pool, old pool)
    and identical(result.forecasts, old forecasts)
    and result.has_no_ties()

  count = forecasts.size
  aims = List.filled_by(count, class => forecasts[class].wait_at(pool.weights[class]))
  Allocation {
    pool,
    aims,
    forecasts,
    group_of: List.filled_by(count, class => Size(class)),
    groups: List.filled_by(count, class => List.filled(1, Size(class))),
    exempt,
  }
}

// The classes that are tied to this one, including itself.
pub fn Allocation.group(self, class: Size) -> [Size] {
  proved require class < @aims.size
  claim never panics
  claim every member in result { member < @aims.size }

  @groups[@group_of[class]]
}

// One class from each group.
pub fn Allocation.leaders(self) -> List<Size> {
  claim every leader in result { leader < @aims.size }

  @groups.filter(group => not group.is_empty()).map(group => group[0])
}

pub fn Allocation.are_tied(self, first: Size, second: Size) -> Bool {
  @group_of[first] == @group_of[second]
}

// Fixes the ratio between two classes' aims at what it is now.
pub fn Allocation.tie(edit self, first: Size, second: Size) {
  proved require first < @aims.size and second < @aims.size
  claim never panics

  if @are_tied(first, second) { return }
  var into = @group_of[first], from = @group_of[second]
  if @groups[into].size < @groups[from].size { swap(edit into, edit from) }

  moved = replace(edit @groups[from], [])
  for class in moved { @group_of[class] = into }
  @groups[into].extend(moved)
}

// Brings a class's aim down to `wait`. If that costs more than `most` or than is spare, it changes
// nothing and returns false.
pub fn Allocation.reach(edit self, class: Size, wait: F64, most: Int = Int.max_value()) -> Bool {
  proved require class < @aims.size
  claim never panics

  scale = wait / @aims[class]
  dues = @shortfalls(class, scale)
  dues.sum(due => i128(due)) <= most and @buy(class, scale, dues)
}

// Does what `reach` does, but works out the class's own weight from `wait` itself. Going by way of
// a scale can round it to one unit more or less than it needs.
pub fn Allocation.reach_exactly(edit self, class: Size, wait: F64) -> Bool {
  proved require class < @aims.size
  claim never panics
  claim if result { @forecasts[class].is_enough(@pool.weights[class], wait) }

  // With no ties, it's only refused if all that's spare wouldn't do, and takes no more than it
  // needs.
  claim if @has_no_ties() {
    result == @forecasts[class].is_enough(old @pool.weights[class] + old @pool.spare, wait)
  }

  claim every enough: Int {
    if @has_no_ties() and @forecasts[class].is_enough(enough, wait) {
      @pool.only_raises(old @pool, class, enough)
    }
  }

  scale = wait / @aims[class]
  dues = @group(class).map(member => {
    if member == class { @shortfall_for(class, wait) } else { @shortfall(member, scale) }
  })

  @buy(class, scale, dues)
}

// Brings a class's weight up to `weight`, and speeds up its group to match. If that costs more than
// `most` or than is spare, it changes nothing and returns false.
pub fn Allocation.raise(edit self, class: Size, weight: Int, most: Int = Int.max_value()) -> Bool {
  proved require class < @aims.size
  claim never panics
  claim if result { @pool.weights[class] >= weight }

  // With no ties, it's only refused if it has to be, and takes no more than it needs.
  claim if @has_no_ties() and most >= old @pool.spare {
    result == (weight <= old @pool.weights[class] + old @pool.spare)
  }

  claim if @has_no_ties() { @pool.only_raises(old @pool, class, weight) }

  held = @pool.weights[class]
  scale = @forecasts[class].wait_at(weight) / @aims[class]
  dues = @group(class).map(member => {
    if member == class { max(weight, held) - held } else { @shortfall(member, scale) }
  })

  dues.sum(due => i128(due)) <= most and @buy(class, scale, dues)
}

// Spends exactly `units` on a class's group, and shortens its aims by as much as that buys.
pub fn Allocation.spend(edit self, class: Size, units: Int) {
  require 0 <= units <= @pool.spare
  proved require class < @aims.size
  claim never panics
  claim @pool.spare >= old @pool.spare - units
  claim if @has_no_ties() {
    @pool.only_raises(old @pool, class, old @pool.weights[class] + units)
  }

  if units == 0 { return }
  (too_costly, scale) = bisect(0.0, 1.0, tried => @cost(class, tried) <= units)

  // Several classes may need their next unit at the same scale, and the remainder goes to those.
  remainder = units - Int(@cost(class, scale))
  @pay(class, @shortfalls(class, scale), units)
  @pay(class, @shortfalls(class, too_costly), remainder)
  @scale_aims(class, scale)
}

// The smallest scale that's worth paying for. A group can't speed up once one of its classes can't.
pub fn Allocation.best_scale(self, class: Size) -> F64 {
  proved require class < @aims.size
  claim never panics

  var scale = 0.0
  for member in @group(class) { scale = max(scale, @own_best_scale(member)) }

  scale
}

// The same for a class by itself.
fn Allocation.own_best_scale(self, class: Size) -> F64 {
  proved require class < @aims.size
  claim never panics

  @forecasts[class].best_wait() / @aims[class]
}

// The classes that could use more workers, if they weren't tied to one that can't.
pub fn Allocation.slowed_classes(self) -> List<Size> {
  claim never panics
  claim every at in result { at < @aims.size }

  @leaders().flat_map(leader => {
    best = @best_scale(leader)
    @group(leader).filter(class => @own_best_scale(class) < best)
  })
}

// Whether tying two classes, with the aims of the `slower` one scaled, would keep an exempt class
// waiting. A group stops speeding up once any of its classes has to.
pub fn Allocation.would_slow_exempt(self, slower: Size, quicker: Size, scale: F64) -> Bool {
  proved require slower < @aims.size and quicker < @aims.size
  claim never panics

  if @exempt.is_empty() { return false }
  stops_first = @best_scale(slower) > @best_scale(quicker) * scale
  waiting = if stops_first { quicker } else { slower }
  @exempt.any(class => @are_tied(class, waiting))
}

// Whether this scale would take any of a class's group below the time that its jobs take.
pub fn Allocation.rules_out(self, class: Size, scale: F64) -> Bool {
  proved require class < @aims.size
  claim never panics

  @group(class).any(member => @forecasts[member].rules_out(@aims[member] * scale))
}

// The weight that it would take to multiply the aims of a class's group by `scale`.
pub fn Allocation.cost(self, class: Size, scale: F64) -> i128 {
  proved require class < @aims.size
  claim never panics
  claim result >= 0 and result == @shortfalls(class, scale).sum()

  @group(class).sum(member => i128(@shortfall(member, scale)))
}

// How much more weight a class's group would need to hold that class at `wait` for good, while
// serving the `drained` part of today's queues in each period. It's below 0 if less would do.
// `own_weight` is what the class itself needs, if that doesn't follow from its wait.
pub fn Allocation.lasting_cost(
  self,
  class: Size,
  wait: F64,
  drained: F64,
  own_weight: F64? = none,
) -> F64 {
  proved require class < @aims.size
  claim never panics

  scale = wait / @aims[class]
  var cost = 0.0
  for member in @group(class) {
    needed = if member == class and own_weight is some(weight) {
      weight
    } else {
      @forecasts[member].in_long_run(drained).weight_for(@aims[member] * scale)
    }

    cost += max(needed, F64(@pool.floors[member])) - F64(@pool.weights[member])
  }

  cost
}

// How much more weight it would take for every class to keep up with its arrivals.
pub fn Allocation.cost_of_arrivals(self) -> F64 {
  claim never panics

  var cost = 0.0
  for class, forecast in @forecasts {
    cost += max(forecast.load() - F64(@pool.weights[class]), 0.0)
  }

  cost
}

fn Allocation.shortfalls(self, class: Size, scale: F64) -> List<Int> {
  proved require class < @aims.size
  claim never panics

  @group(class).map(member => @shortfall(member, scale))
}

// The weight that it would take to multiply just this class's aim by `scale`.
pub fn Allocation.shortfall(self, class: Size, scale: F64) -> Int {
  if scale >= 1.0 { 0 } else { @shortfall_for(class, @aims[class] * scale) }
}

fn Allocation.shortfall_for(self, class: Size, wait: F64) -> Int {
  // No pool has this much to spare, since its classes hold at least one unit.
  weight = @forecasts[class].whole_weight_for(wait) else return Int.max_value()
  held = @pool.weights[class]
  max(weight, held) - held
}

// Scales a group's aims, if there's enough to spare for what each of its classes is due.
fn Allocation.buy(edit self, class: Size, scale: F64, dues: [Int]) -> Bool {
  proved require class < @aims.size and dues.size == @group(class).size
  proved require every due in dues { due >= 0 }

  if dues.sum(due => i128(due)) > @pool.spare { return false }
  @pay(class, dues, @pool.spare)
  @scale_aims(class, min(scale, 1.0))
  true
}

fn Allocation.pay(edit self, class: Size, dues: [Int], most: Int) {
  proved require class < @aims.size and dues.size == @group(class).size
  proved require 0 <= most <= @pool.spare and every due in dues { due >= 0 }
  claim never panics
  claim @pool.spare == old @pool.spare - min(dues.sum(), most)
  claim if dues.sum() <= most {
    every at, member in @group(class) {
      @pool.weights[member] >= old @pool.weights[member] + dues[at]
    }
  }

  claim every other, weight in @pool.weights {
    @group(class).has(other) or weight == old @pool.weights[other]
  }

  var left = most
  for at, member in @groups[@group_of[class]] {
    units = min(dues[at], left)
    @pool.give(member, units)
    left -= units
  }
}

fn Allocation.scale_aims(edit self, class: Size, scale: F64) {
  for member in @groups[@group_of[class]] { @aims[member] *= scale }
}
