// Spends a pool of weight on shorter waits, while keeping the ratios between classes that are tied.
//
// Each class has an aim, which starts as its predicted wait at its floor and only gets shorter. Its
// weight is the least whole number that's predicted to reach that aim. Tied classes form a group,
// whose aims all change by the same scale.

import ./bisect { bisect }
import ./pool { Pool }
import ./predictor { Forecast }

pub type Allocation {
  pub readonly pool: Pool,
  pub readonly aims: List<F64>,
  forecasts: List<Forecast>,
  group_of: List<Size>,
  groups: List<List<Size>>,
}

pub fn Allocation.new(take pool: Pool, take forecasts: List<Forecast>) -> Allocation {
  count = forecasts.size
  aims = List.filled_by(count, class => forecasts[class].wait_at(pool.weights[class]))
  Allocation {
    pool,
    aims,
    forecasts,
    group_of: List.filled_by(count, class => Size(class)),
    groups: List.filled_by(count, class => List.filled(1, Size(class))),
  }
}

// The classes that are tied to this one, including itself.
pub fn Allocation.group(self, class: Size) -> [Size] { @groups[@group_of[class]] }

// One class from each group.
pub fn Allocation.leaders(self) -> List<Size> {
  @groups.filter(group => not group.is_empty()).map(group => group[0])
}

pub fn Allocation.are_tied(self, first: Size, second: Size) -> Bool {
  @group_of[first] == @group_of[second]
}

// Fixes the ratio between two classes' aims at what it is now.
pub fn Allocation.tie(edit self, first: Size, second: Size) {
  if @are_tied(first, second) { return }
  var into = @group_of[first], from = @group_of[second]
  if @groups[into].size < @groups[from].size { swap(edit into, edit from) }

  moved = replace(edit @groups[from], [])
  for class in moved { @group_of[class] = into }
  @groups[into].extend(moved)
}

// Brings a class's aim down to `wait`. If that costs more than is spare, it changes nothing and
// returns false.
pub fn Allocation.reach(edit self, class: Size, wait: F64) -> Bool {
  scale = wait / @aims[class]
  @buy(class, scale, @shortfalls(class, scale))
}

// Does what `reach` does, but works out the class's own weight from `wait` itself. Going by way of
// a scale can round it to one unit more or less than it needs.
pub fn Allocation.reach_exactly(edit self, class: Size, wait: F64) -> Bool {
  scale = wait / @aims[class]
  dues = @group(class).map(member => {
    if member == class { @shortfall_for(class, wait) } else { @shortfall(member, scale) }
  })

  @buy(class, scale, dues)
}

// Spends exactly `units` on a class's group, and shortens its aims by as much as that buys.
pub fn Allocation.spend(edit self, class: Size, units: Int) {
  require 0 <= units <= @pool.spare

  if units == 0 { return }
  (too_costly, scale) = bisect(0.0, 1.0, tried => @cost(class, tried) <= units)

  // Several classes may need their next unit at the same scale, and the remainder goes to those.
  remainder = units - Int(@cost(class, scale))
  @pay(class, @shortfalls(class, scale), units)
  @pay(class, @shortfalls(class, too_costly), remainder)
  @scale_aims(class, scale)
}

// The smallest scale that's worth paying for. A group can't speed up once one of its classes can't.
pub fn Allocation.best_scale(self, class: Size) -> F64 {
  var scale = 0.0
  for member in @group(class) {
    scale = max(scale, @forecasts[member].best_wait() / @aims[member])
  }

  scale
}

// The weight that it would take to multiply the aims of a class's group by `scale`.
pub fn Allocation.cost(self, class: Size, scale: F64) -> i128 {
  @group(class).sum(member => i128(@shortfall(member, scale)))
}

fn Allocation.shortfalls(self, class: Size, scale: F64) -> List<Int> {
  @group(class).map(member => @shortfall(member, scale))
}

fn Allocation.shortfall(self, class: Size, scale: F64) -> Int {
  if scale >= 1.0 { 0 } else { @shortfall_for(class, @aims[class] * scale) }
}

fn Allocation.shortfall_for(self, class: Size, wait: F64) -> Int {
  // No pool has this much to spare, since its classes hold at least one unit.
  weight = @forecasts[class].weight_for(wait).ceil().to_int() else return Int.max_value()
  max(weight - @pool.weights[class], 0)
}

// Scales a group's aims, if there's enough to spare for what each of its classes is due.
fn Allocation.buy(edit self, class: Size, scale: F64, dues: [Int]) -> Bool {
  if dues.sum(due => i128(due)) > @pool.spare { return false }
  @pay(class, dues, @pool.spare)
  @scale_aims(class, min(scale, 1.0))
  true
}

fn Allocation.pay(edit self, class: Size, dues: [Int], most: Int) {
  var left = most
  for at, member in @groups[@group_of[class]] {
    units = min(dues[at], left)
    @pool.give(member, units)
    left -= units
  }
}

fn Allocation.scale_aims(edit self, class: Size, scale: F64) {
  for member in @groups[@group_of[class]] { @aims[member] *= scale }
}
