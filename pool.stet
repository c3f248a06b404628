// Hands out a fixed total of weight. Every weight that the package returns comes from a Pool, so no
// mistake in a prediction or a plan can change the total or take a class below its floor.

pub type Pool {
  pub readonly total: Int,
  pub readonly floors: List<Int>,
  pub readonly weights: List<Int>,
  pub readonly spare: Int,
}
  claim @spare >= 0 and @weights.sum() + @spare == @total
  claim @weights.size == @floors.size and @weights.size > 0
  claim every class, floor in @floors { 1 <= floor <= @weights[class] }

// Starts each class at its floor, and keeps the rest as spare.
pub fn Pool.new(total: Int, floors: [Int]) -> Pool {
  proved require floors.size > 0 and floors.sum() <= total
  proved require every floor in floors { floor >= 1 }
  claim result.total == total and result.floors == floors and result.weights == floors

  Pool { total, floors, weights: floors, spare: total - floors.sum() }
}

pub fn Pool.give(edit self, class: Size, units: Int) {
  require class < @weights.size and 0 <= units <= @spare
  claim @total == old @total and @floors == old @floors
  claim @spare == old @spare - units
  claim @weights == (old @weights).with_item_at(class, old @weights[class] + units)

  @weights[class] += units
  @spare -= units
}

// Returns the weights, with whatever is still spare divided evenly among them.
pub fn Pool.finish(take self) -> List<Int> {
  claim result.sum() == (old self).total and result.size == (old self).floors.size
  claim every class, floor in (old self).floors { result[class] >= floor }
  claim is_at_most((old self).weights, result)

  count = @weights.size
  for class in 0..count { @give(class, @spare.ceil_div(count - class)) }
  @weights
}

// Whether it's an `earlier` pool, or one that has since given out more.
pub spec fn Pool.follows(self, earlier: Pool) -> Bool {
  @total == earlier.total and @floors == earlier.floors and is_at_most(earlier.weights, @weights)
}

// Whether only one class has been given weight since `earlier`, and not to more than `most`.
pub spec fn Pool.only_raises(self, earlier: Pool, class: Int, most: Int) -> Bool {
  @weights.size == earlier.weights.size and every at, weight in @weights {
    weight == earlier.weights[at] or (at == class and weight <= most)
  }
}

pub spec fn is_at_most(weights: [Int], others: [Int]) -> Bool {
  weights.size == others.size and every class, weight in weights { weight <= others[class] }
}
