import random

expect scale(200, [37, 32, 31], [10, 5, 5]) == [74, 64, 62]
expect scale(70, [37, 32, 31], [10, 5, 5]) == [26, 22, 22]

fn without_floors(total: Int, weights: [Int]) -> List<Int> {
  scale(total, weights, List.filled(weights.size, 1))
}

test "a tie goes to the earlier weight, whether it's the larger or the smaller" {
  expect without_floors(150, [37, 32, 31]) == [56, 48, 46]
  expect without_floors(150, [31, 32, 37]) == [47, 48, 55]
  expect without_floors(130, List.filled(100, 1)) == List.filled(30, 2) + List.filled(70, 1)
}

test "the largest totals are exact" {
  huge = Int.max_value()
  expect without_floors(huge, [7]) == [huge]
  expect without_floors(huge - 1, [huge - 1, 1]) == [huge - 2, 1]

  // These remainders differ by three parts in 2^63.
  expect without_floors(3, [huge / 2, huge / 2 + 1]) == [1, 2]
}

test "a weight that would fall below its floor gets just that, and the others pay" {
  // In proportion, these would be 5, 30 and 15.
  expect scale(50, [10, 60, 30], [10, 5, 5]) == [10, 26, 14]
  expect scale(50, [10, 60, 30], [10, 30, 5]) == [10, 30, 10]
  expect scale(20, [10, 60, 30], [10, 5, 5]) == [10, 5, 5]
  expect scale(10, [99, 1], [1, 1]) == [9, 1]
}

// The rule as the ticket words it, a unit at a time.
fn slowly_scaled(total: Int, weights: [Int]) -> List<Int> {
  var scaled = weights.map(weight => Int(i128(weight) * total / weights.sum()))
  var remainders = weights.map(weight => i128(weight) * total % weights.sum())
  while scaled.sum() < total {
    var largest = 0
    for at, remainder in remainders {
      if remainder > remainders[largest] { largest = at }
    }

    scaled[largest] += 1
    remainders[largest] = -1
  }

  scaled
}

// Small numbers make ties, and large ones make products that no Int holds.
fn drawn_number(edit rng: random.Rng) -> Int {
  1 + rng.below(1 << if rng.chance(0.7) { 4 } else { 59 })
}

test "weights only depart from their proportions to pay for a floor" {
  var rng = random.new(each(0..20))
  for _ in 0..200 {
    weights = List.filled_by(rng.between(1, 7), _ => drawn_number(edit rng))
    floors = weights.map(_ => rng.between(1, 3))
    total = floors.sum() + drawn_number(edit rng) - 1
    (scaled, plain) = (scale(total, weights, floors), slowly_scaled(total, weights))
    expect scaled.sum() == total
    for at, floor in floors { expect floor <= scaled[at] <= max(plain[at], floor) }
  }
}
