fn ratio(first: Size, second: Size, first_part: Int, second_part: Int) -> Rule {
  :ratio(Ratio { first, second, first_part, second_part })
}

expect find_contradiction(1, []) is none
expect find_contradiction(1, [ratio(0, 0, 3, 3)]) is none
expect find_contradiction(1, [ratio(0, 0, 1, 2)]) == [0]
expect find_contradiction(2, [ratio(0, 1, 1, 2), ratio(1, 0, 4, 2)]) is none
expect find_contradiction(2, [ratio(0, 1, 1, 2), ratio(1, 0, 1, 2)]) == [0, 1]

test "ratios that differ by less than a float can tell are a contradiction" {
  huge = Int.max_value()
  close = [ratio(0, 1, huge, huge - 1), ratio(0, 1, huge - 1, huge - 2)]
  expect find_contradiction(2, close) == [0, 1]
}

test "a loop whose product is far beyond any fixed size is judged exactly" {
  up = List.filled_by(100, at => ratio(at, at + 1, 1, 1_000_003))
  down = List.filled_by(99, at => ratio(at + 100, at + 101, 1_000_003, 1))
  expect find_contradiction(200, up + down + [ratio(199, 0, 1_000_003, 1)]) is none
  expect find_contradiction(200, up + down + [ratio(199, 0, 1_000_004, 1)])?.size == 200
}

type Position = Int where 0 <= it <= 4
type Doublings = Int where 0 <= it <= 1

// The first class waits 2^up / 2^down times as long as the second.
data Draw { first: Position, second: Position, up: Doublings, down: Doublings }

// Tries every wait from 2^-4 to 2^4 for each class but the first, which is as far apart as five
// classes can be.
fn can_be_satisfied(draws: [Draw]) -> Bool {
  for code in 0..9 * 9 * 9 * 9 {
    powers = [4, code % 9, code / 9 % 9, code / 81 % 9, code / 729]
    if draws.all(draw => powers[draw.first] - powers[draw.second] == draw.up - draw.down) {
      return true
    }
  }

  false
}

test "contradictions match a search of all waits, and blame no ratio without need" (
  drawn: List<Draw>,
) {
  // Every prefix is tried, since a long list nearly always has a contradiction.
  for count in 0..=drawn.size {
    draws = drawn[..count]
    rules = draws.map(draw => ratio(draw.first, draw.second, 3 << draw.up, 3 << draw.down))
    found = find_contradiction(5, rules)
    expect (found is none) == can_be_satisfied(draws)

    blamed = found else continue
    expect not can_be_satisfied(blamed.map(at => draws[at]))
    for spared in blamed {
      expect can_be_satisfied(blamed.filter(at => at != spared).map(at => draws[at]))
    }

    return
  }
}
