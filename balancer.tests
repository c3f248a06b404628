fn class(name: Str, minimum: Int = 1) -> Class { Class { name, minimum } }

test "each class starts with its minimum and an even share of the rest" {
  expect Balancer(100, [class("a", 20), class("b"), class("c", 5)]).weights == [45, 26, 29]
  expect Balancer(7, [class("a", 4), class("b", 3)]).weights == [4, 3]
}

test "classes that can't be served are refused" {
  huge = Int.max_value()
  expect Balancer(10, []) fails :no_classes
  expect Balancer(10, [class("a"), class("a")]) fails :duplicate_class("a")
  expect Balancer(10, [class("a"), class("b", each(0, -1))]) fails :minimum_below_one("b")
  expect Balancer(each(6, 0, -1), [class("a", 4), class("b", 3)]) fails :minimums_exceed_total
  expect Balancer(huge, [class("a", huge), class("b", huge)]) fails :minimums_exceed_total
}
