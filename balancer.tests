fn class(name: Str, minimum: Int = 1) -> Class { Class { name, minimum } }

test "each class starts with its minimum and an even share of the rest" {
  expect Balancer(100, [class("a", 20), class("b"), class("c", 5)], []).weights == [45, 26, 29]
  expect Balancer(7, [class("a", 4), class("b", 3)], []).weights == [4, 3]
}

test "classes that can't be served are refused" {
  huge = Int.max_value()
  expect Balancer(10, [], []) fails :no_classes
  expect Balancer(10, [class("a"), class("a")], []) fails :duplicate_class("a")
  expect Balancer(10, [class("a"), class("b", each(0, -1))], []) fails :minimum_below_one("b")
  expect Balancer(each(6, 0, -1), [class("a", 4), class("b", 3)], []) fails :minimums_exceed_total
  expect Balancer(huge, [class("a", huge), class("b", huge)], []) fails :minimums_exceed_total
}

fn three_classes() -> List<Class> { [class("urgent", 5), class("standard", 5), class("bulk", 5)] }

test "a goal has to name classes, and have numbers above 0" {
  stray: Goal = each(:limit("x", 1s), :ratio("x", "bulk", 1, 2), :ratio("bulk", "x", 1, 2))
  expect Balancer(100, three_classes(), [stray]) fails :unknown_class("x")

  empty: Goal = each(
    :limit("bulk", 0s),
    :limit("bulk", -1s),
    :ratio("urgent", "bulk", 0, 2),
    :ratio("urgent", "bulk", 1, -2),
  )

  expect Balancer(100, three_classes(), [empty]) fails :not_positive(_)
}

test "ratios that contradict each other are refused, and named" {
  goals: List<Goal> = [
    :limit("urgent", 1s),
    :ratio("urgent", "standard", 1, 3),
    :ratio("standard", "bulk", 1, 2),
  ]

  expect Balancer(100, three_classes(), goals + [:ratio("bulk", "urgent", 6, 1)]).goals.size == 4

  var message = ""
  _ = Balancer(100, three_classes(), goals + [:ratio("bulk", "urgent", 5, 1)]) catch e {
    message = "{e}"
  }

  expect message
    == "these ratios can't all hold: urgent waits 1/3 as long as standard; "
      + "standard waits 1/2 as long as bulk; bulk waits 5/1 as long as urgent"
}
