// Why the search is right. The waits that it gives out satisfy each ratio that it has followed, so
// if it ends, they satisfy them all. Each of those waits is also forced by the ratios, so if it
// finds two different ones for a class, no waits can satisfy them.

part of contradiction

spec fn Fraction.exact(self) -> Wait {
  Wait { numerator: @numerator.value(), denominator: @denominator.value() }
}

spec fn scaled(wait: Wait, up: Int, down: Int) -> Wait {
  opaque
  Wait { numerator: wait.numerator * up, denominator: wait.denominator * down }
}

spec fn are_equal(first: Wait, second: Wait) -> Bool {
  opaque
  first.numerator * second.denominator == second.numerator * first.denominator
}

spec fn forward(rule: Size, ratio: Ratio) -> Edge {
  Edge { rule, to: ratio.second, up: ratio.second_part, down: ratio.first_part }
}

spec fn backward(rule: Size, ratio: Ratio) -> Edge {
  Edge { rule, to: ratio.first, up: ratio.first_part, down: ratio.second_part }
}

spec fn is_edge(rules: [Rule], from: Int, edge: Edge) -> Bool {
  edge.rule < rules.size
    and rules[edge.rule] is :ratio(ratio)
    and ((from == ratio.first and edge == forward(edge.rule, ratio))
      or (from == ratio.second and edge == backward(edge.rule, ratio)))
}

// Every edge stands for a ratio, and each ratio in the first `count` rules has both of its edges.
spec fn are_edges_of(rules: [Rule], count: Size, edges: [List<Edge>]) -> Bool {
  count <= rules.size
    and every from, leaving in edges {
      every edge in leaving { is_edge(rules, from, edge) }
    }
    and every at in 0..count {
      if rules[at] is :ratio(ratio) {
        rules[at].is_about(edges.size)
          and edges[ratio.first].has(forward(at, ratio))
          and edges[ratio.second].has(backward(at, ratio))
      }
    }
}

// The waits so far are above 0, and satisfy each ratio that has been followed.
spec fn is_sound(rules: [Rule], visits: Map<Size, Visit>, followed: Set<Size>) -> Bool {
  every _, visit in visits { visit.wait.exact().is_positive() } and every at in followed {
    at < rules.size
      and rules[at] is :ratio(ratio)
      and visits.get(ratio.first) is some(first)
      and visits.get(ratio.second) is some(second)
      and are_in_ratio(first.wait.exact(), second.wait.exact(), ratio.first_part, ratio.second_part)
  }
}

// Of the classes that have been visited, only the `open` ones have a ratio that's still to follow.
spec fn is_covered(
  rules: [Rule],
  visits: Map<Size, Visit>,
  followed: Set<Size>,
  open: [Size],
) -> Bool {
  rules.size <= Size.max_items() and every at, rule in rules {
    if rule is :ratio(ratio) and not followed.has(at) {
      (open.has(ratio.first) or not visits.has(ratio.first))
        and (open.has(ratio.second) or not visits.has(ratio.second))
    }
  }
}

// There's a 1 for each rule that hasn't been followed, so that their sum counts those rules.
spec fn marks_the_rest(marks: [Int], rules: [Rule], followed: Set<Size>) -> Bool {
  marks.size == rules.size and rules.size <= Size.max_items() and every at, mark in marks {
    mark == if followed.has(at) { 0 } else { 1 }
  }
}

// Every step came from a class that was visited earlier.
spec fn are_linked(visits: Map<Size, Visit>) -> Bool {
  every _, visit in visits {
    visit.order < visits.size
      and if visit.came_by is some(step) {
        visits.get(step.from) is some(earlier) and earlier.order < visit.order
      } else {
        true
      }
  }
}

// Whether every step took one of the first `count` rules.
spec fn came_by_first(visits: Map<Size, Visit>, count: Int) -> Bool {
  every _, visit in visits {
    if visit.came_by is some(step) { step.rule < count }
  }
}

// In any waits that satisfy the rules, that of `class` is `factor` times that of `start`.
spec fn is_forced(rules: [Rule], start: Int, class: Int, factor: Wait) -> Bool {
  opaque
  every waits: Waits {
    if waits.satisfy(rules) {
      are_equal(waits.of(class), scaled(waits.of(start), factor.numerator, factor.denominator))
    }
  }
}

spec fn are_forced(rules: [Rule], visits: Map<Size, Visit>, start: Int, open: [Size]) -> Bool {
  every class in open {
    visits.get(class) is some(visit) and is_forced(rules, start, class, visit.wait.exact())
  }
}

proof fn start_is_forced(rules: [Rule], start: Int, one: Wait) {
  require one.numerator == 1 and one.denominator == 1
  claim is_forced(rules, start, start, one)
}

proof fn step_is_forced(rules: [Rule], start: Int, class: Int, edge: Edge, from: Wait, to: Wait) {
  require is_edge(rules, class, edge) and to == scaled(from, edge.up, edge.down)
  require is_forced(rules, start, class, from)
  claim is_forced(rules, start, edge.to, to)

  prove every waits: Waits {
    if waits.satisfy(rules) {
      are_equal(waits.of(edge.to), scaled(waits.of(start), to.numerator, to.denominator))
    }
  } by {
    factors_multiply(waits.of(start), waits.of(class), waits.of(edge.to), from, edge.up, edge.down)
  }
}

proof fn factors_multiply(a: Wait, b: Wait, c: Wait, factor: Wait, up: Int, down: Int) {
  require are_equal(b, scaled(a, factor.numerator, factor.denominator))
  require are_in_ratio(c, b, up, down) or are_in_ratio(b, c, down, up)
  claim are_equal(c, scaled(a, factor.numerator * up, factor.denominator * down))
}

proof fn compare_forced(rules: [Rule], start: Int, class: Int, one: Wait, other: Wait) {
  require is_forced(rules, start, class, one) and is_forced(rules, start, class, other)
  claim every waits: Waits {
    if waits.satisfy(rules) { are_equal(one, other) }
  } by {
    factor_is_unique(waits.of(start), waits.of(class), one, other)
  }
}

proof fn factor_is_unique(a: Wait, b: Wait, one: Wait, other: Wait) {
  require a.is_positive() and b.is_positive()
  require are_equal(b, scaled(a, one.numerator, one.denominator))
  require are_equal(b, scaled(a, other.numerator, other.denominator))
  claim are_equal(one, other)

  // Both factors are above / below, so cross-multiply them and cancel `below`.
  (left, right) = (one.numerator * other.denominator, other.numerator * one.denominator)
  (below, above) = (a.numerator * b.denominator, b.numerator * a.denominator)
  multiply_both_sides(above * one.denominator, below * one.numerator, other.denominator)
  multiply_both_sides(above * other.denominator, below * other.numerator, one.denominator)
  prove below > 0 and left * below == right * below
  scaling_keeps_order(left, right, below)
}

proof fn step_holds(edge: Edge, from: Wait, wait: Wait, to: Wait) {
  require edge.up > 0 and edge.down > 0 and wait == scaled(from, edge.up, edge.down)
  require from.is_positive() and (to == wait or (to.is_positive() and are_equal(wait, to)))
  claim to.is_positive()
  claim are_in_ratio(to, from, edge.up, edge.down) and are_in_ratio(from, to, edge.down, edge.up)
}

proof fn visits_satisfy(
  class_count: Size,
  rules: [Rule],
  visits: Map<Size, Visit>,
  followed: Set<Size>,
) {
  require every rule in rules { rule.is_about(class_count) }
  require every class: Size { class >= class_count or visits.has(class) }
  require is_sound(rules, visits, followed) and is_covered(rules, visits, followed, [])
  claim any waits: Waits { waits.satisfy(rules) }

  found = Waits { by_class: range_list(0, class_count).map(class => wait_in(visits, class)) }
  prove every class in 0..class_count { found.of(class) == visits[class].wait.exact() }
  prove every wait in found.by_class { wait.is_positive() }
  prove every at, rule in rules {
    if rule is :ratio(ratio) { visits.has(ratio.first) and followed.has(at) }
  }

  prove found.satisfy(rules)
}

spec fn wait_in(visits: Map<Size, Visit>, class: Int) -> Wait {
  if Size.of(class) is some(key) and visits.get(key) is some(visit) {
    visit.wait.exact()
  } else {
    Wait { numerator: 1, denominator: 1 }
  }
}
