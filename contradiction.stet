// Finds ratio goals that no waits could satisfy together.
//
// The ratios are the edges of a graph of classes. A search gives the first class that it meets a
// wait of 1, and works out the others from it. The ratios agree unless some edge that the search
// didn't need disagrees with those waits. The arithmetic is exact, since floats would refuse 1/3 *
// 3/7 * 7, and a tolerance would accept ratios that are only close.

part proofs/contradiction

import big { Integer }
import ./rules { Ratio, Rule, Wait, Waits, are_in_ratio }

// A ratio as seen from one of its classes: the wait of `to` is that class's times `up` / `down`.
data Edge { rule: Size, to: Size, up: Int, down: Int }

data Fraction { numerator: Integer, denominator: Integer }

// The wait that the search gave a class, how it got there, and how many it had visited before.
data Visit { wait: Fraction, came_by: Step?, order: ProofOnly<Size> }
data Step { rule: Size, from: Size }

// Returns the positions, in order, of some ratios that contradict each other. All of them are
// needed for the contradiction. Returns none if the ratios agree.
pub fn find_contradiction(class_count: Size, rules: [Rule]) -> List<Size>? {
  proved require every rule in rules { rule.is_about(class_count) }
  claim never panics except ["deep recursion"]
  claim terminates
  claim if result is some(blamed) {
    every at in blamed { at < rules.size }
  }

  claim if result is none {
    any waits: Waits { waits.satisfy(rules) }
  }

  claim if result is not none {
    every waits: Waits { not waits.satisfy(rules) }
  }

  edges = edges_by_class(class_count, rules)
  var visits = Map<Size, Visit>(), followed = Set<Size>(), pending = List<Size>()
  spec var unfollowed = List.filled(rules.size, 1)
  for start in 0..class_count {
    invariant marks_the_rest(unfollowed, rules, followed)
    invariant pending.is_empty() and every class in 0..start { visits.has(class) }
    invariant is_sound(rules, visits, followed) and is_covered(rules, visits, followed, pending)
    invariant are_linked(visits) and came_by_first(visits, rules.size)

    if visits.has(start) { continue }
    one = Integer.from_int(1)
    visits[start] = Visit {
      wait: Fraction { numerator: one, denominator: one },
      came_by: none,
      order: proof_only(visits.size),
    }

    pending.push(start)
    proof start_is_forced(rules, start, visits[start].wait.exact())

    while pending.pop() is some(class) {
      decreases unfollowed.sum() + pending.size
      invariant marks_the_rest(unfollowed, rules, followed)
      invariant every earlier in 0..=start { visits.has(earlier) }
      invariant is_sound(rules, visits, followed) and is_covered(rules, visits, followed, pending)
      invariant are_linked(visits) and came_by_first(visits, rules.size)
      invariant are_forced(rules, visits, start, pending)
      invariant every waiting in pending { waiting < class_count }

      spec to_do = unfollowed.sum() + pending.size
      for at, edge in edges[class] {
        invariant unfollowed.sum() + pending.size <= to_do
        invariant marks_the_rest(unfollowed, rules, followed)
        invariant every earlier in 0..=start { visits.has(earlier) }
        invariant is_sound(rules, visits, followed)
        invariant are_linked(visits) and came_by_first(visits, rules.size)
        invariant is_covered(rules, visits, followed, [class] + pending)
        invariant are_forced(rules, visits, start, [class] + pending)
        invariant every waiting in pending { waiting < class_count }
        invariant every done in edges[class][..at] { followed.has(done.rule) }

        if followed.has(edge.rule) { continue }
        followed.add(edge.rule)
        spec unfollowed = unfollowed.with_item_at(edge.rule, 0)

        wait = visit_of(visits, class).wait.times(edge.up, edge.down)
        proof step_is_forced(rules, start, class, edge, visits[class].wait.exact(), wait.exact())
        if visits.get(edge.to) is some(earlier) {
          proof compare_forced(rules, start, edge.to, wait.exact(), earlier.wait.exact())
          if not wait.equals(earlier.wait) { return cycle(visits, class, edge) }
          proof step_holds(edge, visits[class].wait.exact(), wait.exact(), earlier.wait.exact())
        } else {
          proof step_holds(edge, visits[class].wait.exact(), wait.exact(), wait.exact())
          visits[edge.to] = Visit {
            wait,
            came_by: Step { rule: edge.rule, from: class },
            order: proof_only(visits.size),
          }

          pending.push(edge.to)
        }
      }
    }
  }

  proof visits_satisfy(class_count, rules, visits, followed)
  none
}

fn edges_by_class(class_count: Size, rules: [Rule]) -> List<List<Edge>> {
  proved require every rule in rules { rule.is_about(class_count) }
  claim never panics
  claim result.size == class_count and are_edges_of(rules, rules.size, result)

  var edges = List.filled(class_count, List<Edge>())
  for at, rule in rules {
    invariant edges.size == class_count and are_edges_of(rules, at, edges)

    :ratio(Ratio { first, second, first_part, second_part }) = rule else continue
    edges[first].push(Edge { rule: at, to: second, up: second_part, down: first_part })
    edges[second].push(Edge { rule: at, to: first, up: first_part, down: second_part })
  }

  edges
}

// Returns the rules of the loop that `edge` closes. The paths to its two ends may begin with the
// same rules, and those aren't part of the loop.
fn cycle(visits: Map<Size, Visit>, from: Size, edge: Edge) -> List<Size> {
  proved require are_linked(visits) and visits.has(from) and visits.has(edge.to)
  claim never panics
  claim every count: Size {
    if edge.rule < count and came_by_first(visits, count) {
      every at in result { at < count }
    }
  }

  near = path_to(visits, from)
  far = path_to(visits, edge.to)
  (near.difference(far).keys() + far.difference(near).keys() + [edge.rule]).sorted()
}

fn path_to(visits: Map<Size, Visit>, end: Size) -> Set<Size> {
  proved require are_linked(visits) and visits.has(end)
  claim never panics
  claim every count: Size {
    if came_by_first(visits, count) {
      every at in result { at < count }
    }
  }

  var path = Set<Size>(), class = end
  while visit_of(visits, class).came_by is some(step) {
    decreases visits[class].order

    path.add(step.rule)
    class = step.from
  }

  path
}

fn visit_of(visits: Map<Size, Visit>, class: Size) -> read Visit {
  visits.get(class) else panic("the search has visited this class")
}

fn Fraction.times(self, up: Int, down: Int) -> Fraction {
  claim result.exact() == scaled(@exact(), up, down)

  Fraction { numerator: @numerator.mul_int(up), denominator: @denominator.mul_int(down) }
}

fn Fraction.equals(self, other: Fraction) -> Bool {
  claim result == are_equal(@exact(), other.exact())

  (left, right) = (@numerator.mul(other.denominator), other.numerator.mul(@denominator))
  proof left.equals_by_value(right)
  left == right
}
