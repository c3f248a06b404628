// Finds ratio goals that no waits could satisfy together.
//
// The ratios are the edges of a graph of classes. A search gives the first class that it meets a
// wait of 1, and works out the others from it. The ratios agree unless some edge that the search
// didn't need disagrees with those waits. The arithmetic is exact, since floats would refuse 1/3 *
// 3/7 * 7, and a tolerance would accept ratios that are only close.

import big { Integer }
import ./rules { Ratio, Rule }

// A ratio as seen from one of its classes: the wait of `to` is that class's times `up` / `down`.
data Edge { rule: Size, to: Size, up: Int, down: Int }

data Fraction { numerator: Integer, denominator: Integer }

// The wait that the search gave a class, and how it got there.
data Visit { wait: Fraction, came_by: Step? }
data Step { rule: Size, from: Size }

// Returns the positions, in order, of some ratios that contradict each other. All of them are
// needed for the contradiction. Returns none if the ratios agree.
pub fn find_contradiction(class_count: Size, rules: [Rule]) -> List<Size>? {
  edges = edges_by_class(class_count, rules)
  var visits = Map<Size, Visit>(), followed = Set<Size>(), pending = List<Size>()
  for start in 0..class_count {
    if visits.has(start) { continue }
    one = Integer.from_int(1)
    visits[start] = Visit { wait: Fraction { numerator: one, denominator: one }, came_by: none }
    pending.push(start)

    while pending.pop() is some(class) {
      for edge in edges[class] {
        if followed.has(edge.rule) { continue }
        followed.add(edge.rule)

        wait = visit_of(visits, class).wait.times(edge.up, edge.down)
        if visits.get(edge.to) is some(earlier) {
          if not wait.equals(earlier.wait) { return cycle(visits, class, edge) }
        } else {
          visits[edge.to] = Visit { wait, came_by: Step { rule: edge.rule, from: class } }
          pending.push(edge.to)
        }
      }
    }
  }

  none
}

fn edges_by_class(class_count: Size, rules: [Rule]) -> List<List<Edge>> {
  var edges = List.filled(class_count, List<Edge>())
  for at, rule in rules {
    :ratio(Ratio { first, second, first_part, second_part }) = rule else continue
    edges[first].push(Edge { rule: at, to: second, up: second_part, down: first_part })
    edges[second].push(Edge { rule: at, to: first, up: first_part, down: second_part })
  }

  edges
}

// Returns the rules of the loop that `edge` closes. The paths to its two ends may begin with the
// same rules, and those aren't part of the loop.
fn cycle(visits: Map<Size, Visit>, from: Size, edge: Edge) -> List<Size> {
  near = path_to(visits, from)
  far = path_to(visits, edge.to)
  (near.difference(far).keys() + far.difference(near).keys() + [edge.rule]).sorted()
}

fn path_to(visits: Map<Size, Visit>, end: Size) -> Set<Size> {
  var path = Set<Size>(), class = end
  while visit_of(visits, class).came_by is some(step) {
    path.add(step.rule)
    class = step.from
  }

  path
}

fn visit_of(visits: Map<Size, Visit>, class: Size) -> read Visit {
  visits.get(class) else panic("the search has visited this class")
}

fn Fraction.times(self, up: Int, down: Int) -> Fraction {
  Fraction { numerator: @numerator.mul_int(up), denominator: @denominator.mul_int(down) }
}

fn Fraction.equals(self, other: Fraction) -> Bool {
  @numerator.mul(other.denominator) == other.numerator.mul(@denominator)
}
