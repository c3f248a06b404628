// Retunes the service weights of traffic classes so that their waits meet limits and ratios.

pub module

import ./pool { Pool }

// A kind of traffic that has its own queue. While it has work, its weight is at least `minimum`.
pub data Class { name: Text, minimum: Int = 1 }

pub type SetupError =
  | no_classes
  | duplicate_class(Text)
  | minimum_below_one(Text)
  | minimums_exceed_total

SetupError is Shown {
  fn text(self) -> Text {
    match self {
      :no_classes => "there has to be at least one class"
      :duplicate_class(name) => "two classes are named {name}"
      :minimum_below_one(name) => "the minimum weight of {name} has to be at least 1"
      :minimums_exceed_total => "the minimum weights add up to more than the total"
    }
  }
}

pub type Balancer {
  pub readonly total: Int,
  pub readonly classes: List<Class>,
  // The weights to serve by now, in the order of the classes.
  pub readonly weights: List<Int>,
}
  claim @classes.size > 0 and @classes.sum(class => class.minimum) <= @total
  claim every class in @classes { class.minimum >= 1 }
  claim @weights.size == @classes.size and @weights.sum() == @total
  claim every weight in @weights { weight >= 1 }

// Each class starts with its minimum and an even share of the rest of `total`.
pub fn Balancer.new(total: Int, classes: [Class]) -> Balancer fails SetupError {
  claim if succeeds { result.total == total and result.classes == classes }
  claim if succeeds {
    every at, class in classes { result.weights[at] >= class.minimum }
  }

  check_minimums(total, classes)
  _ = positions_by_name(classes)
  weights = Pool.new(total, classes.map(class => class.minimum)).finish()
  Balancer { total, classes, weights }
}

fn check_minimums(total: Int, classes: [Class]) fails SetupError {
  if classes.is_empty() { fail :no_classes }
  if classes.first_where(class => class.minimum < 1) is some(class) {
    fail :minimum_below_one(class.name)
  }

  if classes.sum(class => i128(class.minimum)) > total { fail :minimums_exceed_total }
}

fn positions_by_name(classes: [Class]) -> Map<Text, Size> fails SetupError {
  var positions = Map<Text, Size>()
  for at, class in classes {
    if positions.has(class.name) { fail :duplicate_class(class.name) }
    positions[class.name] = at
  }

  positions
}
