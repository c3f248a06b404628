// Retunes the service weights of traffic classes so that their waits meet limits and ratios.

pub module

import ./contradiction { find_contradiction }
import ./pool { Pool }
import ./rules { Limit, Part, Ratio, Rule }

// A kind of traffic that has its own queue. While it has work, its weight is at least `minimum`.
pub data Class { name: Text, minimum: Int = 1 }

// A promise about mean waits, which names its classes.
pub type Goal =
  // `:limit("urgent", 1s)` says that urgent work waits at most a second.
  | limit(Text, Duration)
  // `:ratio("standard", "bulk", 1, 2)` says that standard work waits half as long as bulk work.
  | ratio(Text, Text, Int, Int)

Goal is Shown {
  fn text(self) -> Text {
    match self {
      :limit(class, wait) => "{class} waits at most {wait}"
      :ratio(first, second, first_part, second_part) =>
        "{first} waits {first_part}/{second_part} as long as {second}"
    }
  }
}

pub type SetupError =
  | no_classes
  | duplicate_class(Text)
  | minimum_below_one(Text)
  | minimums_exceed_total
  | unknown_class(Text)
  | not_positive(Goal)
  // These ratios can't all hold, though any fewer of them could.
  | contradictory_ratios(List<Goal>)

SetupError is Shown {
  fn text(self) -> Text {
    match self {
      :no_classes => "there has to be at least one class"
      :duplicate_class(name) => "two classes are named {name}"
      :minimum_below_one(name) => "the minimum weight of {name} has to be at least 1"
      :minimums_exceed_total => "the minimum weights add up to more than the total"
      :unknown_class(name) => "a goal names {name}, which isn't a class"
      :not_positive(goal) => "the numbers in a goal have to be above 0: {goal}"
      :contradictory_ratios(goals) =>
        "these ratios can't all hold: {goals.map(goal => goal.text()).join("; ")}"
    }
  }
}

pub type Balancer {
  pub readonly total: Int,
  pub readonly classes: List<Class>,
  pub readonly goals: List<Goal>,
  // The weights to serve by now, in the order of the classes.
  pub readonly weights: List<Int>,
  rules: List<Rule>,
}
  claim @rules.size == @goals.size
  claim @classes.size > 0 and @classes.sum(class => class.minimum) <= @total
  claim every class in @classes { class.minimum >= 1 }
  claim @weights.size == @classes.size and @weights.sum() == @total
  claim every weight in @weights { weight >= 1 }

// List the goals from the most important to the least. Each class starts with its minimum and an
// even share of the rest of `total`.
pub fn Balancer.new(total: Int, classes: [Class], goals: [Goal]) -> Balancer fails SetupError {
  claim if succeeds {
    result.total == total and result.classes == classes and result.goals == goals
  }

  claim if succeeds {
    every at, class in classes { result.weights[at] >= class.minimum }
  }

  check_minimums(total, classes)
  positions = positions_by_name(classes)
  rules = goals.map(goal => rule_for(goal, positions))
  if find_contradiction(classes.size, rules) is some(blamed) {
    fail :contradictory_ratios(blamed.map(at => goals[at]))
  }

  weights = Pool.new(total, classes.map(class => class.minimum)).finish()
  Balancer { total, classes, goals, weights, rules }
}

fn check_minimums(total: Int, classes: [Class]) fails SetupError {
  if classes.is_empty() { fail :no_classes }
  if classes.first_where(class => class.minimum < 1) is some(class) {
    fail :minimum_below_one(class.name)
  }

  if classes.sum(class => i128(class.minimum)) > total { fail :minimums_exceed_total }
}

fn positions_by_name(classes: [Class]) -> Map<Text, Size> fails SetupError {
  var positions = Map<Text, Size>()
  for at, class in classes {
    if positions.has(class.name) { fail :duplicate_class(class.name) }
    positions[class.name] = at
  }

  positions
}

fn rule_for(goal: Goal, positions: Map<Text, Size>) -> Rule fails SetupError {
  match goal {
    :limit(class, wait) => {
      if wait <= 0s { fail :not_positive(goal) }
      :limit(Limit { class: position_of(class, positions), seconds: wait.float_seconds() })
    }
    :ratio(first, second, first_part, second_part) => :ratio(Ratio {
      first: position_of(first, positions),
      second: position_of(second, positions),
      first_part: Part.of(first_part) else fail :not_positive(goal),
      second_part: Part.of(second_part) else fail :not_positive(goal),
    })
  }
}

fn position_of(name: Str, positions: Map<Text, Size>) -> Size fails SetupError {
  positions.get(name) else fail :unknown_class(name)
}
