// The terms that balancer.stet's claims use. They speak of goals as the caller wrote them.

part of balancer

spec fn is_well_formed(total: Int, classes: [Class], goals: [Goal]) -> Bool {
  classes.size > 0
    and have_distinct_names(classes)
    and classes.sum(class => class.minimum) <= total
    and every class in classes { class.minimum >= 1 }
    and every goal in goals { goal.is_well_formed(classes) }
}

spec fn have_distinct_names(classes: [Class]) -> Bool {
  every later in 0..classes.size {
    every earlier in 0..later { classes[earlier].name != classes[later].name }
  }
}

spec fn Goal.is_well_formed(self, classes: [Class]) -> Bool {
  match self {
    :limit(class, wait) => place_of(class, classes) < classes.size and wait > 0s
    :ratio(first, second, first_part, second_part) => place_of(first, classes) < classes.size
      and place_of(second, classes) < classes.size
      and first_part > 0
      and second_part > 0
  }
}

// Where the class with this name is, or the end of the list if there's none.
spec fn place_of(name: Str, classes: [Class]) -> Int {
  classes.find_where(class => class.name == name) else classes.size
}

spec fn ratios_agree(classes: [Class], goals: [Goal]) -> Bool {
  any waits: Waits { are_in_ratios(waits, classes, goals) }
}

spec fn are_in_ratios(waits: Waits, classes: [Class], goals: [Goal]) -> Bool {
  every wait in waits.by_class { wait.is_positive() } and every goal in goals {
    if goal is :ratio(first, second, first_part, second_part) {
      are_in_ratio(
        waits.of(place_of(first, classes)),
        waits.of(place_of(second, classes)),
        first_part,
        second_part,
      )
    }
  }
}

spec fn are_positions(positions: Map<Text, Size>, classes: [Class]) -> Bool {
  every class in classes { positions.has(class.name) }
    and every name, at in positions { at < classes.size and at == place_of(name, classes) }
}

// Each rule says what its goal does.
spec fn stand_for(rules: [Rule], goals: [Goal], classes: [Class]) -> Bool {
  rules.size == goals.size and every at, rule in rules {
    rule.is_about(classes.size) and stands_for(rule, goals[at], classes)
  }
}

spec fn stands_for(rule: Rule, goal: Goal, classes: [Class]) -> Bool {
  match goal {
    :limit(class, wait) => rule is :limit(limit)
      and limit.class == place_of(class, classes)
      and identical(limit.seconds, wait.float_seconds())
    :ratio(first, second, first_part, second_part) => rule is :ratio(ratio)
      and ratio.first == place_of(first, classes)
      and ratio.second == place_of(second, classes)
      and ratio.first_part == first_part
      and ratio.second_part == second_part
  }
}

proof fn same_ratios(rules: [Rule], goals: [Goal], classes: [Class]) {
  require stand_for(rules, goals, classes)
  claim every waits: Waits { waits.satisfy(rules) == are_in_ratios(waits, classes, goals) }
}
