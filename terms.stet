// The terms that balancer.stet's claims use. They speak of goals as the caller wrote them.

part of balancer

spec fn is_well_formed(total: Int, classes: [Class], goals: [Goal]) -> Bool {
  classes.size > 0
    and have_distinct_names(classes)
    and classes.sum(class => class.minimum) <= total
    and every class in classes { class.minimum >= 1 }
    and every goal in goals { goal.is_well_formed(classes) }
    and deadlines_agree(goals)
}

spec fn deadlines_agree(goals: [Goal]) -> Bool {
  every goal in goals {
    every other in goals {
      if goal is :on_time(class, deadline, _, _)
          and other is :on_time(other_class, other_deadline, _, _) {
        class != other_class or deadline == other_deadline
      }
    }
  }
}

spec fn has_deadline(name: Str, goals: [Goal]) -> Bool {
  any goal in goals { goal is :on_time(class, _, _, _) and class == name }
}

spec fn have_distinct_names(classes: [Class]) -> Bool {
  every later in 0..classes.size {
    every earlier in 0..later { classes[earlier].name != classes[later].name }
  }
}

spec fn are_deadlines(deadlines: Map<Text, Duration>, goals: [Goal]) -> Bool {
  every goal in goals {
    if goal is :on_time(class, deadline, _, _) { deadlines.get(class) == deadline }
  } and every name, _ in deadlines { has_deadline(name, goals) }
}

spec fn Goal.is_well_formed(self, classes: [Class]) -> Bool {
  match self {
    :limit(class, wait) => place_of(class, classes) < classes.size and wait > 0s
    :ratio(first, second, first_part, second_part) => place_of(first, classes) < classes.size
      and place_of(second, classes) < classes.size
      and first_part > 0
      and second_part > 0
    :on_time(class, deadline, part, whole) =>
      place_of(class, classes) < classes.size and deadline > 0s and 0 < part < whole
  }
}

// Where the class with this name is, or the end of the list if there's none.
spec fn place_of(name: Str, classes: [Class]) -> Int {
  classes.find_where(class => class.name == name) else classes.size
}

spec fn ratios_agree(classes: [Class], goals: [Goal]) -> Bool {
  any waits: Waits { are_in_ratios(waits, classes, goals) }
}

spec fn are_in_ratios(waits: Waits, classes: [Class], goals: [Goal]) -> Bool {
  every wait in waits.by_class { wait.is_positive() } and every goal in goals {
    if goal is :ratio(first, second, first_part, second_part) {
      are_in_ratio(
        waits.of(place_of(first, classes)),
        waits.of(place_of(second, classes)),
        first_part,
        second_part,
      )
    }
  }
}

spec fn Report.has_work(self) -> Bool { @backlog > 0 or @arrivals > 0 or @completions > 0 }

// Whether the split gives the named class the weight that it's predicted to need for this wait.
spec fn Balancer.is_enough(self, split: [Int], name: Str, wait: Duration) -> Bool {
  at = place_of(name, @classes)
  at < split.size
    and at < @states.size
    and @states[at].predictor.forecast.is_enough(split[at], wait.float_seconds())
}

// The same for an on-time goal's part.
spec fn Balancer.is_enough_on_time(self, split: [Int], name: Str, part: Int, whole: Int) -> Bool {
  at = place_of(name, @classes)
  at < split.size
    and at < @states.size
    and @states[at].punctuality is some(punctuality)
    and punctuality.forecast().is_enough(split[at], missed_part(part, whole))
}

// Whether none of the first `count` goals is a ratio, and the split is enough for them. It also has
// to give their classes, and any that had work, their minimums.
spec fn Balancer.meets_limits(self, split: [Int], reports: [Report], count: Int) -> Bool {
  split.size == @classes.size
    and reports.size == @classes.size
    and count <= @goals.size
    and every at, class in @classes {
      split[at] >= if reports[at].has_work() { class.minimum } else { 1 }
    }
    and every at in 0..count {
      match @goals[at] {
        :limit(name, wait) => @is_enough(split, name, wait)
          and split[place_of(name, @classes)] >= @classes[place_of(name, @classes)].minimum
        :on_time(name, _, part, whole) => @is_enough_on_time(split, name, part, whole)
          and split[place_of(name, @classes)] >= @classes[place_of(name, @classes)].minimum
        :ratio(_, _, _, _) => false
      }
    }
}

// The part of a report's completed and dropped jobs that were completed and weren't late.
spec fn Report.part_on_time(self, last_backlog: Int) -> F64? {
  dropped = max(last_backlog + @arrivals - @completions - @backlog, 0)
  if @completions + dropped == 0 { return none }
  F64(@completions - (@late_count else 0)) / F64(@completions + dropped)
}

// Whether they differ in nothing but the weight that setup would give the class.
spec fn ClassState.knows_the_same_as(self, other: ClassState) -> Bool {
  identical(self, ClassState { ..other, punctuality: @punctuality })
    and knows_the_same(@punctuality, other.punctuality)
}

spec fn are_positions(positions: Map<Text, Size>, classes: [Class]) -> Bool {
  every class in classes { positions.has(class.name) }
    and every name, at in positions { at < classes.size and at == place_of(name, classes) }
}

// Each rule says what its goal does.
spec fn stand_for(rules: [Rule], goals: [Goal], classes: [Class]) -> Bool {
  rules.size == goals.size and every at, rule in rules {
    rule.is_about(classes.size) and stands_for(rule, goals[at], classes)
  }
}

spec fn stands_for(rule: Rule, goal: Goal, classes: [Class]) -> Bool {
  match goal {
    :limit(class, wait) => rule is :limit(limit)
      and limit.class == place_of(class, classes)
      and identical(limit.seconds, wait.float_seconds())
    :ratio(first, second, first_part, second_part) => rule is :ratio(ratio)
      and ratio.first == place_of(first, classes)
      and ratio.second == place_of(second, classes)
      and ratio.first_part == first_part
      and ratio.second_part == second_part
    :on_time(class, _, part, whole) => rule is :on_time(on_time)
      and on_time.class == place_of(class, classes)
      and identical(on_time.missed, missed_part(part, whole))
  }
}

// The part of the jobs that an on-time goal allows to be late or dropped.
spec fn missed_part(part: Int, whole: Int) -> F64 { F64(whole - part) / F64(whole) }

proof fn same_ratios(rules: [Rule], goals: [Goal], classes: [Class]) {
  require stand_for(rules, goals, classes)
  claim every waits: Waits { waits.satisfy(rules) == are_in_ratios(waits, classes, goals) }
}

proof fn same_limits(balancer: Balancer, reports: [Report], standings: [Standing], count: Int) {
  require standings.size == balancer.classes.size and reports.size == standings.size
  require every at, standing in standings {
    standing.minimum == balancer.classes[at].minimum
      and standing.is_idle != reports[at].has_work()
      and identical(standing.forecast, balancer.states[at].predictor.forecast)
      and if balancer.states[at].punctuality is some(punctuality) {
        identical(standing.on_time, punctuality.forecast())
      }
  }

  claim every split: List<Int> {
    if balancer.meets_limits(split, reports, count) {
      keeping.meets_limits(split, standings, balancer.rules, count)
    }
  }
}
