// Retunes the service weights of traffic classes so that their waits meet limits, ratios and
// on-time goals.

pub module

part class_state, terms

import ./contradiction { find_contradiction }
import ./forecast
import ./keeping
import ./on_time { OnTimeForecast }
import ./overflow { Overflow }
import ./period { Finished, ReportedPeriod }
import ./planner { Plan, plan }
import ./pool { Pool }
import ./predictor { Predictor }
import ./punctuality { Punctuality, knows_the_same }
import ./reader { Reader }
import ./rules { Limit, OnTime, Part, Ratio, Rule, Waits, are_in_ratio }
import ./scaling { is_in_proportion, scale }
import ./standing { Standing }

// A kind of traffic that has its own queue. While it has work, its weight is at least `minimum`.
pub data Class { name: Text, minimum: Int = 1 }

// What one unit of weight is: a `:share` of the service's speed, or a `:worker` that does one job
// at a time. The reports can't settle it, since they don't show how much work is in service.
pub type WeightUnit = forecast.WeightUnit

// A promise about waits, which names its classes.
pub type Goal =
  // `:limit("urgent", 1s)` says that urgent work waits at most a second, on average.
  | limit(Text, Duration)
  // `:ratio("standard", "bulk", 1, 2)` says that standard work waits half as long as bulk work.
  | ratio(Text, Text, Int, Int)
  // `:on_time("urgent", 100ms, 95, 100)` says that of every 100 urgent jobs that are completed or
  // dropped, at least 95 are completed within 100 ms.
  | on_time(Text, Duration, Int, Int)

Goal is Shown {
  fn text(self) -> Text {
    match self {
      :limit(class, wait) => "{class} waits at most {wait}"
      :ratio(first, second, first_part, second_part) =>
        "{first} waits {first_part}/{second_part} as long as {second}"
      :on_time(class, deadline, part, whole) => "{class} has {part}/{whole} done within {deadline}"
    }
  }
}

pub type SetupError =
  | no_classes
  | duplicate_class(Text)
  | minimum_below_one(Text)
  | minimums_exceed_total
  | unknown_class(Text)
  | not_positive(Goal)
  // These ratios can't all hold, though any fewer of them could.
  | contradictory_ratios(List<Goal>)
  | part_not_below_one(Goal)
  // A report has one late count, so a class can only have one deadline.
  | different_deadlines(Text)

SetupError is Shown {
  fn text(self) -> Text {
    match self {
      :no_classes => "there has to be at least one class"
      :duplicate_class(name) => "two classes are named {name}"
      :minimum_below_one(name) => "the minimum weight of {name} has to be at least 1"
      :minimums_exceed_total => "the minimum weights add up to more than the total"
      :unknown_class(name) => "a goal names {name}, which isn't a class"
      :not_positive(goal) => "the numbers in a goal have to be above 0: {goal}"
      :contradictory_ratios(goals) =>
        "these ratios can't all hold: {goals.map(goal => goal.text()).join("; ")}"
      :part_not_below_one(goal) => "the part in an on-time goal has to be below 1: {goal}"
      :different_deadlines(name) => "the on-time goals of {name} have different deadlines"
    }
  }
}

// What happened to one class since the last update.
pub data Report {
  // This includes work that was turned away. Take off any that was canceled in this period.
  arrivals: Int,
  completions: Int,
  // How many items have arrived and aren't yet completed or dropped.
  backlog: Int,
  // The mean wait of the completed items. Without it, the wait is worked out from the counts.
  mean_wait: Duration? = none,
  // How much of that wait they spent in service. It's only used for workers. Without it, a batch
  // that queues for them between two reports looks like slow jobs.
  mean_service_time: Duration? = none,
  // How many of the completed items waited longer than the class's deadline. A class with an
  // on-time goal has to give it if it completed anything.
  late_count: Int? = none,
}

pub type ReportError =
  | period_not_positive
  | wrong_count(Int)
  | negative(Text)
  | late_count_missing(Text)
  | more_late_than_completed(Text)

ReportError is Shown {
  fn text(self) -> Text {
    match self {
      :period_not_positive => "a period has to be longer than 0"
      :wrong_count(expected) => "there has to be one report for each class, or {expected} in all"
      :negative(name) => "the report for {name} has a negative number"
      :late_count_missing(name) => "the report for {name} needs a late count, for its on-time goal"
      :more_late_than_completed(name) => "the report for {name} has more late jobs than completions"
    }
  }
}

// The answer to a period's reports. Weights, waits and parts are in the order of the classes.
pub data Tuning {
  weights: List<Int>,
  // The goals that are predicted not to fit, from the most important to the least.
  set_aside: List<Goal>,
  // The other goals that have nothing to act on, because a class of theirs is idle, or because the
  // slower side of a ratio that's out of reach has next to no backlog, or jobs that take too long.
  // A ratio is also dormant if it would make a class drop work while workers are spare.
  dormant: List<Goal>,
  // The last period's mean waits, with none for a class that completed nothing.
  measured_waits: List<Duration?>,
  // The waits that the new weights are predicted to bring about by the end of the next period.
  predicted_waits: List<Duration>,
  // The part of the last period's finished jobs that were on time, from 0 to 1. It's none for a
  // class that finished nothing, or that has no on-time goal.
  measured_on_time: List<F64?> = [],
  // The part that the new weights are predicted to put on time by the end of the next period, with
  // none for a class that has no on-time goal.
  predicted_on_time: List<F64?> = [],
}

pub type Balancer {
  pub readonly total: Int,
  pub readonly classes: List<Class>,
  pub readonly goals: List<Goal>,
  // The weights to serve by now, in the order of the classes.
  pub readonly weights: List<Int>,
  // The classes that those weights keep waiting for a ratio, while workers are spare.
  slowed: Set<Size> = Set(),
  rules: List<Rule>,
  states: List<ClassState>,
}
  claim @rules.size == @goals.size and @states.size == @classes.size
  claim @classes.size > 0 and @classes.sum(class => class.minimum) <= @total
  claim every class in @classes { class.minimum >= 1 }
  claim @weights.size == @classes.size and @weights.sum() == @total
  claim every weight in @weights { weight >= 1 }
  claim every at, class in @classes {
    @states[at].reported_backlog <= 0 or @weights[at] >= class.minimum
  }
  claim stand_for(@rules, @goals, @classes)
  claim every at, class in @classes {
    (@states[at].punctuality is not none) == has_deadline(class.name, @goals)
  }

// List the goals from the most important to the least. Each class starts with its minimum and an
// even share of the rest of `total`. If a class's weight is its number of workers, pass
// `unit: :worker`, or a class may be given workers that it can't use.
pub fn Balancer.new(
  total: Int,
  classes: [Class],
  goals: [Goal],
  unit: WeightUnit = :share,
) -> Balancer fails SetupError {
  // A setup is accepted exactly if it's well formed, and some waits are in all of its ratios.
  claim succeeds == (is_well_formed(total, classes, goals) and ratios_agree(classes, goals))
  claim if fails and is_well_formed(total, classes, goals) { fails :contradictory_ratios(_) }

  // The recursion is in big's multiplication.
  claim never panics except ["deep recursion"]
  claim terminates

  claim if succeeds {
    result.total == total and result.classes == classes and result.goals == goals
  }

  claim if succeeds {
    every state in result.states { state.reported_backlog == 0 }
  }

  claim if succeeds {
    every at, class in classes { result.weights[at] >= class.minimum }
  }

  check_minimums(total, classes)
  positions = positions_by_name(classes)
  rules = goals.map(goal => rule_for(goal, positions))
  deadlines = deadlines_by_name(goals)
  proof same_ratios(rules, goals, classes)
  if find_contradiction(classes.size, rules) is some(blamed) {
    fail :contradictory_ratios(goals_at(goals, blamed))
  }

  weights = starting_weights(total, classes)
  allowed = most_missed(classes.size, rules)
  states = List.filled_by(classes.size, at => {
    punctuality = deadlines.get(classes[at].name)
      .map(deadline => Punctuality(deadline.float_seconds(), allowed[at], weights[at]))
    ClassState(unit, punctuality)
  })

  Balancer { total, classes, goals, weights, rules, states }
}

// Takes a report for each class, in their order, about the `elapsed` time for which the current
// weights were in use. Returns the weights for the next period, which is expected to be as long.
pub fn Balancer.update(edit self, elapsed: Duration, reports: [Report]) -> Tuning
    fails ReportError {
  claim fails
    == (elapsed <= 0s
      or reports.size != @classes.size
      or any report in reports {
        min(report.arrivals, min(report.completions, report.backlog)) < 0
          or (report.mean_wait is some(wait) and wait < 0s)
          or (report.mean_service_time is some(service_time) and service_time < 0s)
          or (report.late_count is some(late) and not (0 <= late <= report.completions))
      }
      or any at, report in reports {
        report.late_count is none
          and report.completions > 0
          and has_deadline(@classes[at].name, @goals)
      })

  claim never panics
  claim terminates
  claim if fails { identical(self, old self) }
  claim @total == old @total and @classes == old @classes and @goals == old @goals
  claim if succeeds {
    result.weights == @weights and result.weights.sum() == @total
  }

  // A class with a backlog keeps its minimum, as does one that had any other work.
  claim if succeeds {
    every at, report in reports {
      if report.backlog > 0 or report.arrivals > 0 or report.completions > 0 {
        result.weights[at] >= @classes[at].minimum
      }
    }
  }

  // The goals that are set aside are the least important ones.
  claim if succeeds {
    result.set_aside.size <= @goals.size
      and result.set_aside == @goals[@goals.size - result.set_aside.size..]
  }

  // A kept limit on a class that had work gets the weight that it's predicted to need.
  claim if succeeds {
    every at in 0..@goals.size - result.set_aside.size {
      if @goals[at] is :limit(name, wait) and reports[place_of(name, @classes)].has_work() {
        @is_enough(result.weights, name, wait)
      }
    }
  }

  // So does a kept on-time goal.
  claim if succeeds {
    every at in 0..@goals.size - result.set_aside.size {
      if @goals[at] is :on_time(name, _, part, whole)
          and reports[place_of(name, @classes)].has_work() {
        @is_enough_on_time(result.weights, name, part, whole)
      }
    }
  }

  // Just the classes with an on-time goal get parts, and a dropped job never counts as on time.
  claim if succeeds {
    every at, report in reports {
      if has_deadline(@classes[at].name, @goals) {
        identical(
          result.measured_on_time[at],
          report.part_on_time(old @states[at].reported_backlog),
        )
          and result.predicted_on_time[at] is some(part)
          and 0.0 <= part <= 1.0
      } else {
        result.measured_on_time[at] is none and result.predicted_on_time[at] is none
      }
    }
  }

  claim if succeeds {
    every at, report in reports { @states[at].reported_backlog == report.backlog }
  }

  // If there's no ratio down to the first goal that's set aside, no split of the total is predicted
  // to meet all of those goals.
  claim if succeeds {
    every split: List<Int> {
      if @meets_limits(split, reports, @goals.size - result.set_aside.size + 1) {
        split.sum() > @total
      }
    }
  }

  // Each class's forecast is for a period as long as this one.
  claim if succeeds {
    every state in @states {
      identical(state.predictor.forecast.seconds, elapsed.float_seconds())
    }
  }

  check_reports(@classes, elapsed, reports)
  @check_late_counts(reports)
  measured_on_time = @measured_on_time(reports)
  observe_all(edit @states, reports, elapsed, @weights, @slowed)
  standings = List.filled_by(@classes.size, at => {
    @states[at].standing(@classes[at].minimum, @weights[at], reports[at].is_idle())
  })

  Plan { weights, kept, dormant, slowed } = plan(@total, standings, @rules)
  @weights = weights
  @slowed = Set.of(slowed)

  // A split that meets the goals also meets the rules that the planner was given.
  proof same_limits(self, reports, standings, kept + 1)
  Tuning {
    weights: @weights,
    set_aside: @goals[kept..],
    dormant: goals_at(@goals, dormant),
    measured_waits: @states.map(state => state.predictor.measured_wait.map(duration)),
    predicted_waits: @predicted_waits(),
    measured_on_time,
    predicted_on_time: @predicted_on_time(),
  }
}

// Changes the total between two periods, and returns the weights to serve by until the next update.
// They're the current ones scaled in proportion, except that a class with a backlog keeps its
// minimum, and any other keeps at least 1. A unit of weight has to be worth what it was.
pub fn Balancer.change_total(edit self, total: Int) -> List<Int> fails SetupError {
  claim fails == (@classes.sum(class => class.minimum) > total)
  claim if fails { fails :minimums_exceed_total and identical(self, old self) }
  claim never panics
  claim terminates
  claim if succeeds {
    @total == total and @weights == result and result.sum() == total
  }

  claim if succeeds and total == old @total { result == old @weights }

  // A class with a backlog keeps its minimum.
  claim if succeeds {
    every at, class in @classes {
      result[at] >= if @states[at].reported_backlog > 0 { class.minimum } else { 1 }
    }
  }

  // If the exact proportions would leave every class that much, they're only rounded.
  claim if succeeds and every at, class in @classes {
    old @weights[at] * total
      >= old @total * if @states[at].reported_backlog > 0 { class.minimum } else { 1 }
  } {
    is_in_proportion(result, total, old @weights)
  }

  // Nothing that was learned is forgotten.
  claim identical(self, Balancer { ..old self, total: @total, weights: @weights, states: @states })

  claim every at, earlier in old @states { @states[at].knows_the_same_as(earlier) }

  check_minimums(total, @classes)
  @weights = scale(total, @weights, @floors())
  @total = total

  // Only on-time goals use the first weights, and visiting every class's state takes time.
  if @rules.any(rule => rule is :on_time(_)) {
    for at, weight in starting_weights(total, @classes) { @states[at].set_first_weight(weight) }
  }

  @weights
}

// The least that a change of total leaves each class.
fn Balancer.floors(self) -> List<Int> {
  claim never panics

  List.filled_by(@classes.size, at => if @states[at].reported_backlog > 0 {
    @classes[at].minimum
  } else {
    1
  })
}

fn starting_weights(total: Int, classes: [Class]) -> List<Int> {
  proved require classes.size > 0 and classes.sum(class => class.minimum) <= total
  proved require every class in classes { class.minimum >= 1 }
  claim never panics

  Pool.new(total, classes.map(class => class.minimum)).finish()
}

// Takes the reports on a period in which the classes had these weights.
fn observe_all(
  edit states: [ClassState],
  reports: [Report],
  elapsed: Duration,
  weights: [Int],
  slowed: Set<Size>,
) {
  proved require reports.size == states.size and weights.size == states.size and elapsed > 0s
  proved require every report in reports { not report.has_negative() }
  proved require every weight in weights { weight >= 1 }
  claim never panics
  claim every at, state in states {
    state.reported_backlog == reports[at].backlog
      and (state.punctuality is none) == (old states[at].punctuality is none)
      and identical(state.predictor.forecast.seconds, elapsed.float_seconds())
  }

  for at, report in reports {
    states[at].observe(report, elapsed, weights[at], was_slowed: slowed.has(at))
  }
}

fn Balancer.predicted_waits(self) -> List<Duration> {
  claim never panics

  List.filled_by(
    @weights.size,
    at => duration(@states[at].predictor.forecast.wait_at(@weights[at])),
  )
}

fn Balancer.measured_on_time(self, reports: [Report]) -> List<F64?> {
  proved require reports.size == @classes.size
  claim never panics

  List.filled_by(reports.size, at => @states[at].measured_on_time(reports[at]))
}

fn Balancer.predicted_on_time(self) -> List<F64?> {
  claim never panics
  claim result.size == @classes.size and every at, part in result {
    if part is some(known) {
      @states[at].punctuality is not none and 0.0 <= known <= 1.0
    } else {
      @states[at].punctuality is none
    }
  }

  List.filled_by(@weights.size, at => @states[at].predicted_on_time(@weights[at]))
}

fn goals_at(goals: [Goal], positions: [Size]) -> List<Goal> {
  proved require every at in positions { at < goals.size }
  claim never panics

  positions.map(at => goals[at])
}

fn check_reports(classes: [Class], elapsed: Duration, reports: [Report]) fails ReportError {
  if elapsed <= 0s { fail :period_not_positive }
  if reports.size != classes.size { fail :wrong_count(classes.size) }
  if reports.find_where(report => report.has_negative()) is some(at) {
    fail :negative(classes[at].name)
  }
}

fn Balancer.check_late_counts(self, reports: [Report]) fails ReportError {
  proved require reports.size == @classes.size

  for at, report in reports {
    if report.late_count is some(late) {
      if late > report.completions { fail :more_late_than_completed(@classes[at].name) }
    } else if report.completions > 0 and @states[at].punctuality is not none {
      fail :late_count_missing(@classes[at].name)
    }
  }
}

fn Report.is_idle(self) -> Bool { @arrivals == 0 and @completions == 0 and @backlog == 0 }

fn Report.has_negative(self) -> Bool {
  @arrivals < 0
    or @completions < 0
    or @backlog < 0
    or (@mean_wait is some(wait) and wait < 0s)
    or (@mean_service_time is some(service_time) and service_time < 0s)
    or (@late_count is some(late) and late < 0)
}

// A wait that's too long for a Duration, at about 36,000 years, becomes the longest one.
fn duration(seconds: F64) -> Duration {
  proved require seconds >= 0.0
  claim never panics

  micros = (seconds * 1e6).round()
  if micros.is_nan() { panic("every wait is a number") }
  micros.to_int_clamped() * 1us
}

fn check_minimums(total: Int, classes: [Class]) fails SetupError {
  if classes.is_empty() { fail :no_classes }
  if classes.first_where(class => class.minimum < 1) is some(class) {
    fail :minimum_below_one(class.name)
  }

  if classes.sum(class => i128(class.minimum)) > total { fail :minimums_exceed_total }
}

fn positions_by_name(classes: [Class]) -> Map<Text, Size> fails SetupError {
  claim succeeds == have_distinct_names(classes)
  claim if succeeds { are_positions(result, classes) }

  var positions = Map<Text, Size>()
  for at, class in classes {
    invariant every name, place in positions { place < at and classes[place].name == name }

    if positions.has(class.name) { fail :duplicate_class(class.name) }
    positions[class.name] = at
  }

  positions
}

fn rule_for(goal: Goal, positions: Map<Text, Size>) -> Rule fails SetupError {
  match goal {
    :limit(class, wait) => {
      if wait <= 0s { fail :not_positive(goal) }
      :limit(Limit { class: position_of(class, positions), seconds: wait.float_seconds() })
    }
    :ratio(first, second, first_part, second_part) => :ratio(Ratio {
      first: position_of(first, positions),
      second: position_of(second, positions),
      first_part: Part.of(first_part) else fail :not_positive(goal),
      second_part: Part.of(second_part) else fail :not_positive(goal),
    })
    :on_time(class, deadline, part, whole) => {
      if deadline <= 0s or part <= 0 or whole <= 0 { fail :not_positive(goal) }
      if part >= whole { fail :part_not_below_one(goal) }
      :on_time(OnTime {
        class: position_of(class, positions),
        missed: F64(whole - part) / F64(whole),
      })
    }
  }
}

fn deadlines_by_name(goals: [Goal]) -> Map<Text, Duration> fails SetupError {
  claim succeeds == deadlines_agree(goals)
  claim if succeeds { are_deadlines(result, goals) }

  var deadlines = Map<Text, Duration>()
  for at, goal in goals {
    invariant are_deadlines(deadlines, goals[..at])

    :on_time(class, deadline, _, _) = goal else continue
    if deadlines.get_or_insert(class, deadline) != deadline { fail :different_deadlines(class) }
  }

  deadlines
}

// For each class, the largest part of its jobs that any on-time goal allows it to miss.
fn most_missed(class_count: Size, rules: [Rule]) -> List<F64> {
  proved require every rule in rules { rule.is_about(class_count) }
  claim never panics
  claim result.size == class_count

  var parts = List.filled(class_count, 0.0)
  for rule in rules {
    if rule is :on_time(goal) { parts[goal.class] = max(parts[goal.class], goal.missed) }
  }

  parts
}

fn position_of(name: Str, positions: Map<Text, Size>) -> Size fails SetupError {
  positions.get(name) else fail :unknown_class(name)
}
