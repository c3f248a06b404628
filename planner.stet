// Chooses the next period's weights, and which goals to keep.
//
// A shorter wait always costs more weight. So the cheapest way to keep some goals is to start from
// the longest waits, which are those at the floors, and shorten only what each goal demands. Doing
// that in order of importance finds the first goal that can't be added to those above it.
//
// An on-time goal asks for a weight. Ratios see it as a limit on the wait that this weight brings.
//
// Workers can only shorten a wait so far. So once the goals are paid for, no group is taken past
// its best scale until every group has all that it can use.

import ./allocation { Allocation }
import ./forecast { Forecast }
import ./on_time { OnTimeForecast }
import ./pool { Pool, is_at_most }
import ./rules { Limit, OnTime, Ratio, Rule }

// Where there's weight to spare, a limited class aims this far from its fixed wait toward its
// limit. Aiming at the limit itself would miss it in every other period. An on-time goal aims at
// its part being done within this much of its deadline.
const margin = 0.75

// Where there's weight to spare, a limited class keeps this share of its last weight. A few periods
// with an empty queue show that the weight was enough, and not that much less would be.
const slowest_release = 0.8

// A class is beating its limit while its usual wait is less than this far toward it.
const thinnest_margin = 0.95

// The same for an on-time goal. Misses come in clusters, so it takes more to be sure of them.
const thinnest_on_time_margin = 0.9

// However little random traffic would need, such a goal may have this part of its margin.
const least_cut_margin = 0.33

// Such a class leaves enough for less important goals to work off this part of a backlog in a
// period.
const catch_up_rate = 0.5

// By chance alone, goals that can be met may seem to need this part of the total more than there
// is.
const doubtful_overload = 0.15

// A rule that's set aside only comes first until it's within this factor of its best wait. The rest
// takes workers that mostly stand by, and other classes may need them just to keep up.
const relaxed_slack = 1.1

// Spare shares first go toward getting every wait down to this part of a period.
const comfortable_wait = 0.1

// What the planner knows about a class.
pub data Standing {
  minimum: Int,
  last_weight: Int,
  forecast: Forecast,
  // Whether it had no arrivals, completions or backlog in the last period.
  is_idle: Bool = false,
  // Whether its queue has lately been long enough for a weight to act on.
  has_queue: Bool = true,
  // Its mean measured wait over many periods, if that's known.
  usual_wait: F64? = none,
  // These are only used if it has an on-time goal.
  on_time: OnTimeForecast = OnTimeForecast {},
  // The part of its jobs that were late or dropped over many periods, if that's known.
  usually_missed: F64? = none,
  // Whether it has lately dropped work that a ratio kept waiting.
  overflows: Bool = false,
}

// The first `kept` rules are kept, and the rest are set aside. `dormant` has the positions of the
// kept rules that have nothing to act on.
pub data Plan {
  weights: List<Int>,
  kept: Size,
  dormant: List<Size>,
  // The classes that could have used spare workers, but for a ratio.
  slowed: List<Size> = [],
}

// A plan, and whether any weight was left once every group had all that it could use.
data Draft { plan: Plan, has_spare: Bool }

type Verdict = met | dormant | out_of_reach

// What a rule asks for, given the aims so far.
data Demand { class: Size, wait: F64 }

// Whether the rule is a ratio, or else its class is idle or has the weight that it needs.
spec fn is_paid_for(rule: Rule, classes: [Standing], weights: [Int]) -> Bool {
  match rule {
    :limit(limit) => classes.get(limit.class) is some(class)
      and weights.get(limit.class) is some(weight)
      and (class.is_idle or class.forecast.is_enough(weight, limit.seconds))
    :on_time(goal) => classes.get(goal.class) is some(class)
      and weights.get(goal.class) is some(weight)
      and (class.is_idle or class.on_time.is_enough(weight, goal.missed))
    :ratio(_) => true
  }
}

// Whether none of the first `count` rules is a ratio, and `split` is enough for those and for the
// minimums.
pub spec fn meets_limits(split: [Int], classes: [Standing], rules: [Rule], count: Int) -> Bool {
  split.size == classes.size
    and count <= rules.size
    and every at, class in classes {
      split[at] >= if class.is_idle { 1 } else { class.minimum }
    }
    and every at in 0..count {
      match rules[at] {
        :limit(limit) => classes.get(limit.class) is some(class)
          and split[limit.class] >= class.minimum
          and class.forecast.is_enough(split[limit.class], limit.seconds)
        :on_time(goal) => classes.get(goal.class) is some(class)
          and split[goal.class] >= class.minimum
          and class.on_time.is_enough(split[goal.class], goal.missed)
        :ratio(_) => false
      }
    }
}

spec fn is_for(allocation: Allocation, classes: [Standing]) -> Bool {
  allocation.forecasts.size == classes.size
    and every at, class in classes { identical(allocation.forecasts[at], class.forecast) }
}

// What every plan has to be.
spec fn Plan.is_sound(self, total: Int, classes: [Standing], rules: [Rule]) -> Bool {
  @weights.size == classes.size
    and @weights.sum() == total
    and every at, class in classes {
      @weights[at] >= if class.is_idle { 1 } else { class.minimum }
    }
    and @kept <= rules.size
    and every at in @dormant { at < @kept }
    and every at in @slowed { at < classes.size }
    and every at in 0..@kept { is_paid_for(rules[at], classes, @weights) }
    and every split: List<Int> {
      if meets_limits(split, classes, rules, @kept + 1) { split.sum() > total }
    }
}

pub fn plan(total: Int, classes: [Standing], rules: [Rule]) -> Plan {
  require classes.size > 0 and classes.sum(class => class.minimum) <= total
  require every class in classes { class.minimum >= 1 }
  proved require every rule in rules { rule.is_about(classes.size) }
  claim never panics
  claim result.is_sound(total, classes, rules)

  // Ratios give way to the classes that they've lately made drop work.
  exempt = overflowing(classes)
  yielded = draft(total, classes, rules, exempt)
  if exempt.is_empty() or yielded.has_spare { return yielded.plan }

  // With no workers to spare, the ratios hold, unless that's what would leave some idle.
  held = draft(total, classes, rules, exempt: []).plan
  if held.slowed.any(class => classes[class].overflows) { yielded.plan } else { held }
}

fn overflowing(classes: [Standing]) -> List<Size> {
  claim never panics
  claim every at in result { at < classes.size }

  List.filled_by(classes.size, at => Size(at)).filter(at => classes[at].overflows)
}

// Ratios give way sooner than slow the `exempt` classes.
fn draft(total: Int, classes: [Standing], rules: [Rule], exempt: [Size]) -> Draft {
  proved require classes.size > 0 and classes.sum(class => class.minimum) <= total
  proved require every class in classes { class.minimum >= 1 }
  proved require every rule in rules { rule.is_about(classes.size) }
  proved require every at in exempt { at < classes.size }
  claim never panics
  claim result.plan.is_sound(total, classes, rules)

  pool = Pool.new(total, classes.map(class => if class.is_idle { 1 } else { class.minimum }))
  var allocation = Allocation(pool, classes.map(class => class.forecast), exempt)

  (kept, dormant) = keep_rules(edit allocation, classes, rules)
  spec paid = allocation.pool
  add_margins(edit allocation, classes, rules, kept)
  if rules.get(kept) is some(rule) { relax(edit allocation, classes, rule) }
  for at in dormant {
    if rules[at] is :ratio(ratio) and may_come_to_hold(ratio, allocation, classes, rules[..kept]) {
      relax(edit allocation, classes, rules[at])
    }
  }

  for at, class in classes {
    invariant allocation.pool.follows(paid)

    return_minimum(edit allocation, at, class)
  }

  relieve_backlogs(edit allocation, classes)
  has_spare = allocation.pool.spare > 0
  slowed = if has_spare { allocation.slowed_classes() } else { [] }
  divide_spare(edit allocation)
  Draft { plan: Plan { weights: allocation.pool.finish(), kept, dormant, slowed }, has_spare }
}

// Pays for the rules in order. Returns how many come before the first that's out of reach, and
// which of those are dormant.
fn keep_rules(
  edit allocation: Allocation,
  classes: [Standing],
  rules: [Rule],
) -> (Size, List<Size>) {
  proved require is_for(allocation, classes) and allocation.has_no_ties()
  proved require every rule in rules { rule.is_about(classes.size) }
  proved require every at, class in classes {
    allocation.pool.weights[at] == if class.is_idle { 1 } else { class.minimum }
  }

  claim never panics
  claim allocation.pool.follows(old allocation.pool)
  claim result.0 <= rules.size and every at in result.1 { at < result.0 }
  claim every at in 0..result.0 { is_paid_for(rules[at], classes, allocation.pool.weights) }
  claim every split: List<Int> {
    if meets_limits(split, classes, rules, result.0 + 1) { split.sum() > allocation.pool.total }
  }

  var dormant = List<Size>()
  for at, rule in rules {
    invariant every earlier in 0..at {
      is_paid_for(rules[earlier], classes, allocation.pool.weights)
    }

    invariant every split: List<Int> {
      if meets_limits(split, classes, rules, at + 1) {
        allocation.has_no_ties() and is_at_most(allocation.pool.weights, split)
      }
    }

    verdict = match rule {
      :limit(limit) => keep_limit(edit allocation, classes[limit.class], limit)
      :ratio(ratio) => keep_ratio(edit allocation, classes, ratio)
      :on_time(goal) => keep_on_time(edit allocation, classes[goal.class], goal)
    }

    match verdict {
      :met => {}
      :dormant => dormant.push(at)
      :out_of_reach => return (at, dormant)
    }
  }

  (rules.size, dormant)
}

fn keep_limit(edit allocation: Allocation, class: Standing, limit: Limit) -> Verdict {
  proved require limit.class < allocation.aims.size
    and identical(allocation.forecasts[limit.class], class.forecast)
  claim allocation.pool.follows(old allocation.pool)
  claim result is :out_of_reach
    or class.is_idle
    or class.forecast.is_enough(allocation.pool.weights[limit.class], limit.seconds)

  // It stays within any split that's enough for this limit and the earlier ones.
  claim every split: List<Int> {
    if (old allocation).has_no_ties()
        and is_at_most(old allocation.pool.weights, split)
        and split[limit.class] >= class.minimum
        and class.forecast.is_enough(split[limit.class], limit.seconds) {
      allocation.has_no_ties()
        and is_at_most(allocation.pool.weights, split)
        and (result is not :out_of_reach or split.sum() > allocation.pool.total)
    }
  }

  // Work may arrive at any time, so even an idle class holds what it would need, if that fits.
  return_minimum(edit allocation, limit.class, class)
  is_reached = allocation.reach_exactly(limit.class, limit.seconds)
  if class.is_idle { :dormant } else if is_reached { :met } else { :out_of_reach }
}

fn keep_on_time(edit allocation: Allocation, class: Standing, goal: OnTime) -> Verdict {
  proved require goal.class < allocation.aims.size
  claim never panics
  claim allocation.pool.follows(old allocation.pool)
  claim result is :out_of_reach
    or class.is_idle
    or class.on_time.is_enough(allocation.pool.weights[goal.class], goal.missed)

  // It stays within any split that's enough for this goal and the earlier ones.
  claim every split: List<Int> {
    if (old allocation).has_no_ties()
        and is_at_most(old allocation.pool.weights, split)
        and split[goal.class] >= class.minimum
        and class.on_time.is_enough(split[goal.class], goal.missed) {
      allocation.has_no_ties()
        and is_at_most(allocation.pool.weights, split)
        and (result is not :out_of_reach or split.sum() > allocation.pool.total)
    }
  }

  return_minimum(edit allocation, goal.class, class)
  is_reached = class.on_time.whole_weight_for(goal.missed) is some(weight)
    and allocation.raise(goal.class, weight)
  if class.is_idle { :dormant } else if is_reached { :met } else { :out_of_reach }
}

fn keep_ratio(edit allocation: Allocation, classes: [Standing], ratio: Ratio) -> Verdict {
  proved require classes.size == allocation.aims.size
  proved require ratio.first < classes.size and ratio.second < classes.size
  claim never panics
  claim allocation.pool.follows(old allocation.pool)

  if classes[ratio.first].is_idle or classes[ratio.second].is_idle { return :dormant }

  // Setup has checked that this ratio agrees with the ones that tied its classes.
  if allocation.are_tied(ratio.first, ratio.second) { return :met }

  demand = demand_of(:ratio(ratio), allocation, classes)
  scale = demand.wait / allocation.aims[demand.class]
  if allocation.would_slow_exempt(demand.class, ratio.other_side(demand.class), scale) {
    return :dormant
  }

  if allocation.reach(demand.class, demand.wait) {
    allocation.tie(ratio.first, ratio.second)
    return :met
  }

  // If the slower side has next to no backlog, or its jobs take too long, no weight would help.
  // That's no overload, and mustn't take the less important goals down with it.
  would_weight_help =
    has_queue(allocation, classes, demand.class) and not allocation.rules_out(demand.class, scale)
  if would_weight_help { :out_of_reach } else { :dormant }
}

// Whether any of a class's group has one.
fn has_queue(allocation: Allocation, classes: [Standing], class: Size) -> Bool {
  proved require classes.size == allocation.aims.size and class < classes.size
  claim never panics

  allocation.group(class).any(member => classes[member].has_queue)
}

// Gives an idle class back as much of its minimum as is spare. The others already have theirs.
fn return_minimum(edit allocation: Allocation, at: Size, class: Standing) {
  proved require at < allocation.aims.size
  claim never panics
  claim allocation.pool.follows(old allocation.pool)

  held = allocation.pool.weights[at]
  if held < class.minimum {
    allocation.spend(at, min(class.minimum - held, allocation.pool.spare))
  }
}

fn demand_of(rule: Rule, allocation: Allocation, classes: [Standing]) -> Demand {
  match rule {
    :limit(limit) => Demand { class: limit.class, wait: limit.seconds }
    :on_time(OnTime { class, missed }) => {
      weight = classes[class].on_time.weight_for(missed).ceil().to_int_clamped(1)
      Demand { class, wait: classes[class].forecast.wait_at(weight) }
    }
    :ratio(ratio) => {
      // Aims never get longer, so a ratio is met by speeding up whichever side is too slow.
      proportion = F64(ratio.first_part) / F64(ratio.second_part)
      first_wait = allocation.aims[ratio.second] * proportion
      if allocation.aims[ratio.first] > first_wait {
        Demand { class: ratio.first, wait: first_wait }
      } else {
        Demand { class: ratio.second, wait: allocation.aims[ratio.first] / proportion }
      }
    }
  }
}

// Goals are only paid for one period ahead, which lets a class fall behind or stay there. So a
// class that's beating its limit only gets a margin from what the less important goals can do
// without.
fn add_margins(edit allocation: Allocation, classes: [Standing], rules: [Rule], kept: Size) {
  proved require classes.size == allocation.aims.size and kept <= rules.size
  proved require every rule in rules { rule.is_about(classes.size) }
  claim never panics
  claim allocation.pool.follows(old allocation.pool)

  for rule in rules[..kept] {
    if not is_beaten(rule, classes) { _ = add_margin(edit allocation, classes, rule, reserved: 0) }
  }

  reserves = reserves_for(rules, kept, allocation, classes)
  var reserved = reserves.sum(reserve => i128(reserve)), cut_short = List<Rule>()
  for at, rule in rules[..kept] {
    invariant every earlier in cut_short { earlier.is_about(classes.size) }

    reserved -= reserves[at]
    if is_beaten(rule, classes) and not add_margin(edit allocation, classes, rule, reserved) {
      cut_short.push(rule)
    }
  }

  // In an overload, the kept limits wouldn't be the ones to get the rest of their reserves.
  if kept < rules.size or is_overload(allocation.cost_of_arrivals(), allocation.pool) {
    for rule in cut_short { _ = add_margin(edit allocation, classes, rule, reserved) }
  }
}

// Whether this cost is further beyond the spare weight than chance would explain.
fn is_overload(cost: F64, pool: Pool) -> Bool {
  cost > F64(pool.spare) + doubtful_overload * F64(pool.total)
}

fn is_beaten(rule: Rule, classes: [Standing]) -> Bool {
  proved require rule.is_about(classes.size)
  claim never panics

  match rule {
    :limit(limit) => classes[limit.class].is_beating(limit)
    :on_time(goal) => classes[goal.class].is_beating_on_time(goal)
    :ratio(_) => false
  }
}

fn Standing.is_beating(self, limit: Limit) -> Bool {
  @usual_wait is some(wait) and wait < @wait_toward(limit, thinnest_margin)
}

fn Standing.is_beating_on_time(self, goal: OnTime) -> Bool {
  @usually_missed is some(missed)
    and missed < @on_time.rarer(goal.missed, 1.0 / thinnest_on_time_margin)
}

// The wait that's this part of the way from the class's fixed wait to its limit.
fn Standing.wait_toward(self, limit: Limit, part: F64) -> F64 {
  fixed = @forecast.fixed_wait()
  fixed + (limit.seconds - fixed) * part
}

// How much of the spare weight each rule needs in order to catch up and then hold for good. A rule
// gets none if it never would, beside those above it.
fn reserves_for(
  rules: [Rule],
  kept: Size,
  allocation: Allocation,
  classes: [Standing],
) -> List<Int> {
  proved require classes.size == allocation.aims.size
  proved require kept <= rules.size and every rule in rules { rule.is_about(allocation.aims.size) }
  claim never panics
  claim result.size == rules.size and every reserve in result { reserve >= 0 }

  tightest = tightest_rules(rules, kept, allocation, classes)
  var reserves = List.filled(rules.size, 0), cost_so_far = 0.0
  for at, rule in rules {
    if not tightest.has(at) { continue }

    cost = cost_so_far + lasting_cost(rule, allocation, classes, 0.0)
    if is_overload(cost, allocation.pool) { continue }

    cost_so_far = cost
    wanted = lasting_cost(rule, allocation, classes, catch_up_rate)
    reserves[at] = wanted.ceil().to_int_clamped(0, allocation.pool.spare)
  }

  reserves
}

fn lasting_cost(rule: Rule, allocation: Allocation, classes: [Standing], drained: F64) -> F64 {
  proved require classes.size == allocation.aims.size and rule.is_about(classes.size)
  claim never panics

  Demand { class, wait } = demand_of(rule, allocation, classes)
  :on_time(goal) = rule else return allocation.lasting_cost(class, wait, drained)
  weight = classes[class].on_time.in_long_run(drained).weight_for(goal.missed)
  allocation.lasting_cost(class, wait, drained, weight)
}

// The position of the rule that asks the most of each group, among the kept rules and the first
// that's set aside. A kept ratio asks nothing more, since it holds however long its classes wait.
fn tightest_rules(
  rules: [Rule],
  kept: Size,
  allocation: Allocation,
  classes: [Standing],
) -> Set<Int> {
  proved require classes.size == allocation.aims.size
  proved require every rule in rules { rule.is_about(allocation.aims.size) }
  claim never panics

  var by_group = Map<Size, (Int, F64)>()
  for at, rule in rules {
    if at > kept or (at < kept and rule is :ratio(_)) { continue }

    Demand { class, wait } = demand_of(rule, allocation, classes)
    (group, scale) = (allocation.group_of[class], wait / allocation.aims[class])
    if by_group.get(group) is some((_, least)) and least <= scale { continue }
    by_group[group] = (at, scale)
  }

  Set.of(by_group.values().map(((at, _)) => at))
}

// Leaves `reserved` of the spare weight alone. Returns false if the rest wasn't enough.
fn add_margin(
  edit allocation: Allocation,
  classes: [Standing],
  rule: Rule,
  reserved: i128,
) -> Bool {
  proved require classes.size == allocation.aims.size and rule.is_about(classes.size)
  proved require reserved >= 0
  claim never panics
  claim allocation.pool.follows(old allocation.pool)

  budget = Int(max(allocation.pool.spare - reserved, 0))
  match rule {
    :limit(limit) => add_limit_margin(edit allocation, limit, classes[limit.class], budget)
    :on_time(goal) => add_on_time_margin(edit allocation, goal, classes[goal.class], budget)
    :ratio(_) => true
  }
}

fn add_on_time_margin(
  edit allocation: Allocation,
  goal: OnTime,
  class: Standing,
  budget: Int,
) -> Bool {
  proved require goal.class < allocation.aims.size and 0 <= budget <= allocation.pool.spare
  claim never panics
  claim allocation.pool.follows(old allocation.pool)

  // A dormant goal may be beyond any weight.
  wanted = class.on_time.whole_weight_for(class.missed_with_margin(goal)) else return true
  weight = max(wanted, class.held_weight())
  if allocation.raise(goal.class, weight, budget) { return true }

  // A class that's tied to this one may be unable to speed up so far, and would get idle workers.
  scale = class.forecast.wait_at(weight) / allocation.aims[goal.class]
  usable = if allocation.rules_out(goal.class, scale) {
    Int(min(allocation.cost(goal.class, allocation.best_scale(goal.class)), i128(budget)))
  } else {
    budget
  }

  // An idle class goes without a margin that all the spare weight wouldn't buy.
  if not class.is_idle or weight - allocation.pool.weights[goal.class] <= allocation.pool.spare {
    allocation.spend(goal.class, usable)
  }

  false
}

fn add_limit_margin(
  edit allocation: Allocation,
  limit: Limit,
  class: Standing,
  budget: Int,
) -> Bool {
  proved require limit.class < allocation.aims.size and 0 <= budget <= allocation.pool.spare
  claim never panics
  claim allocation.pool.follows(old allocation.pool)

  wanted = min(class.wait_toward(limit, margin), class.forecast.wait_at(class.held_weight()))
  wait = max(wanted, allocation.aims[limit.class] * allocation.best_scale(limit.class))
  if allocation.reach(limit.class, wait, budget) { return true }

  // An idle class goes without a margin that all the spare weight wouldn't buy.
  scale = wait / allocation.aims[limit.class]
  if not class.is_idle or allocation.cost(limit.class, scale) <= allocation.pool.spare {
    allocation.spend(limit.class, budget)
  }

  false
}

// Some misses may come whatever the weight is, and a margin that chased them would grow without
// end. So a class that's beating its goal gets little more of one than random traffic would.
fn Standing.missed_with_margin(self, goal: OnTime) -> F64 {
  OnTimeForecast { headroom, random_headroom, .. } = @on_time
  is_cut = @is_beating_on_time(goal) and headroom > random_headroom
  part = if is_cut { max(random_headroom / headroom, least_cut_margin) } else { 1.0 }
  @on_time.rarer(goal.missed, 1.0 + (1.0 / margin - 1.0) * part)
}

fn Standing.held_weight(self) -> Int { (F64(@last_weight) * slowest_release).to_int_clamped(1) }

// A ratio that's dormant because its slower side's jobs take too long can still be met by a queue
// on its other side, unless a kept limit or on-time goal would stop that queue short, or it
// would overflow.
fn may_come_to_hold(
  ratio: Ratio,
  allocation: Allocation,
  classes: [Standing],
  kept: [Rule],
) -> Bool {
  proved require classes.size == allocation.aims.size
  proved require ratio.first < classes.size and ratio.second < classes.size
  proved require every rule in kept { rule.is_about(classes.size) }
  claim never panics

  if classes[ratio.first].is_idle or classes[ratio.second].is_idle { return false }
  Demand { class: slower, wait } = demand_of(:ratio(ratio), allocation, classes)
  quicker = ratio.other_side(slower)
  scale = wait / allocation.aims[slower]
  if allocation.would_slow_exempt(slower, quicker, scale) { return false }

  has_queue(allocation, classes, slower) and not kept.any(rule => {
    if rule is :ratio(_) { return false }
    Demand { class, wait: longest } = demand_of(rule, allocation, classes)
    allocation.are_tied(class, quicker)
      and allocation.rules_out(slower, scale * longest / allocation.aims[class])
  })
}

// Comes as close as it can to a rule that can't be met in the next period.
fn relax(edit allocation: Allocation, classes: [Standing], rule: Rule) {
  proved require classes.size == allocation.aims.size and rule.is_about(classes.size)
  claim never panics
  claim allocation.pool.follows(old allocation.pool)

  class = demand_of(rule, allocation, classes).class
  var usable = allocation.cost(class, allocation.best_scale(class) * relaxed_slack)

  // A wait leaves out the work that's dropped, though workers could serve it.
  if rule is :on_time(_) {
    busy = classes[class].on_time.load().ceil().to_int_clamped(0)
    usable = max(usable, i128(busy) - allocation.pool.weights[class])
  }

  allocation.spend(class, Int(min(usable, i128(allocation.pool.spare))))

  // Any weight that's left would otherwise speed up the side that's already too quick.
  if rule is :ratio(ratio)
      and not allocation.would_slow_exempt(class, ratio.other_side(class), scale: 1.0) {
    allocation.tie(ratio.first, ratio.second)
  }
}

// Sends spare weight where work is piling up, whether or not a goal asks for it.
fn relieve_backlogs(edit allocation: Allocation, classes: [Standing]) {
  proved require classes.size == allocation.aims.size
  claim allocation.pool.follows(old allocation.pool)
  claim never panics

  leaders = allocation.leaders()
  wants = leaders.map(leader => {
    if classes[leader].is_idle { return 0 }
    scale = relieving_scale(allocation, classes, leader)
    Int(min(allocation.cost(leader, scale), i128(Int.max_value())))
  })

  units = Int(min(wants.sum(want => i128(want)), i128(allocation.pool.spare)))
  spend_in_proportion(edit allocation, units, leaders, wants)
}

fn relieving_scale(allocation: Allocation, classes: [Standing], leader: Size) -> F64 {
  proved require classes.size == allocation.aims.size and leader < classes.size
  claim never panics

  // An idle worker helps nobody else, so none is left over while any class could use it.
  if classes[leader].forecast.unit is :worker { return allocation.best_scale(leader) }

  var scale = 1.0
  for class in allocation.group(leader) {
    scale = min(scale, comfortable_wait * classes[class].forecast.seconds / allocation.aims[class])
  }

  scale
}

// Gives each group a share of what's spare by its number of classes, which keeps its ratios.
fn divide_spare(edit allocation: Allocation) {
  claim never panics
  claim allocation.pool.follows(old allocation.pool)

  leaders = allocation.leaders()
  sizes = leaders.map(leader => Int(allocation.group(leader).size))
  spend_in_proportion(edit allocation, allocation.pool.spare, leaders, sizes)
}

// Spends `units` on the leaders' groups, unless every share is 0.
fn spend_in_proportion(edit allocation: Allocation, units: Int, leaders: [Size], shares: [Int]) {
  proved require 0 <= units <= allocation.pool.spare and leaders.size == shares.size
  proved require every leader in leaders { leader < allocation.aims.size }
  proved require every share in shares { share >= 0 }
  claim never panics
  claim allocation.pool.follows(old allocation.pool)

  var units_left = units, shares_left = shares.sum(share => i128(share))
  for at, share in shares {
    // No share is more than the shares that are left, so no portion is more than is spare.
    invariant 0 <= units_left <= allocation.pool.spare and shares_left == shares[at..].sum()

    if share == 0 { continue }
    portion = portion_of(units_left, share, shares_left)
    allocation.spend(leaders[at], portion)
    units_left -= portion
    shares_left -= share
  }
}

fn portion_of(units: Int, share: Int, all_shares: i128) -> Int {
  proved require units >= 0 and 0 < share <= all_shares
  claim never panics
  claim 0 <= result <= units

  Int(i128(share) * units / all_shares)
}
