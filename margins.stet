// The second step of a plan, which gives the kept limits and on-time goals more than they need, as
// far as the less important goals can do without it.

import ./allocation { Allocation }
import ./on_time { OnTimeForecast }
import ./pool { Pool }
import ./rules { Limit, OnTime, Rule }
import ./standing { Demand, Standing, demand_of }

// Where there's weight to spare, a limited class aims this far from its fixed wait toward its
// limit. Aiming at the limit itself would miss it in every other period. An on-time goal aims at
// its part being done within this much of its deadline.
const margin = 0.75

// Where there's weight to spare, a limited class keeps this share of its last weight. A few periods
// with an empty queue show that the weight was enough, and not that much less would be.
const slowest_release = 0.8

// A class is beating its limit while its usual wait is less than this far toward it.
const thinnest_margin = 0.95

// The same for an on-time goal. Misses come in clusters, so it takes more to be sure of them.
const thinnest_on_time_margin = 0.9

// However little random traffic would need, such a goal may have this part of its margin.
const least_cut_margin = 0.33

// Such a class leaves enough for less important goals to work off this part of a backlog in a
// period.
const catch_up_rate = 0.5

// By chance alone, goals that can be met may seem to need this part of the total more than there
// is.
const doubtful_overload = 0.15

// A margin that its budget didn't cover. Its class is `short` by so much weight, and that class's
// group could use `usable` of the budget.
data Unpaid { class: Size, short: Int, usable: Int }

// Goals are only paid for one period ahead, which lets a class fall behind or stay there. So a
// class that's beating its limit only gets a margin from what the less important goals can do
// without.
pub fn add_margins(edit allocation: Allocation, classes: [Standing], rules: [Rule], kept: Size) {
  proved require classes.size == allocation.aims.size and kept <= rules.size
  proved require every rule in rules { rule.is_about(classes.size) }
  claim never panics
  claim allocation.pool.follows(old allocation.pool)

  for rule in rules[..kept] {
    if not is_beaten(rule, classes) { _ = add_margin(edit allocation, classes, rule, reserved: 0) }
  }

  reserves = reserves_for(rules, kept, allocation, classes)
  var reserved = reserves.sum(reserve => i128(reserve)), cut_short = List<Rule>()
  for at, rule in rules[..kept] {
    invariant every earlier in cut_short { earlier.is_about(classes.size) }

    reserved -= reserves[at]
    if is_beaten(rule, classes) and not add_margin(edit allocation, classes, rule, reserved) {
      cut_short.push(rule)
    }
  }

  // In an overload, the kept limits wouldn't be the ones to get the rest of their reserves.
  if kept < rules.size or is_overload(allocation.cost_of_arrivals(), allocation.pool) {
    for rule in cut_short { _ = add_margin(edit allocation, classes, rule, reserved) }
  }
}

// Whether this cost is further beyond the spare weight than chance would explain.
fn is_overload(cost: F64, pool: Pool) -> Bool {
  cost > F64(pool.spare) + doubtful_overload * F64(pool.total)
}

fn is_beaten(rule: Rule, classes: [Standing]) -> Bool {
  proved require rule.is_about(classes.size)
  claim never panics

  match rule {
    :limit(limit) => is_beating(classes[limit.class], limit)
    :on_time(goal) => is_beating_on_time(classes[goal.class], goal)
    :ratio(_) => false
  }
}

fn is_beating(class: Standing, limit: Limit) -> Bool {
  class.usual_wait is some(wait) and wait < wait_toward(class, limit, thinnest_margin)
}

fn is_beating_on_time(class: Standing, goal: OnTime) -> Bool {
  class.usually_missed is some(missed)
    and missed < class.on_time.rarer(goal.missed, 1.0 / thinnest_on_time_margin)
}

// The wait that's this part of the way from the class's fixed wait to its limit.
fn wait_toward(class: Standing, limit: Limit, part: F64) -> F64 {
  fixed = class.forecast.fixed_wait()
  fixed + (limit.seconds - fixed) * part
}

// How much of the spare weight each rule needs in order to catch up and then hold for good. A rule
// gets none if it never would, beside those above it.
fn reserves_for(
  rules: [Rule],
  kept: Size,
  allocation: Allocation,
  classes: [Standing],
) -> List<Int> {
  proved require classes.size == allocation.aims.size
  proved require kept <= rules.size and every rule in rules { rule.is_about(allocation.aims.size) }
  claim never panics
  claim result.size == rules.size and every reserve in result { reserve >= 0 }

  tightest = tightest_rules(rules, kept, allocation, classes)
  var reserves = List.filled(rules.size, 0), cost_so_far = 0.0
  for at, rule in rules {
    if not tightest.has(at) { continue }

    cost = cost_so_far + lasting_cost(rule, allocation, classes, 0.0)
    if is_overload(cost, allocation.pool) { continue }

    cost_so_far = cost
    wanted = lasting_cost(rule, allocation, classes, catch_up_rate)
    reserves[at] = wanted.ceil().to_int_clamped(0, allocation.pool.spare)
  }

  reserves
}

fn lasting_cost(rule: Rule, allocation: Allocation, classes: [Standing], drained: F64) -> F64 {
  proved require classes.size == allocation.aims.size and rule.is_about(classes.size)
  claim never panics

  Demand { class, wait } = demand_of(rule, allocation, classes)
  :on_time(goal) = rule else return allocation.lasting_cost(class, wait, drained)
  weight = classes[class].on_time.in_long_run(drained).weight_for(goal.missed)
  allocation.lasting_cost(class, wait, drained, weight)
}

// The position of the rule that asks the most of each group, among the kept rules and the first
// that's set aside. A kept ratio asks nothing more, since it holds however long its classes wait.
fn tightest_rules(
  rules: [Rule],
  kept: Size,
  allocation: Allocation,
  classes: [Standing],
) -> Set<Int> {
  proved require classes.size == allocation.aims.size
  proved require every rule in rules { rule.is_about(allocation.aims.size) }
  claim never panics

  var by_group = Map<Size, (Int, F64)>()
  for at, rule in rules {
    if at > kept or (at < kept and rule is :ratio(_)) { continue }

    Demand { class, wait } = demand_of(rule, allocation, classes)
    (group, scale) = (allocation.group_of[class], wait / allocation.aims[class])
    if by_group.get(group) is some((_, least)) and least <= scale { continue }
    by_group[group] = (at, scale)
  }

  Set.of(by_group.values().map(((at, _)) => at))
}

// Leaves `reserved` of the spare weight alone. Returns false if the rest wasn't enough.
fn add_margin(
  edit allocation: Allocation,
  classes: [Standing],
  rule: Rule,
  reserved: i128,
) -> Bool {
  proved require classes.size == allocation.aims.size and rule.is_about(classes.size)
  proved require reserved >= 0
  claim never panics
  claim allocation.pool.follows(old allocation.pool)

  budget = Int(max(allocation.pool.spare - reserved, 0))
  unpaid = match rule {
    :limit(limit) => buy_limit_margin(edit allocation, limit, classes[limit.class], budget)
    :on_time(goal) => buy_on_time_margin(edit allocation, goal, classes[goal.class], budget)
    :ratio(_) => none
  }

  // An idle class goes without a margin that all the spare weight wouldn't buy. It's tied to no
  // other class, so what it's short by is the whole cost.
  Unpaid { class, short, usable } = unpaid else return true
  if not classes[class].is_idle or short <= allocation.pool.spare {
    allocation.spend(class, usable)
  }

  false
}

// Buys the whole margin and returns none, or else buys nothing.
fn buy_limit_margin(
  edit allocation: Allocation,
  limit: Limit,
  class: Standing,
  budget: Int,
) -> Unpaid? {
  proved require limit.class < allocation.aims.size and 0 <= budget <= allocation.pool.spare
  claim never panics
  claim allocation.pool.follows(old allocation.pool)

  wanted = min(wait_toward(class, limit, margin), class.forecast.wait_at(held_weight(class)))
  wait = max(wanted, allocation.aims[limit.class] * allocation.best_scale(limit.class))
  if allocation.reach(limit.class, wait, budget) { return none }

  short = allocation.shortfall(limit.class, wait / allocation.aims[limit.class])
  Unpaid { class: limit.class, short, usable: budget }
}

// The same for an on-time goal.
fn buy_on_time_margin(
  edit allocation: Allocation,
  goal: OnTime,
  class: Standing,
  budget: Int,
) -> Unpaid? {
  proved require goal.class < allocation.aims.size and 0 <= budget <= allocation.pool.spare
  claim never panics
  claim allocation.pool.follows(old allocation.pool)

  // A dormant goal may be beyond any weight, and then has no margin.
  wanted = try class.on_time.whole_weight_for(missed_with_margin(class, goal))
  weight = max(wanted, held_weight(class))
  if allocation.raise(goal.class, weight, budget) { return none }

  // A class that's tied to this one may be unable to speed up so far, and would get idle workers.
  scale = class.forecast.wait_at(weight) / allocation.aims[goal.class]
  usable = if allocation.rules_out(goal.class, scale) {
    Int(min(allocation.cost(goal.class, allocation.best_scale(goal.class)), i128(budget)))
  } else {
    budget
  }

  Unpaid { class: goal.class, short: weight - allocation.pool.weights[goal.class], usable }
}

// Some misses may come whatever the weight is, and a margin that chased them would grow without
// end. So a class that's beating its goal gets little more of one than random traffic would.
fn missed_with_margin(class: Standing, goal: OnTime) -> F64 {
  OnTimeForecast { headroom, random_headroom, .. } = class.on_time
  is_cut = is_beating_on_time(class, goal) and headroom > random_headroom
  part = if is_cut { max(random_headroom / headroom, least_cut_margin) } else { 1.0 }
  class.on_time.rarer(goal.missed, 1.0 + (1.0 / margin - 1.0) * part)
}

fn held_weight(class: Standing) -> Int {
  (F64(class.last_weight) * slowest_release).to_int_clamped(1)
}
