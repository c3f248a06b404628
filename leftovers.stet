// The last step of a plan, which hands out what the kept goals and their margins have left.
//
// Workers can only shorten a wait so far. So no group is taken past its best scale until every
// group has all that it can use.

import ./allocation { Allocation }
import ./rules { Ratio, Rule }
import ./standing { Demand, Standing, demand_of, has_queue, return_minimum }

// A rule that's set aside only comes first until it's within this factor of its best wait. The rest
// takes workers that mostly stand by, and other classes may need them just to keep up.
const relaxed_slack = 1.1

// Spare shares first go toward getting every wait down to this part of a period.
const comfortable_wait = 0.1

// Spends spare weight wherever it's of use, from the best use to the least. The first `kept` rules
// are kept, and `dormant` has the positions of those that have nothing to act on.
pub fn put_spare_to_use(
  edit allocation: Allocation,
  classes: [Standing],
  rules: [Rule],
  kept: Size,
  dormant: [Size],
) {
  proved require classes.size == allocation.aims.size
  proved require every rule in rules { rule.is_about(classes.size) }
  proved require kept <= rules.size and every at in dormant { at < kept }
  claim never panics
  claim allocation.pool.follows(old allocation.pool)

  if rules.get(kept) is some(rule) { relax(edit allocation, classes, rule) }
  for at in dormant {
    if rules[at] is :ratio(ratio) and may_come_to_hold(ratio, allocation, classes, rules[..kept]) {
      relax(edit allocation, classes, rules[at])
    }
  }

  for at, class in classes { return_minimum(edit allocation, at, class) }

  relieve_backlogs(edit allocation, classes)
}

// A ratio that's dormant because its slower side's jobs take too long can still be met by a queue
// on its other side, unless a kept limit or on-time goal would stop that queue short, or it
// would overflow.
fn may_come_to_hold(
  ratio: Ratio,
  allocation: Allocation,
  classes: [Standing],
  kept: [Rule],
) -> Bool {
  proved require classes.size == allocation.aims.size
  proved require ratio.first < classes.size and ratio.second < classes.size
  proved require every rule in kept { rule.is_about(classes.size) }
  claim never panics

  if classes[ratio.first].is_idle or classes[ratio.second].is_idle { return false }
  Demand { class: slower, wait } = demand_of(:ratio(ratio), allocation, classes)
  quicker = ratio.other_side(slower)
  scale = wait / allocation.aims[slower]
  if allocation.would_slow_exempt(slower, quicker, scale) { return false }

  has_queue(allocation, classes, slower) and not kept.any(rule => {
    if rule is :ratio(_) { return false }
    Demand { class, wait: longest } = demand_of(rule, allocation, classes)
    allocation.are_tied(class, quicker)
      and allocation.rules_out(slower, scale * longest / allocation.aims[class])
  })
}

// Comes as close as it can to a rule that can't be met in the next period.
fn relax(edit allocation: Allocation, classes: [Standing], rule: Rule) {
  proved require classes.size == allocation.aims.size and rule.is_about(classes.size)
  claim never panics
  claim allocation.pool.follows(old allocation.pool)

  class = demand_of(rule, allocation, classes).class
  var usable = allocation.cost(class, allocation.best_scale(class) * relaxed_slack)

  // A wait leaves out the work that's dropped, though workers could serve it.
  if rule is :on_time(_) {
    busy = classes[class].on_time.load().ceil().to_int_clamped(0)
    usable = max(usable, i128(busy) - allocation.pool.weights[class])
  }

  allocation.spend(class, Int(min(usable, i128(allocation.pool.spare))))

  // Any weight that's left would otherwise speed up the side that's already too quick.
  if rule is :ratio(ratio)
      and not allocation.would_slow_exempt(class, ratio.other_side(class), scale: 1.0) {
    allocation.tie(ratio.first, ratio.second)
  }
}

// Sends spare weight where work is piling up, whether or not a goal asks for it.
fn relieve_backlogs(edit allocation: Allocation, classes: [Standing]) {
  proved require classes.size == allocation.aims.size
  claim allocation.pool.follows(old allocation.pool)
  claim never panics

  leaders = allocation.leaders()
  wants = leaders.map(leader => {
    if classes[leader].is_idle { return 0 }
    scale = relieving_scale(allocation, classes, leader)
    Int(min(allocation.cost(leader, scale), i128(Int.max_value())))
  })

  units = Int(min(wants.sum(want => i128(want)), i128(allocation.pool.spare)))
  spend_in_proportion(edit allocation, units, leaders, wants)
}

fn relieving_scale(allocation: Allocation, classes: [Standing], leader: Size) -> F64 {
  proved require classes.size == allocation.aims.size and leader < classes.size
  claim never panics

  // An idle worker helps nobody else, so none is left over while any class could use it.
  if classes[leader].forecast.unit is :worker { return allocation.best_scale(leader) }

  var scale = 1.0
  for class in allocation.group(leader) {
    scale = min(scale, comfortable_wait * classes[class].forecast.seconds / allocation.aims[class])
  }

  scale
}

// Gives each group a share of what's spare by its number of classes, which keeps its ratios.
pub fn divide_spare(edit allocation: Allocation) {
  claim never panics
  claim allocation.pool.follows(old allocation.pool)

  leaders = allocation.leaders()
  sizes = leaders.map(leader => Int(allocation.group(leader).size))
  spend_in_proportion(edit allocation, allocation.pool.spare, leaders, sizes)
}

// Spends `units` on the leaders' groups, unless every share is 0.
fn spend_in_proportion(edit allocation: Allocation, units: Int, leaders: [Size], shares: [Int]) {
  proved require 0 <= units <= allocation.pool.spare and leaders.size == shares.size
  proved require every leader in leaders { leader < allocation.aims.size }
  proved require every share in shares { share >= 0 }
  claim never panics
  claim allocation.pool.follows(old allocation.pool)

  var units_left = units, shares_left = shares.sum(share => i128(share))
  for at, share in shares {
    // No share is more than the shares that are left, so no portion is more than is spare.
    invariant 0 <= units_left <= allocation.pool.spare and shares_left == shares[at..].sum()

    if share == 0 { continue }
    portion = portion_of(units_left, share, shares_left)
    allocation.spend(leaders[at], portion)
    units_left -= portion
    shares_left -= share
  }
}

fn portion_of(units: Int, share: Int, all_shares: i128) -> Int {
  proved require units >= 0 and 0 < share <= all_shares
  claim never panics
  claim 0 <= result <= units

  Int(i128(share) * units / all_shares)
}
