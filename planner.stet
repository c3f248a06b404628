// Chooses the next period's weights, and which goals to keep.
//
// A plan starts each class at its floor, and spends the rest in three steps: keeping.stet pays for
// the goals that fit, margins.stet adds to those, and leftovers.stet hands out what remains.

import ./allocation { Allocation }
import ./keeping { is_paid_for, keep_rules, meets_limits }
import ./leftovers { divide_spare, put_spare_to_use }
import ./margins { add_margins }
import ./pool { Pool }
import ./rules { Rule }
import ./standing { Standing }

// The first `kept` rules are kept, and the rest are set aside. `dormant` has the positions of the
// kept rules that have nothing to act on.
pub data Plan {
  weights: List<Int>,
  kept: Size,
  dormant: List<Size>,
  // The classes that could have used spare workers, but for a ratio.
  slowed: List<Size> = [],
}

// A plan, and whether any weight was left once every group had all that it could use.
data Draft { plan: Plan, has_spare: Bool }

// What every plan has to be.
spec fn Plan.is_sound(self, total: Int, classes: [Standing], rules: [Rule]) -> Bool {
  @weights.size == classes.size
    and @weights.sum() == total
    and every at, class in classes {
      @weights[at] >= if class.is_idle { 1 } else { class.minimum }
    }
    and @kept <= rules.size
    and every at in @dormant { at < @kept }
    and every at in @slowed { at < classes.size }
    and every at in 0..@kept { is_paid_for(rules[at], classes, @weights) }
    and every split: List<Int> {
      if meets_limits(split, classes, rules, @kept + 1) { split.sum() > total }
    }
}

pub fn plan(total: Int, classes: [Standing], rules: [Rule]) -> Plan {
  require classes.size > 0 and classes.sum(class => class.minimum) <= total
  require every class in classes { class.minimum >= 1 }
  proved require every rule in rules { rule.is_about(classes.size) }
  claim never panics
  claim result.is_sound(total, classes, rules)

  // Ratios give way to the classes that they've lately made drop work.
  exempt = overflowing(classes)
  yielded = draft(total, classes, rules, exempt)
  if exempt.is_empty() or yielded.has_spare { return yielded.plan }

  // With no workers to spare, the ratios hold, unless that's what would leave some idle.
  held = draft(total, classes, rules, exempt: []).plan
  if held.slowed.any(class => classes[class].overflows) { yielded.plan } else { held }
}

fn overflowing(classes: [Standing]) -> List<Size> {
  claim never panics
  claim every at in result { at < classes.size }

  List.filled_by(classes.size, at => Size(at)).filter(at => classes[at].overflows)
}

// Ratios give way sooner than slow the `exempt` classes.
fn draft(total: Int, classes: [Standing], rules: [Rule], exempt: [Size]) -> Draft {
  proved require classes.size > 0 and classes.sum(class => class.minimum) <= total
  proved require every class in classes { class.minimum >= 1 }
  proved require every rule in rules { rule.is_about(classes.size) }
  proved require every at in exempt { at < classes.size }
  claim never panics
  claim result.plan.is_sound(total, classes, rules)

  pool = Pool.new(total, classes.map(class => if class.is_idle { 1 } else { class.minimum }))
  var allocation = Allocation(pool, classes.map(class => class.forecast), exempt)

  (kept, dormant) = keep_rules(edit allocation, classes, rules)
  add_margins(edit allocation, classes, rules, kept)
  put_spare_to_use(edit allocation, classes, rules, kept, dormant)

  // Whatever is still spare is of no use to any group.
  has_spare = allocation.pool.spare > 0
  slowed = if has_spare { allocation.slowed_classes() } else { [] }
  divide_spare(edit allocation)
  Draft { plan: Plan { weights: allocation.pool.finish(), kept, dormant, slowed }, has_spare }
}
