// Remembers whether a class drops work when a ratio keeps it waiting. Reports don't show a queue's
// room until it's full, so the only way to learn that it has more is to try the ratio again.

// That's done after this many periods that complete jobs.
const retry_periods = 100

pub type Overflow { periods_left: Int = 0 }

pub fn Overflow.new() -> Overflow { Overflow {} }

pub fn Overflow.is_recent(self) -> Bool { @periods_left > 0 }

// `was_slowed` is whether a ratio kept the class waiting in the period, while workers were spare.
pub fn Overflow.observe(edit self, was_slowed: Bool, has_drops: Bool, has_completions: Bool) {
  if was_slowed and has_drops {
    @periods_left = retry_periods
  } else if has_completions and @periods_left > 0 {
    @periods_left -= 1
  }
}
