// The service that most tests of shares use. Urgent and bulk each get a slice of its 1,000 shares,
// and a slice that isn't used is wasted.

import balancer { Class, Goal }
import ./crew { Traffic }
import ./trial { Trial }

pub fn two_slices(goals: [Goal], seed: Int = 1, is_timed: Bool = true, minimum: Int = 50) -> Trial {
  classes = ["urgent", "bulk"].map(name => Class { name, minimum })
  Trial(1000, classes, goals, :share, seed, is_timed)
}

// A job takes 5 ms with all 1,000 shares.
pub fn evenly(rate: F64) -> Traffic { Traffic { rate, job_size: 5.0 } }
pub fn randomly(rate: F64) -> Traffic { Traffic { ..evenly(rate), is_random: true } }
