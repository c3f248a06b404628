// Helpers for the tests that write or draw their reports, with no simulated service.

import balancer { Balancer, Class, Goal, Report }
import random

pub fn class(name: Str, minimum: Int = 1) -> Class { Class { name, minimum } }

pub fn three_classes() -> List<Class> {
  [class("urgent", 5), class("standard", 5), class("bulk", 5)]
}

pub fn promises() -> List<Goal> { [:limit("urgent", 1s), :ratio("standard", "bulk", 1, 2)] }

pub const promptly: Goal = :on_time("urgent", 100ms, 95, 100)

pub fn urgent_and_bulk(goals: [Goal] = [promptly, :limit("bulk", 5s)]) -> Balancer {
  Balancer(1000, [class("urgent", 50), class("bulk", 50)], goals)
}

pub fn report(arrivals: Int, completions: Int, backlog: Int) -> Report {
  Report { arrivals, completions, backlog }
}

// Urgent's report, beside one of nothing but zeros.
pub fn urgent_alone(
  arrivals: Int,
  completions: Int,
  backlog: Int,
  late_count: Int?,
) -> List<Report> {
  [Report { arrivals, completions, backlog, late_count }, report(0, 0, 0)]
}

// A class with work, which may be stalled or timed.
pub fn drawn_report(edit rng: random.Rng) -> Report {
  Report {
    arrivals: rng.below(200),
    completions: if rng.chance(0.1) { 0 } else { rng.between(1, 200) },
    backlog: 2 + rng.below(1 << rng.below(9)),
    mean_wait: if rng.chance(0.5) { some(rng.between(1, 1000) * 1ms) } else { none },
  }
}

pub type Count = Int where it >= 0
pub type Positive = Int where it >= 1
pub type Elapsed = Duration where it > 0s
pub type Wait = Duration where it >= 0s

pub data AnyReport {
  arrivals: Count,
  completions: Count,
  backlog: Count,
  mean_wait: Wait?,
  mean_service_time: Wait?,
}

pub fn AnyReport.report(self) -> Report {
  Report {
    ..report(@arrivals, @completions, @backlog),
    mean_wait: @mean_wait,
    mean_service_time: @mean_service_time,
  }
}

pub data AnyPeriod { elapsed: Elapsed, reports: [AnyReport; 3] }
