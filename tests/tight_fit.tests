// Draws services with little weight to spare. A fixed split meets every limit, but leaves too
// little for the more important classes to beat theirs by much.

import balancer { Class, Goal, WeightUnit }
import random
import ./crew { Traffic }
import ./trial { Outcome, Trial }

data Member { traffic: Traffic, fixed_weight: Int }

// The members are in order of importance. At first, the last gets twice its usual work for
// `surge_periods`.
data Drawn { members: List<Member>, unit: WeightUnit, surge_periods: Int, seed: Int }

// In the fixed split, the last class is nearly always busy, and the others have short queues.
fn draw(seed: Int, unit: WeightUnit, surge_periods: Int) -> Drawn {
  var rng = random.new(seed)
  is_random = rng.chance(0.7)
  count = rng.between(2, 3)
  members = List.filled_by(count, at => {
    fixed_weight = rng.between(20, 50) * if unit is :share { 10 } else { 1 }
    busy = if at == count - 1 { 0.88 + 0.06 * rng.float() } else { 0.3 + 0.4 * rng.float() }
    rate = 40.0 + 60.0 * rng.float()
    job_size = busy * F64(fixed_weight) / rate
    Member { traffic: Traffic { rate, job_size, is_random }, fixed_weight }
  })

  Drawn { members, unit, surge_periods, seed }
}

fn Drawn.outcome(self, minimums: [Int], goals: [Goal]) -> Outcome {
  classes = List.filled_by(minimums.size, at => Class { name: "{at}", minimum: minimums[at] })
  total = @members.sum(member => member.fixed_weight)
  var trial = Trial(total, classes, goals, @unit, @seed)

  usual = @members.map(member => member.traffic)
  var surge = copy usual
  surge[surge.size - 1].rate *= 2.0
  _ = trial.run(@surge_periods, surge)
  trial.run(200, usual, after: 200)
}

test "limits that a fixed split meets come to be met, also once a class has fallen behind" {
  service = draw(each(0..20), each(WeightUnit.all), each(0, 10))
  count = service.members.size
  fixed = service.outcome(service.members.map(member => member.fixed_weight), [])
  limits = List.filled_by(count, at => if at == count - 1 { 4.0 } else { 1.2 * fixed.wait(at) })
  goals = List.filled_by(count, at => {
    Goal.limit("{at}", Duration.from_float_seconds(limits[at]) else panic("limits are short"))
  })

  balanced = service.outcome(List.filled(count, 2), goals)
  for at, limit in limits {
    expect fixed.wait(at) <= limit
    expect balanced.wait(at) <= limit
  }
}
