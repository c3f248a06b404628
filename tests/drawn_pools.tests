// Draws pools of workers with all kinds of traffic, and checks what must hold in every one.

import balancer { Class, Goal }
import random
import ./crew { Traffic }
import ./trial { Outcome, Trial }

const pool_count = 40

data Member { traffic: Traffic, minimum: Int, limit: F64 }

// The members are in order of importance.
data Drawn { members: List<Member>, total: Int, is_timed: Bool, seed: Int }

// A pool that has enough workers to meet every limit by a fixed split.
fn draw(seed: Int) -> Drawn {
  var rng = random.new(seed), members = List<Member>()
  is_random = rng.chance(0.5)
  for _ in 0..rng.between(2, 5) {
    job_size = 0.05 * (60.0).pow(rng.float())
    rate = 4.0 + min(100.0, 30.0 / job_size) * rng.float()
    members.push(Member {
      traffic: Traffic { rate, job_size, is_random },
      minimum: rng.between(1, 3),
      limit: job_size * 1.2 * (10.0).pow(rng.float()),
    })
  }

  total = members.sum(member => max(member.enough_workers(), member.minimum) + 1) + rng.below(10)
  Drawn { members, total, is_timed: rng.chance(0.5), seed }
}

// Each of the pools, with and without times in service.
fn each_pool() -> Drawn {
  var pool = draw(each(0..pool_count))
  is_service_timed = each(false, true)
  for edit member in pool.members { member.traffic.is_service_timed = is_service_timed }
  pool
}

// The fewest workers that leave jobs queueing for half of what the limit allows, by Erlang's
// formulas.
fn Member.enough_workers(self) -> Int {
  load = @traffic.load()
  var workers = 0, blocked = 1.0
  loop {
    workers += 1
    blocked = load * blocked / (F64(workers) + load * blocked)
    if F64(workers) <= load { continue }
    delayed = blocked / (1.0 - load / F64(workers) * (1.0 - blocked))
    queueing = delayed * @traffic.job_size / (F64(workers) - load)
    if not @traffic.is_random or queueing <= (@limit - @traffic.job_size) / 2.0 { return workers }
  }
}

fn Drawn.limits(self) -> List<Goal> {
  List.filled_by(@members.size, at => {
    Goal.limit(
      "{at}",
      Duration.from_float_seconds(@members[at].limit) else panic("limits are short"),
    )
  })
}

fn Drawn.traffic(self) -> List<Traffic> { @members.map(member => member.traffic) }

fn Drawn.start(self, goals: [Goal]) -> Trial {
  classes =
    List.filled_by(@members.size, at => Class { name: "{at}", minimum: @members[at].minimum })
  Trial(@total, classes, goals, :worker, @seed, @is_timed)
}

// What happens once the balancer has had a minute to settle.
fn Drawn.outcome(self, goals: [Goal]) -> Outcome {
  var trial = @start(goals)
  trial.run(240, @traffic(), after: 60)
}

// Gives the least important class more work than the whole pool could do.
fn Drawn.flood_last(edit self) {
  edit traffic = @members[@members.size - 1].traffic
  traffic.job_size = max(traffic.job_size, 0.5)
  traffic.rate = 1.2 * F64(@total) / traffic.job_size
}

fn Member.put_out_of_reach(edit self) { @limit = @traffic.job_size / 2.0 }

// Random traffic has a use for some idle workers, which grows by the square root of its load.
fn Member.useful_idlers(self) -> F64 {
  2.0 + if @traffic.is_random { 1.5 * @traffic.load().sqrt() } else { 0.0 }
}

test "when the workers can meet the limits, the measured waits come to meet them" {
  pool = each_pool()
  outcome = pool.outcome(pool.limits())
  for at, member in pool.members { expect outcome.wait(at) <= member.limit }
}

test "a limit that no weight can reach is set aside, and no work piles up for it" {
  var pool = each_pool()
  hopeless = pool.seed % pool.members.size
  pool.members[hopeless].put_out_of_reach()
  outcome = pool.outcome(pool.limits())

  // In a random burst, a more important goal may go too.
  goal = pool.limits()[hopeless]
  expect outcome.set_aside.all(goals => goals.has(goal))
  for at, member in pool.members {
    expect outcome.wait(at) <= 1.0 + 2.0 * member.traffic.job_size
  }
}

test "while one class's work piles up, no other keeps workers that it has no use for" {
  var pool = each_pool()
  pool.flood_last()
  are_reachable = each(true, false)
  if not are_reachable { pool.members[0].put_out_of_reach() }

  outcome = pool.outcome(pool.limits())
  last = pool.members.size - 1
  expect outcome.tallies[last].growth > 0
  for at, member in pool.members[..last] {
    expect outcome.tallies[at].unused <= member.useful_idlers()
    if are_reachable { expect outcome.wait(at) <= member.limit }
  }
}

test "a ratio comes to hold, even if one side has to wait far longer than its jobs take" {
  var pool = each_pool()

  // The slow side needs more than its minimum, or nothing could make it wait.
  pool.members[1].traffic.job_size = 0.5
  pool.members[1].traffic.rate = 40.0
  pool.total += 30
  times = (4.0 / pool.members[0].traffic.job_size).ceil().to_int() else panic("jobs take time")

  outcome = pool.outcome([:ratio("0", "1", 1, times)])
  expect (outcome.wait(1) / outcome.wait(0) / F64(times)).is_near(1.0, 0.2)
}

test "a ratio that no number of workers could reach is dormant, and costs no other goal" {
  pool = each_pool()
  count = pool.members.size
  (slow, quick) = (pool.seed % count, (pool.seed + 1) % count)

  // Even at the quick side's limit, the slow side would have to wait far less than its jobs take.
  too_many = 4.0 * pool.members[quick].limit / pool.members[slow].traffic.job_size
  ratio = Goal.ratio("{slow}", "{quick}", 1, too_many.ceil().to_int_clamped())

  // Above that limit, it might be met by letting the quick side wait.
  var goals = pool.limits()
  goals.insert(quick + 1, ratio)
  outcome = pool.outcome(goals)
  for at, member in pool.members { expect outcome.wait(at) <= member.limit }

  // In a random burst, it may go along with a more important goal.
  for at, set_aside in outcome.set_aside {
    expect outcome.dormant[at].has(ratio) or set_aside.has(goals[quick])
  }
}

test "the limits come to be met after the pool has grown and shrunk" {
  pool = each_pool()
  var trial = pool.start(pool.limits()), rng = random.new(pool.seed)
  least = max(pool.total / 2, pool.members.sum(member => member.minimum))
  for _ in 0..6 {
    trial.change_total(rng.between(least, 3 * pool.total))
    _ = trial.run(rng.between(1, 10), pool.traffic())
  }

  trial.change_total(pool.total)
  outcome = trial.run(240, pool.traffic(), after: 60)
  for at, member in pool.members { expect outcome.wait(at) <= member.limit }
}
