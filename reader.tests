fn period(
  arrivals: F64,
  completions: F64,
  backlog: F64,
  timed_wait: F64? = none,
) -> ReportedPeriod {
  ReportedPeriod { seconds: 1.0, weight: 50, arrivals, completions, backlog, timed_wait }
}

// How the periods are read, if each starts with the backlog that the one before it left.
fn read_all(periods: [ReportedPeriod], unit: WeightUnit = :share) -> List<Period> {
  var reader = Reader(unit), backlog = 0.0
  periods.map(one => {
    reader.read(ReportedPeriod { ..one, last_backlog: replace(edit backlog, one.backlog) })
  })
}

fn last_of(periods: [ReportedPeriod]) -> Period {
  read_all(periods).last() else panic("there's a period")
}

const timed = period(1.0, 1.0, 0.0, 0.01)
const counted = period(1.0, 1.0, 0.0)
const idle = period(0.0, 0.0, 0.0)

test "a mean wait stands for the next 100 periods that complete jobs" {
  periods = [timed] + List.filled(500, idle) + List.filled(100, counted)
  expect last_of(periods).timing == :skipped
  expect last_of(periods + [counted]).timing == :unchanged
}

test "timings only start over after jobs that were judged by counts alone" {
  expect last_of([idle, timed]).timing == :unchanged
  expect last_of([counted, idle, timed]).timing == :started
  expect last_of([counted, timed, timed]).timing == :unchanged
  expect last_of([timed] + List.filled(100, counted) + [timed]).timing == :unchanged
  expect last_of([timed] + List.filled(101, counted) + [timed]).timing == :started
}

// A period in which one more job is done in `wait`, while this backlog stays.
fn beside(backlog: F64, wait: F64) -> ReportedPeriod { period(1.0, 1.0, backlog, wait) }

fn stuck(backlog: F64) -> ReportedPeriod { period(0.0, 0.0, backlog) }

const two_arrive = period(2.0, 0.0, 2.0)

test "a backlog is hung if it has stood over four times as long as newer jobs wait" {
  expect last_of([two_arrive, beside(2.0, 0.24)]).backlog == 0.0
  expect last_of([two_arrive, beside(2.0, 0.26)]).backlog == 2.0
  expect last_of([two_arrive, stuck(2.0), beside(2.0, 0.49)]).backlog == 0.0
  expect last_of([two_arrive, stuck(2.0), beside(2.0, 0.51)]).backlog == 2.0
}

test "a backlog isn't hung if it's new, or the waits account for a quarter of it" {
  expect last_of([timed, period(3.0, 1.0, 2.0, 0.01)]).backlog == 2.0
  expect last_of([two_arrive, period(10.0, 10.0, 2.0, 0.049)]).backlog == 0.0
  expect last_of([two_arrive, period(10.0, 10.0, 2.0, 0.051)]).backlog == 2.0
}

test "a backlog isn't hung without a timed job, or while work is dropped" {
  last = each(stuck(2.0), period(1.0, 1.0, 2.0), period(2.0, 1.0, 2.0, 0.01))
  expect last_of([timed, two_arrive, last]).backlog == 2.0
}

test "hung jobs are left out until they go, a wait is long or timings stop" {
  hung = [two_arrive, beside(2.0, 0.01)]
  expect last_of(hung + List.filled(500, stuck(2.0)) + [period(3.0, 0.0, 5.0)]).backlog == 3.0
  expect last_of(hung + [stuck(0.0), two_arrive]).backlog == 2.0
  expect last_of(hung + [beside(2.0, 0.9)]).backlog == 0.0
  expect last_of(hung + [beside(2.0, 1.0)]).backlog == 2.0
  expect last_of(hung + List.filled(100, period(1.0, 1.0, 2.0))).backlog == 0.0
  expect last_of(hung + List.filled(101, period(1.0, 1.0, 2.0))).backlog == 2.0
}

fn boosted(one: ReportedPeriod) -> ReportedPeriod { ReportedPeriod { ..one, weight: 900 } }

test "an idle class's next job is put down to the weight at which it began" {
  stall = [idle, two_arrive] + List.filled(each(0, 5), boosted(stuck(2.0)))
  done = boosted(period(0.0, 1.0, 1.0))
  expect last_of(stall + [done]).weight == 50
  expect last_of(stall + [done, boosted(stuck(1.0))]).weight == 900
  expect last_of(stall + [ReportedPeriod { ..done, weight: 10 }]).weight == 10
}

test "a job is put down to its current weight if its class wasn't idle, or has workers" {
  expect last_of([idle, timed, two_arrive, boosted(stuck(2.0))]).weight == 900

  with_workers = read_all([idle, two_arrive, boosted(stuck(2.0))], :worker)
  expect with_workers.map(one => one.weight) == [50, 50, 900]
}
