fn period(arrivals: F64, completions: F64, backlog: F64, timed_wait: F64? = none) -> Period {
  Period { seconds: 1.0, weight: 50, arrivals, completions, backlog, timed_wait }
}

// How the last of the periods is read.
fn last_of(periods: [Period]) -> Period {
  var reader = Reader()
  periods.map(one => reader.read(one)).pop() else panic("there's a period")
}

const timed = period(1.0, 1.0, 0.0, 0.01)
const counted = period(1.0, 1.0, 0.0)
const idle = period(0.0, 0.0, 0.0)

test "a mean wait stands for the next 100 periods that complete jobs" {
  periods = [timed] + List.filled(500, idle) + List.filled(100, counted)
  expect last_of(periods).timing == :skipped
  expect last_of(periods + [counted]).timing == :unchanged
}

test "timings only start over after jobs that were judged by counts alone" {
  expect last_of([idle, timed]).timing == :unchanged
  expect last_of([counted, idle, timed]).timing == :started
  expect last_of([counted, timed, timed]).timing == :unchanged
  expect last_of([timed] + List.filled(100, counted) + [timed]).timing == :unchanged
  expect last_of([timed] + List.filled(101, counted) + [timed]).timing == :started
}
