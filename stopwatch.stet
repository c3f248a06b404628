// Works out how long completed items waited, from counts alone. Times are in seconds.
//
// It takes a class to be served in order, and each period's arrivals and completions to be evenly
// spread. Dividing the backlog by the completion rate would be simpler, but while a queue grows,
// that's how long the newest item will wait, which is much longer than the completed ones did.

// Items that are still waiting, and the span of time in which they arrived.
data Batch { count: F64, from: F64, to: F64 }

// It holds at most one batch for each period whose arrivals are still in the backlog.
pub type Stopwatch { now: F64, pub readonly backlog: F64, batches: Deque<Batch> }

// Starts with a backlog that's taken to have built up over `age` seconds.
pub fn Stopwatch.new(backlog: F64, age: F64) -> Stopwatch {
  var batches = Deque<Batch>()
  if backlog > 0.0 {
    batches.push_back(Batch { count: backlog, from: -age, to: 0.0 })
  }

  Stopwatch { now: 0.0, backlog, batches }
}

// Returns the mean wait of the period's completions, or none if there weren't any.
pub fn Stopwatch.advance(edit self, seconds: F64, completions: F64, backlog: F64) -> F64? {
  // Items that were dropped count as never having joined. If more were dropped than arrived, the
  // oldest ones go.
  joined = backlog - @backlog + completions
  if joined > 0.0 {
    @batches.push_back(Batch { count: joined, from: @now, to: @now + seconds })
  }

  if joined < 0.0 { _ = @remove_oldest(-joined) }

  total_age = @remove_oldest(completions)
  @now += seconds
  @backlog = backlog
  if completions == 0.0 { return none }

  // Rounding can leave a wait of 0 just below it.
  max(total_age / completions + seconds / 2.0, 0.0)
}

// Returns the sum of the removed items' ages at the start of the period.
fn Stopwatch.remove_oldest(edit self, count: F64) -> F64 {
  var left = count, total_age = 0.0
  while left > 0.0 and @batches.pop_front() is some(batch) {
    removed = min(left, batch.count)
    last_arrival = batch.from + (batch.to - batch.from) * removed / batch.count
    total_age += removed * (@now - (batch.from + last_arrival) / 2.0)
    left -= removed
    if removed < batch.count {
      @batches.push_front(Batch { count: batch.count - removed, from: last_arrival, to: batch.to })
      break
    }
  }

  total_age
}
