// Works out how long completed items waited, from counts alone. Times are in seconds.
//
// It takes a class to be served in order, and each period's arrivals and completions to be evenly
// spread. Dividing the backlog by the completion rate would be simpler, but while a queue grows,
// that's how long the newest item will wait, which is much longer than the completed ones did.

import ./ranges

// Items that are still waiting, and the span of time in which they arrived.
data Batch { count: F64, from: F64, to: F64 }

pub type Stopwatch {
  now: F64,
  // The items that it's timing, which are the last period's backlog without its hung jobs.
  pub readonly unhung_backlog: F64,
  // There's at most one for each period whose arrivals are among those.
  batches: Deque<Batch>,
}
  claim 0.0 <= @now <= ranges.longest_time and ranges.is_count(@unhung_backlog)
  claim every batch in @batches { batch.is_in_range() }

spec fn Batch.is_in_range(self) -> Bool {
  0.0 < @count <= 1e20 and -ranges.longest_time <= @from <= @to <= ranges.longest_time
}

// Starts with a backlog that's taken to have built up over `age` seconds.
pub fn Stopwatch.new(backlog: F64, age: F64) -> Stopwatch {
  proved require ranges.is_count(backlog) and 0.0 <= age <= ranges.longest_time

  var batches = Deque<Batch>()
  if backlog > 0.0 {
    batches.push_back(Batch { count: backlog, from: -age, to: 0.0 })
  }

  Stopwatch { now: 0.0, unhung_backlog: backlog, batches }
}

// Returns the mean wait of the period's completions, or none if there weren't any.
pub fn Stopwatch.advance(edit self, seconds: F64, completions: F64, backlog: F64) -> F64? {
  proved require ranges.is_period(seconds)
    and ranges.is_reported(completions)
    and ranges.is_backlog(backlog)
  claim if result is some(wait) { 0.0 <= wait <= ranges.longest_measured }

  // Items that were dropped count as never having joined. If more were dropped than arrived, the
  // oldest ones go.
  joined = backlog - @unhung_backlog + completions
  if joined > 0.0 {
    @batches.push_back(Batch { count: joined, from: @now, to: @now + seconds })
  }

  if joined < 0.0 { _ = @remove_oldest(-joined) }

  total_age = @remove_oldest(completions)
  @now += seconds
  @unhung_backlog = backlog
  if completions == 0.0 { return none }

  proof ranges.quotient_grows(total_age, completions, 1e72, 1.0)
  proof ranges.sum_grows(total_age / completions, seconds / 2.0, 1e72, 1e13)

  // Rounding can leave a wait of 0 just below it.
  max(total_age / completions + seconds / 2.0, 0.0)
}

// Returns the sum of the removed items' ages at the start of the period.
fn Stopwatch.remove_oldest(edit self, count: F64) -> F64 {
  claim result <= 1e72

  var left = count, total_age = 0.0
  while left > 0.0 and @batches.pop_front() is some(batch) {
    invariant total_age <= 1e72 and every other in @batches { other.is_in_range() }

    removed = min(left, batch.count)
    last_arrival = batch.arrival_of(removed)
    age = removed * (@now - (batch.from + last_arrival) / 2.0)
    prove -1e55 <= age <= 1e55
    proof ranges.sum_grows(total_age, age, 1e72, 1e55)
    total_age += age
    left -= removed
    if removed < batch.count {
      @batches.push_front(Batch { count: batch.count - removed, from: last_arrival, to: batch.to })
      break
    }
  }

  total_age
}

// When the last of the batch's first `count` items arrived.
fn Batch.arrival_of(self, count: F64) -> F64 {
  proved require @is_in_range() and 0.0 < count <= @count
  claim @from <= result <= @to

  // Rounding could put it just past the end.
  min(@from + (@to - @from) * count / @count, @to)
}
