// Measures the part of one class's jobs that are on time, and learns how that depends on its
// weight. Times are in seconds.

import ./on_time { OnTimeForecast }
import ./predictor { Period, Predictor }

// The jobs that were completed or dropped in one period.
pub data Finished { on_time: F64, late: F64, dropped: F64 }

fn Finished.count(self) -> F64 { @on_time + @late + @dropped }

// This is none if no job finished.
pub fn Finished.part_on_time(self) -> F64? {
  if @count() > 0.0 { @on_time / @count() } else { none }
}

pub type Punctuality { pub readonly forecast: OnTimeForecast }

pub fn Punctuality.new(deadline: F64) -> Punctuality {
  Punctuality { forecast: OnTimeForecast { deadline } }
}

// Takes a period that `waits` has already observed.
pub fn Punctuality.observe(edit self, period: Period, _finished: Finished, waits: Predictor) {
  @forecast.seconds = period.seconds
  @forecast.arrivals = period.arrivals
  @forecast.backlog = period.backlog
  @forecast.price = waits.forecast.price
  @forecast.headroom = waits.forecast.price / @forecast.deadline
}
