// Measures one class's waits, keeps what they're predicted by, and forgets holdups that are well
// past. Times are in seconds.

import ./forecast { Forecast, WeightUnit }
import ./period { Period }
import ./ranges
import ./stopwatch { Stopwatch }
import ./wait_model { WaitModel }

// Work seldom waits this many times as long as usual by chance.
pub const holdup_factor = 4.0

// A holdup is forgotten this many periods after the last of its work is completed.
pub const holdup_periods = 30

// Work that was held up makes a class look slow, and only more work would show that it isn't. So a
// second model learns from all but that work, and takes over once the holdup is well past.
type Holdup { spared: WaitModel, periods_left: Int }

pub type Predictor {
  pub readonly forecast: Forecast,
  // The last period's mean wait, which is none if nothing was completed.
  pub readonly measured_wait: F64? = none,
  // Whether the last period ended a stall by dropping all the work that was stuck.
  pub readonly has_dropped_stall: Bool = false,
  // Whether the last period completed work that was held up.
  pub readonly was_held_up: Bool = false,
  // This starts at the first report.
  stopwatch: Stopwatch? = none,
  // Whether the last period left work waiting, and completed none.
  was_stuck: Bool = false,
  model: WaitModel,
  holdup: Holdup? = none,
}
  claim @forecast.is_in_range() and 0.0 <= (@measured_wait else 0.0) <= ranges.longest_measured

pub fn Predictor.new(unit: WeightUnit = :share) -> Predictor {
  model = WaitModel(unit)
  Predictor { forecast: model.forecast, model }
}

pub fn Predictor.has_queue(self) -> Bool { @model.history.has_queue() }

pub fn Predictor.is_stalled(self) -> Bool { @model.history.is_stalled() }

pub fn Predictor.usual_wait(self) -> F64? { @model.history.usual_wait() }

pub fn Predictor.observe(edit self, period: Period) {
  proved require period.is_in_range()
  claim never panics
  claim identical(@forecast.seconds, period.seconds)

  if period.timing is :started { @start_over() }

  var stopwatch = @stopwatch.take() else starting_stopwatch(period)
  opening = stopwatch.unhung_backlog
  counted_wait = stopwatch.advance(period.seconds, period.completions, period.backlog)
  @stopwatch = stopwatch
  @measured_wait = counted_wait.map(counted => period.timed_wait else counted)
  @has_dropped_stall = @model.is_stall_dropped(period)

  @spare_from_holdup(period, opening)
  @model.observe(period, opening, @measured_wait)
  if edit @holdup is some(holdup) and holdup.periods_left > 0 {
    holdup.periods_left -= 1
  } else if @holdup is some(ended) {
    @model.give_way_to(ended.spared)
    @holdup = none
  }

  @was_stuck = period.backlog > 0.0 and period.completions == 0.0
  @forecast = @model.forecast
}

// Forgets all that was learned. The stopwatch runs on, since the same items are still waiting.
fn Predictor.start_over(edit self) {
  @model = WaitModel(@forecast.unit)
  @holdup = none
  @was_stuck = false
}

// Work was held up if it waited far longer than usual, and either for over a period or through the
// end of one that completed nothing.
fn Predictor.spare_from_holdup(edit self, period: Period, opening: F64) {
  proved require period.is_in_range() and ranges.is_count(opening)
  claim if @holdup is some(holdup) { identical(holdup.spared.forecast.seconds, period.seconds) }

  @was_held_up = @measured_wait is some(wait)
    and wait > holdup_factor * (@usual_model().history.usual_wait() else 0.0)
    and (wait > period.seconds or @was_stuck)
  if @was_held_up {
    var spared = @usual_model()
    spared.pass_over(period, opening)
    @holdup = Holdup { spared, periods_left: holdup_periods }
  } else if edit @holdup is some(holdup) {
    holdup.spared.observe(period, opening, @measured_wait)
  }
}

// The model that has learned from no holdup. Going through `?.` would copy it.
fn Predictor.usual_model(self) -> read WaitModel {
  if @holdup is some(holdup) { holdup.spared } else { @model }
}

// The first report may come from a service that was already running. If so, its backlog is taken to
// have built up at the rate at which it's being served.
fn starting_stopwatch(first: Period) -> Stopwatch {
  proved require first.is_in_range()

  Period { seconds, arrivals, completions, backlog, .. } = first
  opening = max(backlog + completions - arrivals, 0.0)
  Stopwatch(opening, if completions > 0.0 { opening * seconds / completions } else { seconds })
}
