// Keeps what a class's on-time goals are predicted by, and forgets setbacks that are well past.
//
// A setback's misses raise the headroom at once, and the rarer misses have to be, the longer it
// would take for jobs that are on time to bring it down again. So as with waits, a second model
// learns from all but the setback, and later takes over.

import ./on_time { OnTimeForecast }
import ./on_time_model { OnTimeModel }
import ./period { Finished, Period }
import ./predictor { Predictor, holdup_factor, holdup_periods }

// A spike misses at least this part of a period's jobs, and far more than is usual.
const smallest_spike = 0.25

// It also has this many times the arrivals that were expected, or that were completed.
const smallest_upset = 1.4

// A spike that comes within this many periods of work of the last is part of the traffic.
const calm_periods = 1000

type Setback { spared: OnTimeModel, periods_left: Int }

// A weight is hopeless if it's predicted to miss over this part of the jobs, even with no queue.
const hopeless_part = 0.5

pub type Punctuality {
  // The part of its jobs that the class's loosest goal allows it to miss.
  allowed: F64,
  model: OnTimeModel,
  setback: Setback? = none,
  // Whether the last period was part of the setback.
  is_set_back: Bool = false,
  // How many more periods of work it takes until a spike would be forgotten.
  calm_needed: Int = 0,
}

pub fn Punctuality.new(deadline: F64, allowed: F64, first_weight: Int) -> Punctuality {
  Punctuality { allowed, model: OnTimeModel(deadline, first_weight) }
}

// Whether they differ in nothing but the first weight.
pub spec fn knows_the_same(one: Punctuality?, other: Punctuality?) -> Bool {
  identical(one?.learned(), other?.learned())
}

spec fn Punctuality.learned(self) -> Punctuality {
  setback = @setback.map(known => Setback { ..known, spared: known.spared.learned() })
  Punctuality { ..self, model: @model.learned(), setback }
}

pub fn Punctuality.set_first_weight(edit self, weight: Int) {
  claim knows_the_same(self, old self)

  @model.set_first_weight(weight)
  if edit @setback is some(setback) { setback.spared.set_first_weight(weight) }
}

pub fn Punctuality.forecast(self) -> OnTimeForecast { @model.forecast }

pub fn Punctuality.usually_missed(self) -> F64? { @model.usually_missed() }

// Takes a period that `waits` has already observed.
pub fn Punctuality.observe(edit self, period: Period, finished: Finished, waits: Predictor) {
  proved require period.is_in_range()
  claim never panics

  if period.timing is :started {
    self = Punctuality { allowed: @allowed, model: @model.restarted() }
  }

  is_hopeless = waits.forecast.unit is :share and @is_hopeless(period, finished)
  @is_set_back = @judge(period, finished, waits) or is_hopeless
  if @is_set_back {
    var spared = @setback?.spared else @model
    if is_hopeless and period.was_lately_idle and not waits.was_held_up {
      spared.observe_hopeless(period, finished, waits)
    } else {
      spared.forecast_work(period, waits)
    }

    // An idle class is left with its minimum if its goal seems not to fit. So the setback itself
    // may be why its jobs are missed, and that mustn't prolong it.
    running = if is_hopeless and period.was_lately_idle { @setback?.periods_left } else { none }
    @setback = Setback { spared, periods_left: running else holdup_periods }
  } else if edit @setback is some(setback) {
    setback.spared.observe(period, finished, waits)
  }

  @model.observe(period, finished, waits)
  if edit @setback is some(setback) and setback.periods_left > 0 and not waits.has_dropped_stall {
    setback.periods_left -= 1
  } else if @setback.take() is some(ended) {
    @model = ended.spared
  }
}

// Whether every job was missed, at a weight that was known to be far too low. That says nothing
// about how much more it takes.
fn Punctuality.is_hopeless(self, period: Period, finished: Finished) -> Bool {
  rarity = -max(hopeless_part, @allowed).ln()
  finished.on_time == 0.0
    and finished.missed() > 0.0
    and F64(period.weight) < @model.forecast.headroom * rarity
}

// Returns whether the period is part of a setback.
fn Punctuality.judge(edit self, period: Period, finished: Finished, waits: Predictor) -> Bool {
  usual = @setback?.spared else @model
  is_unusual =
    finished.missed() > holdup_factor * (usual.usually_missed() else 0.0) * finished.count()
  is_all_dropped = finished.dropped > 0.0 and finished.dropped == finished.count()
  is_spike = is_unusual
    and finished.missed() > smallest_spike * finished.count()
    and (is_all_dropped or (usual.is_settled() and is_upset(period, usual.forecast)))
  is_first_spike = is_spike and @calm_needed == 0
  if is_spike {
    @calm_needed = calm_periods
  } else if finished.count() > 0.0 and @calm_needed > 0 {
    @calm_needed -= 1
  }

  is_outage =
    waits.was_held_up or waits.has_dropped_stall or (is_all_dropped and finished.dropped > 1.0)
  is_outage or is_first_spike or (@is_set_back and is_unusual)
}

// Whether the traffic or the service changed sharply. Otherwise misses show that the weight was too
// low, and forgetting them would only bring them again.
fn is_upset(period: Period, forecast: OnTimeForecast) -> Bool {
  expected = forecast.arrivals * period.seconds / forecast.seconds
  period.arrivals > smallest_upset * min(expected, period.completions)
}
