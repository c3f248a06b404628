// Keeps what a class's on-time goals are predicted by, and forgets setbacks that are well past.
//
// A setback's misses raise the headroom at once, and the rarer misses have to be, the longer it
// would take for jobs that are on time to bring it down again. So as with waits, a second model
// learns from all but the setback, and later takes over.

import ./on_time { OnTimeForecast }
import ./on_time_model { OnTimeModel }
import ./period { Finished, Period }
import ./predictor { Predictor, holdup_factor, holdup_periods }

// A spike misses at least this part of a period's jobs, and far more than is usual.
const smallest_spike = 0.25

// It also has this many times the arrivals that were expected, or that were completed.
const smallest_upset = 1.4

// A spike that comes within this many periods of work of the last is part of the traffic.
const calm_periods = 1000

// A weight is hopeless if it's predicted to miss over this part of the jobs, even with no queue.
const hopeless_part = 0.5

type PeriodKind =
  | usual
  // It's part of a setback, and puts off the forgetting of it.
  | setback
  // Its weight was hopeless, and its class was lately idle. An idle class is left with its minimum
  // if its goal seems not to fit. So a setback may itself be why these jobs were missed, and they
  // mustn't prolong it.
  | starved

type Setback { spared: OnTimeModel, periods_left: Int }

pub type Punctuality {
  // The part of its jobs that the class's loosest goal allows it to miss.
  allowed: F64,
  model: OnTimeModel,
  setback: Setback? = none,
  // Whether the last period was part of the setback.
  is_set_back: Bool = false,
  // How many more periods of work it takes until a spike would be forgotten.
  calm_needed: Int = 0,
}

pub fn Punctuality.new(deadline: F64, allowed: F64, first_weight: Int) -> Punctuality {
  Punctuality { allowed, model: OnTimeModel(deadline, first_weight) }
}

// Whether they differ in nothing but the first weight.
pub spec fn knows_the_same(one: Punctuality?, other: Punctuality?) -> Bool {
  identical(one?.learned(), other?.learned())
}

spec fn Punctuality.learned(self) -> Punctuality {
  setback = @setback.map(known => Setback { ..known, spared: known.spared.learned() })
  Punctuality { ..self, model: @model.learned(), setback }
}

pub fn Punctuality.set_first_weight(edit self, weight: Int) {
  claim knows_the_same(self, old self)

  @model.set_first_weight(weight)
  if edit @setback is some(setback) { setback.spared.set_first_weight(weight) }
}

pub fn Punctuality.forecast(self) -> OnTimeForecast { @model.forecast }

pub fn Punctuality.usually_missed(self) -> F64? { @model.usually_missed() }

// Takes a period that `waits` has already observed.
pub fn Punctuality.observe(edit self, period: Period, finished: Finished, waits: Predictor) {
  proved require period.is_in_range()
  claim never panics

  if period.timing is :started {
    self = Punctuality { allowed: @allowed, model: @model.restarted() }
  }

  // The period is judged by what was known before it.
  is_spike = @is_spike(period, finished)
  kind = @kind_of(period, finished, waits, is_spike)
  @is_set_back = kind is not :usual
  @count_calm(finished, is_spike)

  // A new setback starts from the model as it was before the period.
  @spare_from_setback(kind, period, finished, waits)
  @model.observe(period, finished, waits)
  if edit @setback is some(setback) and setback.periods_left > 0 and not waits.has_dropped_stall {
    setback.periods_left -= 1
  } else if @setback.take() is some(ended) {
    @model = ended.spared
  }
}

// Tells the spared model as much of the period as is no part of a setback.
fn Punctuality.spare_from_setback(
  edit self,
  kind: PeriodKind,
  period: Period,
  finished: Finished,
  waits: Predictor,
) {
  proved require period.is_in_range()

  if kind is not :usual and @setback is none {
    @setback = Setback { spared: @model, periods_left: holdup_periods }
  }

  if edit @setback is some(setback) {
    match kind {
      :usual => setback.spared.observe(period, finished, waits)
      :setback => {
        setback.spared.forecast_work(period, waits)
        setback.periods_left = holdup_periods
      }
      :starved if waits.was_held_up => setback.spared.forecast_work(period, waits)
      :starved => setback.spared.observe_hopeless(period, finished, waits)
    }
  }
}

fn Punctuality.count_calm(edit self, finished: Finished, is_spike: Bool) {
  if is_spike {
    @calm_needed = calm_periods
  } else if finished.count() > 0.0 and @calm_needed > 0 {
    @calm_needed -= 1
  }
}

fn Punctuality.kind_of(
  self,
  period: Period,
  finished: Finished,
  waits: Predictor,
  is_spike: Bool,
) -> PeriodKind {
  if waits.forecast.unit is :share and @is_hopeless(period, finished) {
    return if period.was_lately_idle { :starved } else { :setback }
  }

  is_outage = waits.was_held_up
    or waits.has_dropped_stall
    or (finished.is_all_dropped() and finished.dropped > 1.0)
  is_first_spike = is_spike and @calm_needed == 0
  goes_on = @is_set_back and @misses_unusually(finished)
  if is_outage or is_first_spike or goes_on { :setback } else { :usual }
}

// Whether every job was missed, at a weight that was known to be far too low. That says nothing
// about how much more it takes.
fn Punctuality.is_hopeless(self, period: Period, finished: Finished) -> Bool {
  rarity = -max(hopeless_part, @allowed).ln()
  finished.on_time == 0.0
    and finished.missed() > 0.0
    and F64(period.weight) < @model.forecast.headroom * rarity
}

fn Punctuality.is_spike(self, period: Period, finished: Finished) -> Bool {
  usual = @usual_model()
  @misses_unusually(finished)
    and finished.missed() > smallest_spike * finished.count()
    and (finished.is_all_dropped() or (usual.is_settled() and is_upset(period, usual.forecast)))
}

fn Punctuality.misses_unusually(self, finished: Finished) -> Bool {
  usual_part = @usual_model().usually_missed() else 0.0
  finished.missed() > holdup_factor * usual_part * finished.count()
}

// The model that has learned from no setback.
fn Punctuality.usual_model(self) -> read OnTimeModel {
  if @setback is some(setback) { setback.spared } else { @model }
}

// Whether the traffic or the service changed sharply. Otherwise misses show that the weight was too
// low, and forgetting them would only bring them again.
fn is_upset(period: Period, forecast: OnTimeForecast) -> Bool {
  expected = forecast.arrivals * period.seconds / forecast.seconds
  period.arrivals > smallest_upset * min(expected, period.completions)
}
