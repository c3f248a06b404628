// Learns how one class's wait depends on its weight. Times are in seconds.

import ./average { Average }
import ./forecast { Forecast, WeightUnit, largest_correction }
import ./history { History, unknown_price }
import ./period { Period }
import ./ranges { product_grows }
import ./stopwatch { Stopwatch }
import ./workers { next_burstiness }

// The share of each period's prediction error that goes into the correction.
const correction_gain = 0.1

// Work seldom waits this many times as long as usual by chance.
pub const holdup_factor = 4.0

// A holdup is forgotten this many periods after the last of its work is completed.
pub const holdup_periods = 30

// Counts can stand in for timings if those show a queue this long, and move the backlog by no more
// than this factor.
const countable_queue = 5.0
const largest_miscount = 1.5

// Timings lag a backlog that's growing, but seldom by this factor.
const longest_lag = 4.0

// The last backlog that came with a timing, how much work a new item had to wait for, and the mean
// queue that the timing showed.
type TimedBacklog { reported: F64 = 0.0, to_serve: F64 = 0.0, queue: F64 = 0.0 }
  claim ranges.is_backlog(@reported) and 0.0 <= @to_serve <= 3e39

fn TimedBacklog.bears_out_counts(self) -> Bool {
  @queue >= max(countable_queue, @reported / longest_lag)
    and max(@reported, @to_serve) <= min(@reported, @to_serve) * largest_miscount
}

// How much work a new item has to wait for in a later backlog, which is taken to be off by as much.
fn TimedBacklog.to_serve_of(self, backlog: F64) -> F64 {
  proved require ranges.is_backlog(backlog)
  claim 0.0 <= result <= 4e39

  if backlog < @reported {
    backlog / @reported * @to_serve
  } else {
    backlog - @reported + @to_serve
  }
}

// What has been learned about a class.
type Model {
  forecast: Forecast,
  arrival_rate: Average = Average(),
  history: History = History(),
  // The history as it was when work was last completed.
  before_stall: History = History(),
  timed_backlog: TimedBacklog = TimedBacklog {},
}
  claim @forecast.is_in_range() and @arrival_rate.mean <= 1e26

// Work that was held up makes a class look slow, and only more work would show that it isn't. So a
// second model learns from all but that work, and takes over once the holdup is well past.
type Holdup { spared: Model, periods_left: Int }

pub type Predictor {
  pub readonly forecast: Forecast,
  // The last period's mean wait, which is none if nothing was completed.
  pub readonly measured_wait: F64? = none,
  // Whether the last period ended a stall by dropping all the work that was stuck.
  pub readonly has_dropped_stall: Bool = false,
  // Whether the last period completed work that was held up.
  pub readonly was_held_up: Bool = false,
  // This starts at the first report.
  stopwatch: Stopwatch? = none,
  // Whether the last period left work waiting, and completed none.
  was_stuck: Bool = false,
  model: Model,
  holdup: Holdup? = none,
}
  claim @forecast.is_in_range() and 0.0 <= (@measured_wait else 0.0) <= ranges.longest_measured

pub fn Predictor.new(unit: WeightUnit = :share) -> Predictor {
  forecast = Forecast { seconds: 1.0, work: 0.0, price: unknown_price, unit }
  Predictor { forecast, model: Model { forecast } }
}

pub fn Predictor.has_queue(self) -> Bool { @model.history.has_queue() }

pub fn Predictor.is_stalled(self) -> Bool { @model.history.is_stalled() }

pub fn Predictor.usual_wait(self) -> F64? { @model.history.usual_wait() }

pub fn Predictor.observe(edit self, period: Period) {
  proved require period.is_in_range()
  claim never panics
  claim identical(@forecast.seconds, period.seconds)

  var stopwatch = @stopwatch.take() else starting_stopwatch(period)
  if period.timing is :started { self = Predictor(@forecast.unit) }

  opening = stopwatch.backlog
  counted_wait = stopwatch.advance(period.seconds, period.completions, period.backlog)
  @stopwatch = stopwatch
  @measured_wait = counted_wait.map(counted => period.timed_wait else counted)
  @has_dropped_stall = @model.is_stall_dropped(period)

  @spare_from_holdup(period, opening)
  @model.observe(period, opening, @measured_wait)
  if edit @holdup is some(holdup) and holdup.periods_left > 0 {
    holdup.periods_left -= 1
  } else if @holdup.take() is some(ended) {
    @model.give_way_to(ended.spared)
  }

  @was_stuck = period.backlog > 0.0 and period.completions == 0.0
  @forecast = @model.forecast
}

// Work was held up if it waited far longer than usual, and either for over a period or through the
// end of one that completed nothing.
fn Predictor.spare_from_holdup(edit self, period: Period, opening: F64) {
  proved require period.is_in_range() and ranges.is_count(opening)
  claim if @holdup is some(holdup) { identical(holdup.spared.forecast.seconds, period.seconds) }

  usual = @holdup?.spared else @model
  @was_held_up = @measured_wait is some(wait)
    and wait > holdup_factor * (usual.history.usual_wait() else 0.0)
    and (wait > period.seconds or @was_stuck)
  if @was_held_up {
    var spared = usual
    spared.forget_stall()
    spared.forecast_work(period, opening)
    @holdup = Holdup { spared, periods_left: holdup_periods }
  } else if edit @holdup is some(holdup) {
    holdup.spared.observe(period, opening, @measured_wait)
  }
}

fn Model.give_way_to(edit self, take spared: Model) {
  // If the class has had no other work, its jobs may just be slow. The next ones will tell.
  if spared.history.is_empty() {
    spared.history.adopt_usual_wait(@history)
    spared.before_stall = spared.history
  }

  self = spared
}

fn Model.is_stall_dropped(self, period: Period) -> Bool {
  @history.is_stalled() and period.drops_all_earlier_work()
}

fn Model.forget_stall(edit self) {
  @history = @before_stall
  @forecast.price = @history.price(@forecast.unit)
}

// Takes a period, with the backlog at its start and the mean wait of any work that it completed.
fn Model.observe(edit self, period: Period, opening: F64, measured_wait: F64?) {
  proved require period.is_in_range() and ranges.is_count(opening)
  proved require 0.0 <= (measured_wait else 0.0) <= ranges.longest_measured
  claim never panics
  claim identical(@forecast.seconds, period.seconds)

  // A stall raises the price on a guess about the work that's stuck. If that work is all dropped,
  // so is the guess, or an idle class would hold weight by it for good.
  if @is_stall_dropped(period) { @forget_stall() }

  if period.timing is :skipped and not @timed_backlog.bears_out_counts() {
    return @pass_over(period, opening, measured_wait)
  }

  // Until some work has been seen, the forecast is a placeholder and not a prediction. Between
  // timings, it isn't judged by the counts.
  is_judged = not @history.is_empty() and period.timing is not :skipped
  predicted = if is_judged { some(@forecast.wait_at(period.weight)) } else { none }

  if @forecast.unit is :worker {
    @history.job_timer.observe(period, opening, measured_wait)
    if predicted is some(expected) and period.completions > 0.0 {
      @forecast.burstiness =
        next_burstiness(@forecast, @history.job_timer, period, opening, expected)
    }
  }

  @forecast_work(period, opening)
  if measured_wait is some(wait) {
    rate = period.completions / period.seconds
    proof product_grows(wait, rate, ranges.longest_measured, 1e26)
    if predicted is some(expected) { @correct(expected, wait, rate) }

    // By Little's law, the mean queue is the wait times the rate. But that leaves out the work
    // that's still waiting, which may be most of it.
    standing = min(min(opening, period.backlog), period.backlog_to_serve(opening))
    @history.add_work(period, wait, max(wait * rate, standing))
    @forecast.price = @history.price(@forecast.unit)
    @before_stall = @history
  } else {
    // A single item that has only just arrived says nothing about the service.
    queue = (opening + period.backlog) / 2.0
    if period.backlog > 0.0 and queue >= 1.0 {
      @history.add_stall(period, queue)
      @forecast.price = @history.price(@forecast.unit)
    }
  }
}

// Takes the traffic of a period and any time in service, but learns nothing from its counted wait,
// or from a stall that it ends.
fn Model.pass_over(edit self, period: Period, opening: F64, counted_wait: F64?) {
  proved require period.is_in_range() and ranges.is_count(opening)

  if @forecast.unit is :worker and period.service_time is not none {
    @before_stall.job_timer.observe(period, opening, counted_wait)
  }

  @forget_stall()
  @forecast_work(period, opening)
}

// The first report may come from a service that was already running. If so, its backlog is taken to
// have built up at the rate at which it's being served.
fn starting_stopwatch(first: Period) -> Stopwatch {
  proved require first.is_in_range()

  Period { seconds, arrivals, completions, backlog, .. } = first
  opening = max(backlog + completions - arrivals, 0.0)
  Stopwatch(opening, if completions > 0.0 { opening * seconds / completions } else { seconds })
}

fn Model.forecast_work(edit self, period: Period, opening: F64) {
  proved require period.is_in_range() and ranges.is_count(opening)

  @arrival_rate.add(period.kept_arrivals(opening) / period.seconds, period.seconds)
  @forecast.seconds = period.seconds
  @forecast.arrivals = @arrival_rate.mean * period.seconds

  if period.timing is :skipped {
    @forecast.work = @timed_backlog.to_serve_of(period.backlog) + @forecast.arrivals
    return
  }

  to_serve = period.backlog_to_serve(opening)
  @forecast.work = to_serve + @forecast.arrivals
  if period.completions > 0.0 and period.timed_wait is some(wait) {
    queue = wait * period.completions / period.seconds
    @timed_backlog = TimedBacklog { reported: period.backlog, to_serve, queue }
  }
}

// Moves the correction until the predictions are right on average.
fn Model.correct(edit self, predicted: F64, measured: F64, completion_rate: F64) {
  proved require @forecast.unit is :worker or ranges.is_predicted(predicted)
  proved require 0.0 <= measured <= ranges.longest_measured and 0.0 <= completion_rate <= 1e26

  // If next to no queueing was predicted, the error says nothing about how to scale it.
  if predicted < @forecast.best_wait() { return }

  // One surprise, such as the start of an overload, counts as at most three times the prediction.
  error = min((measured - predicted) / predicted, 2.0)

  // While the queue is nearly empty, a large relative error is mostly chance.
  trust = min(max(predicted, measured) * completion_rate, 1.0)
  correction = @forecast.correction * (1.0 + correction_gain * trust * error)
  @forecast.correction = correction.clamp(1.0 / largest_correction, largest_correction)
}
