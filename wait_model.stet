// Learns how one class's wait depends on its weight. Times are in seconds.

import ./average { Average }
import ./forecast { Forecast, WeightUnit, largest_correction }
import ./history { History, unknown_price }
import ./period { Period }
import ./ranges { product_grows }
import ./workers { next_burstiness }

// The share of each period's prediction error that goes into the correction.
const correction_gain = 0.1

// Counts can stand in for timings if those show a queue this long, and move the backlog by no more
// than this factor.
const countable_queue = 5.0
const largest_miscount = 1.5

// Timings lag a backlog that's growing, but seldom by this factor.
const longest_lag = 4.0

// The last backlog that came with a timing, how much work a new item had to wait for, and the mean
// queue that the timing showed.
type TimedBacklog { reported: F64 = 0.0, to_serve: F64 = 0.0, queue: F64 = 0.0 }
  claim ranges.is_backlog(@reported) and 0.0 <= @to_serve <= 3e39

fn TimedBacklog.bears_out_counts(self) -> Bool {
  @queue >= max(countable_queue, @reported / longest_lag)
    and max(@reported, @to_serve) <= min(@reported, @to_serve) * largest_miscount
}

// How much work a new item has to wait for in a later backlog, which is taken to be off by as much.
fn TimedBacklog.to_serve_of(self, backlog: F64) -> F64 {
  proved require ranges.is_backlog(backlog)
  claim 0.0 <= result <= 4e39

  if backlog < @reported {
    backlog / @reported * @to_serve
  } else {
    backlog - @reported + @to_serve
  }
}

pub type WaitModel {
  pub readonly forecast: Forecast,
  pub readonly history: History = History(),
  // The history as it was when work was last completed.
  before_stall: History = History(),
  arrival_rate: Average = Average(),
  timed_backlog: TimedBacklog = TimedBacklog {},
}
  claim @forecast.is_in_range() and @arrival_rate.mean <= 1e26

pub fn WaitModel.new(unit: WeightUnit) -> WaitModel {
  WaitModel { forecast: Forecast { seconds: 1.0, work: 0.0, price: unknown_price, unit } }
}

// Takes a period, with the backlog at its start and the mean wait of any work that it completed.
pub fn WaitModel.observe(edit self, period: Period, opening: F64, measured_wait: F64?) {
  proved require period.is_in_range() and ranges.is_count(opening)
  proved require 0.0 <= (measured_wait else 0.0) <= ranges.longest_measured
  claim never panics
  claim identical(@forecast.seconds, period.seconds)

  if period.timing is :skipped and not @timed_backlog.bears_out_counts() {
    return @observe_between_timings(period, opening, measured_wait)
  }

  if @is_stall_dropped(period) { @forget_stall() }

  // The period is judged by the forecast that was made for it, so these come before the next one.
  predicted = @prediction_for(period)
  if @forecast.unit is :worker { @observe_workers(period, opening, measured_wait, predicted) }

  @forecast_work(period, opening)
  if measured_wait is some(wait) {
    @learn_from_work(period, opening, wait, predicted)
  } else {
    @learn_from_stall(period, opening)
  }
}

// Takes only the traffic of a period, and learns nothing from how it was served, or from a stall
// that it ends.
pub fn WaitModel.pass_over(edit self, period: Period, opening: F64) {
  proved require period.is_in_range() and ranges.is_count(opening)

  @forget_stall()
  @forecast_work(period, opening)
}

// Takes over from this model with one that was `spared` a holdup.
pub fn WaitModel.give_way_to(edit self, take spared: WaitModel) {
  // If the class has had no other work, its jobs may just be slow. The next ones will tell.
  if spared.history.is_empty() {
    spared.history.adopt_usual_wait(@history)
    spared.before_stall = spared.history
  }

  self = spared
}

// A stall raises the price on a guess about the work that's stuck. If that work is all dropped, so
// is the guess, or an idle class would hold weight by it for good.
pub fn WaitModel.is_stall_dropped(self, period: Period) -> Bool {
  @history.is_stalled() and period.drops_all_earlier_work()
}

fn WaitModel.forget_stall(edit self) {
  @history = @before_stall
  @forecast.price = @history.price(@forecast.unit)
}

// A wait that's counted between timings teaches nothing, but a time in service still does.
fn WaitModel.observe_between_timings(edit self, period: Period, opening: F64, counted_wait: F64?) {
  proved require period.is_in_range() and ranges.is_count(opening)

  if @forecast.unit is :worker and period.service_time is not none {
    @before_stall.job_timer.observe(period, opening, counted_wait)
  }

  @pass_over(period, opening)
}

// The wait that the period is judged against. Until some work has been seen, the forecast is a
// placeholder and not a prediction. Between timings, it isn't judged by the counts.
fn WaitModel.prediction_for(self, period: Period) -> F64? {
  if @history.is_empty() or period.timing is :skipped { return none }
  @forecast.wait_at(period.weight)
}

fn WaitModel.observe_workers(
  edit self,
  period: Period,
  opening: F64,
  measured_wait: F64?,
  predicted: F64?,
) {
  proved require period.is_in_range() and ranges.is_count(opening)

  @history.job_timer.observe(period, opening, measured_wait)
  if predicted is some(expected) and period.completions > 0.0 {
    @forecast.burstiness = next_burstiness(@forecast, @history.job_timer, period, opening, expected)
  }
}

fn WaitModel.forecast_work(edit self, period: Period, opening: F64) {
  proved require period.is_in_range() and ranges.is_count(opening)

  @arrival_rate.add(period.kept_arrivals(opening) / period.seconds, period.seconds)
  @forecast.seconds = period.seconds
  @forecast.arrivals = @arrival_rate.mean * period.seconds

  if period.timing is :skipped {
    @forecast.work = @timed_backlog.to_serve_of(period.backlog) + @forecast.arrivals
    return
  }

  to_serve = period.backlog_to_serve(opening)
  @forecast.work = to_serve + @forecast.arrivals
  if period.completions > 0.0 and period.timed_wait is some(wait) {
    queue = wait * period.completions / period.seconds
    @timed_backlog = TimedBacklog { reported: period.backlog, to_serve, queue }
  }
}

// Takes a period that completed work, with that work's mean wait.
fn WaitModel.learn_from_work(edit self, period: Period, opening: F64, wait: F64, predicted: F64?) {
  proved require period.is_in_range() and ranges.is_count(opening)
  proved require 0.0 <= wait <= ranges.longest_measured
  proved require if predicted is some(expected) {
    @forecast.unit is :worker or ranges.is_predicted(expected)
  }

  rate = period.completions / period.seconds
  proof product_grows(wait, rate, ranges.longest_measured, 1e26)

  // This goes by the price that made the prediction.
  if predicted is some(expected) { @correct(expected, wait, rate) }

  // By Little's law, the mean queue is the wait times the rate. But that leaves out the work that's
  // still waiting, which may be most of it.
  standing = min(min(opening, period.backlog), period.backlog_to_serve(opening))
  @history.add_work(period, wait, max(wait * rate, standing))
  @forecast.price = @history.price(@forecast.unit)
  @before_stall = @history
}

// Takes a period that completed nothing.
fn WaitModel.learn_from_stall(edit self, period: Period, opening: F64) {
  proved require period.is_in_range() and ranges.is_count(opening)

  // A single item that has only just arrived says nothing about the service.
  queue = (opening + period.backlog) / 2.0
  if period.backlog > 0.0 and queue >= 1.0 {
    @history.add_stall(period, queue)
    @forecast.price = @history.price(@forecast.unit)
  }
}

// Moves the correction until the predictions are right on average.
fn WaitModel.correct(edit self, predicted: F64, measured: F64, completion_rate: F64) {
  proved require @forecast.unit is :worker or ranges.is_predicted(predicted)
  proved require 0.0 <= measured <= ranges.longest_measured and 0.0 <= completion_rate <= 1e26

  // If next to no queueing was predicted, the error says nothing about how to scale it.
  if predicted < @forecast.best_wait() { return }

  // One surprise, such as the start of an overload, counts as at most three times the prediction.
  error = min((measured - predicted) / predicted, 2.0)

  // While the queue is nearly empty, a large relative error is mostly chance.
  trust = min(max(predicted, measured) * completion_rate, 1.0)
  correction = @forecast.correction * (1.0 + correction_gain * trust * error)
  @forecast.correction = correction.clamp(1.0 / largest_correction, largest_correction)
}
