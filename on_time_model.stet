// Measures the part of one class's jobs that are on time, and learns how that depends on its
// weight. Times are in seconds.

import ./long_jobs { LongJobs }
import ./on_time { OnTimeForecast }
import ./predictor { Average, Period, Predictor, WeightUnit }

// Counts alone may not show how long a job takes, so the headroom starts as this part of the
// class's first weight.
const untimed_headroom = 0.15

// For workers it starts as at least this many, however short their jobs seem.
const fewest_workers = 0.1

// It stays above this part of what random traffic would need, so that after any length of calm, a
// few periods of misses can bring it back.
const thinnest_headroom = 0.02

// Misses count for up to this much extra, so that a goal with no margin is met more often than not.
const caution = 0.25

// The headroom rests on about this many missed jobs, or periods if that's more.
const remembered_misses = 30.0
const remembered_periods = 20.0

// However rare misses are, they're forgotten in about this many periods.
const longest_memory = 100.0

// With no misses to go by, the first guess counts as this many.
const first_misses = 1.5

// One period moves the logarithm of the headroom by at most this.
const largest_step = 0.5

// How much of the earlier misses is kept at each period that has any, in telling what kind they
// are.
const drop_memory = 0.8

// With a short queue, each period counts for this part of the price.
const price_gain = 0.03

// A queue that stays this long counts for a quarter of the price, and a longer one for up to all.
const telling_queue = 8.0

// The jobs that were completed or dropped in one period.
pub data Finished { on_time: F64, late: F64, dropped: F64 }

pub fn Finished.missed(self) -> F64 { @late + @dropped }
pub fn Finished.count(self) -> F64 { @on_time + @missed() }

// This is none if no job finished.
pub fn Finished.part_on_time(self) -> F64? {
  if @count() > 0.0 { @on_time / @count() } else { none }
}

pub type OnTimeModel {
  pub readonly forecast: OnTimeForecast,
  first_weight: F64,
  arrival_rate: Average = Average(),
  // How many periods have completed any jobs.
  periods: F64 = 0.0,
  // The jobs that the headroom was learned from, with older ones counting for less.
  missed: F64 = 0.0,
  finished: F64 = 0.0,
  // The last few periods that had any misses.
  recent_late: F64 = 0.0,
  recent_dropped: F64 = 0.0,
  // The arrival rate when jobs were last completed, and the headroom for random traffic at it.
  working_rate: F64 = 0.0,
  random_headroom: F64 = 0.0,
  // This is only used for shares.
  share_price: F64 = 0.0,
  // This is only used for workers.
  long_jobs: LongJobs = LongJobs(),
}

pub fn OnTimeModel.new(deadline: F64, first_weight: Int) -> OnTimeModel {
  OnTimeModel { forecast: OnTimeForecast { deadline }, first_weight: F64(first_weight) }
}

// The part of its jobs that the class has lately missed, if it has finished any.
pub fn OnTimeModel.usually_missed(self) -> F64? {
  if @finished == 0.0 { return none }
  @forecast.too_long + (1.0 - @forecast.too_long) * @missed / @finished
}

// Whether the class has had enough work to tell what's usual for it.
pub fn OnTimeModel.is_settled(self) -> Bool { @periods >= remembered_periods }

// Takes a period that `waits` has already observed.
pub fn OnTimeModel.observe(edit self, period: Period, finished: Finished, waits: Predictor) {
  proved require period.is_in_range()

  var avoidable = finished
  if waits.forecast.unit is :worker and period.completions > 0.0 {
    avoidable.late -= @long_jobs.observe(period, finished.late, @forecast.deadline, waits.forecast)
  }

  if @forecast.headroom > 0.0 and avoidable.count() > 0.0 { @correct(period, avoidable) }
  if avoidable.missed() > 0.0 { @learn_drop_share(avoidable) }

  longest_wait = overruled_wait(period, finished, @forecast.deadline, waits) else F64.infinity()
  if waits.forecast.unit is :worker {
    @forecast.price = min(waits.forecast.price, longest_wait)
    @forecast.fixed_wait = @forecast.price

    // Jobs that are stuck are in no late count yet.
    stuck = if waits.is_stalled() { 1.0 - @forecast.deadline / @forecast.price } else { 0.0 }
    @forecast.too_long = max(@long_jobs.part(), stuck)
  } else {
    if waits.measured_wait is some(wait) { @learn_share_price(period, min(wait, longest_wait)) }
    @forecast.price = if waits.is_stalled() {
      max(@share_price, waits.forecast.price)
    } else {
      @share_price
    }
  }

  @forecast_work(period, waits)
  if period.completions > 0.0 {
    @forecast.backlog = min(@forecast.backlog, longest_wait * period.completions / period.seconds)
    @working_rate = @arrival_rate.mean
  }

  @scale_headroom(period, waits.forecast.unit)
  if @periods == 0.0 and finished.count() > 0.0 { @guess_headroom(period, waits.forecast.unit) }
  if period.completions > 0.0 { @periods += 1.0 }
}

// Takes only the traffic of a period, and learns nothing from how it was served.
pub fn OnTimeModel.forecast_work(edit self, period: Period, waits: Predictor) {
  proved require period.is_in_range()

  @arrival_rate.add(period.arrivals / period.seconds, period.seconds)
  @forecast.seconds = period.seconds
  @forecast.arrivals = @arrival_rate.mean * period.seconds
  @forecast.backlog = waits.forecast.work - waits.forecast.arrivals
}

// Without timings, a batch that every report catches looks like a long queue. If that would have
// made most jobs late, and it didn't, their mean wait is taken to be well within the deadline.
fn overruled_wait(period: Period, finished: Finished, deadline: F64, waits: Predictor) -> F64? {
  // The number of busy workers varies by chance, and so does the wait that's counted from it.
  doubt = min(waits.forecast.fixed_wait(), deadline)
  is_overruled = period.timed_wait is none
    and finished.late < finished.on_time
    and waits.measured_wait is some(wait)
    and wait > deadline + doubt
  if is_overruled { deadline / 3.0 } else { none }
}

// Moves the headroom until as many jobs are missed as were predicted. It leaves out jobs that are
// too long, or they'd draw ever more workers.
fn OnTimeModel.correct(edit self, period: Period, finished: Finished) {
  forecast = OnTimeForecast { ..@forecast, too_long: 0.0 }

  // Misses say nothing about chance if the weight couldn't even keep up.
  spare = F64(period.weight) - forecast.weight_for(1.0)
  if spare <= 0.0 { return }

  predicted = forecast.missed_at(period.weight)
  expected = predicted * finished.count()
  missed = finished.missed() * (1.0 + caution * (1.0 - predicted))
  window = max(remembered_misses, remembered_periods * expected)

  // The past says little about the headroom if nearly every job was missed.
  variance = if @finished > 0.0 { @missed * (1.0 - @missed / @finished) } else { 0.0 }
  known = first_misses + min(variance, window)
  surprise = ((known + missed) / (known + expected)).ln()

  // The rarer the misses, the less headroom it takes to change them by a given factor.
  rarity = -((@missed + expected + missed) / (@finished + finished.count())).ln()
  step = (surprise / max(rarity, 1.0)).clamp(-largest_step, largest_step)

  // A headroom that already predicts most jobs to be missed would only wind up.
  @forecast.headroom = min(@forecast.headroom * step.exp(), max(@forecast.headroom, 2.0 * spare))

  kept = 1.0 - max(expected / window, 1.0 / longest_memory)
  @missed = @missed * kept + finished.missed()
  @finished = @finished * kept + finished.count()
}

fn OnTimeModel.learn_drop_share(edit self, finished: Finished) {
  @recent_late = @recent_late * drop_memory + finished.late
  @recent_dropped = @recent_dropped * drop_memory + finished.dropped
  @forecast.drop_share = @recent_dropped / (@recent_dropped + @recent_late)
}

// The price for waits follows each period closely, so it drops by half whenever even traffic stops
// queueing, and to nothing when counts catch no queue. This one holds to what a queue last showed.
fn OnTimeModel.learn_share_price(edit self, period: Period, wait: F64) {
  rate = period.completions / period.seconds
  queue = wait * rate
  seen = F64(period.weight) * queue / (queue + 1.0) / rate

  standing = min(queue, min(@forecast.backlog, period.backlog))
  telling = standing / (standing + telling_queue)
  gain = max(max(1.0 / (@periods + 1.0), price_gain), telling * telling)
  @share_price += gain * (seen - @share_price)
}

// Keeps the headroom in proportion as the jobs and the service change.
fn OnTimeModel.scale_headroom(edit self, period: Period, unit: WeightUnit) {
  before = replace(edit @random_headroom, match unit {
    :share => @share_price / @forecast.deadline
    :worker => random_workers(@forecast.price, @working_rate, @forecast.deadline)
  })

  if shows_job_time(period, unit) and before > 0.0 {
    @forecast.headroom *= @random_headroom / before
  }

  if @periods > 0.0 {
    @forecast.headroom = max(@forecast.headroom, thinnest_headroom * @random_headroom)
  }
}

// Makes a first guess, unless drops have already raised the headroom above it.
fn OnTimeModel.guess_headroom(edit self, period: Period, unit: WeightUnit) {
  jobs = max(period.completions, 1.0)
  guess = if shows_job_time(period, unit) and @random_headroom > 0.0 {
    // A rare class starts at half, since it would take long to show that it needs less.
    (1.0 - 0.5 / jobs.sqrt()) * @random_headroom
  } else {
    // The jobs can't have taken longer than the period, so a long deadline calls for less.
    @first_weight * min(period.seconds / jobs / @forecast.deadline, untimed_headroom)
  }

  @forecast.headroom = max(@forecast.headroom, guess)
}

fn shows_job_time(period: Period, unit: WeightUnit) -> Bool {
  unit is :worker or period.timed_wait is not none
}

// The headroom that random arrivals and job times call for. Each spare worker makes a queue less
// likely, and works one off sooner.
fn random_workers(job: F64, rate: F64, deadline: F64) -> F64 {
  less_likely = 1.0 / (0.6 * (job * rate).sqrt() + 0.1)
  sooner = max(deadline / job - 1.0, 0.0)
  max(1.0 / (less_likely + sooner), fewest_workers)
}
