// Measures the part of one class's jobs that are on time, and learns how that depends on its
// weight. Times are in seconds.

import ./average { Average }
import ./long_jobs { LongJobs }
import ./on_time { OnTimeForecast }
import ./period { Finished, Period }
import ./predictor { Predictor }
import ./slowest_job { SlowestJob }
import ./untimed_guess { UntimedGuess }

// Random traffic is taken to need at least this much, however short its jobs seem.
const least_headroom = 0.1

// It stays above this part of what random traffic would need, so that after any length of calm, a
// few periods of misses can bring it back.
const thinnest_headroom = 0.02

// With shares, it only follows the price while it's under this many times that need.
const widest_headroom = 20.0

// Misses count for up to this much extra, so that a goal with no margin is met more often than not.
const caution = 0.25

// The headroom rests on about this many missed jobs, or periods if that's more.
const remembered_misses = 50.0
const remembered_periods = 40.0

// It takes this many periods of work to tell what's usual for a class.
const settling_periods = 20.0

// However rare misses are, they're forgotten in about this many periods.
const longest_memory = 100.0

// With no misses to go by, the first guess counts as this many.
const first_misses = 1.5

// One period moves the logarithm of the headroom by at most this.
const largest_step = 0.5

// How much of the earlier misses is kept at each period that has any, in telling what kind they
// are.
const drop_memory = 0.8

// With a short queue, each period counts for this part of the price.
const price_gain = 0.03

// A queue that stays this long counts for a quarter of the price, and a longer one for up to all.
const telling_queue = 8.0

// This many jobs seldom seem quicker by this factor unless the service has changed.
const telling_jobs = 10.0
const largest_drift = 3.0

// A mean queue is seldom this many times as long as a report's backlog by chance.
const hidden_queue = 6.0

pub type OnTimeModel {
  pub readonly forecast: OnTimeForecast,
  guess: UntimedGuess,
  arrival_rate: Average = Average(),
  // How many periods have completed any jobs.
  periods: F64 = 0.0,
  // The jobs that the headroom was learned from, with older ones counting for less.
  missed: F64 = 0.0,
  finished: F64 = 0.0,
  // The last few periods that had any misses.
  recent_late: F64 = 0.0,
  recent_dropped: F64 = 0.0,
  // These are only used for shares.
  share_price: F64 = 0.0,
  slowest_job: SlowestJob = SlowestJob(),
  // These are only used for workers.
  long_jobs: LongJobs = LongJobs(),
  allows_for_no_queue: Bool = false,
  // The arrival rate when jobs were last completed.
  working_rate: F64 = 0.0,
}

// What a period showed about the headroom, in terms that are the same for shares and workers.
data Evidence {
  // What random arrivals and job times would now call for.
  random_headroom: F64,
  // Whether the period showed how long jobs take.
  shows_job_time: Bool,
  // Whether the headroom should change by the same factor as what random traffic calls for.
  is_in_proportion: Bool,
}

pub fn OnTimeModel.new(deadline: F64, first_weight: Int) -> OnTimeModel {
  OnTimeModel { forecast: OnTimeForecast { deadline }, guess: UntimedGuess(first_weight) }
}

// A model of the same class that has learned nothing.
pub fn OnTimeModel.restarted(self) -> OnTimeModel {
  var guess = copy @guess
  guess.forget()
  OnTimeModel { forecast: OnTimeForecast { deadline: @forecast.deadline }, guess }
}

// All of it but the first weight.
pub spec fn OnTimeModel.learned(self) -> OnTimeModel {
  OnTimeModel { ..self, guess: @guess.learned() }
}

pub fn OnTimeModel.set_first_weight(edit self, weight: Int) { @guess.set_first_weight(weight) }

// The part of its jobs that the class has lately missed, if it has finished any.
pub fn OnTimeModel.usually_missed(self) -> F64? {
  if @finished == 0.0 { return none }
  @forecast.too_long + (1.0 - @forecast.too_long) * @missed / @finished
}

pub fn OnTimeModel.is_settled(self) -> Bool { @periods >= settling_periods }

// Takes a period that `waits` has already observed. Each step needs the one before it:
//
// 1. The headroom is fitted to the current total.
// 2. The misses correct it. They're judged by the forecast that was made for this period, so
//    nothing else in that may have changed yet.
// 3. The service and the traffic are learned, which makes the forecast for the next period.
// 4. The headroom is settled in the light of those.
pub fn OnTimeModel.observe(edit self, period: Period, finished: Finished, waits: Predictor) {
  proved require period.is_in_range()

  fitted = @fit_headroom()
  evidence = match waits.forecast.unit {
    :share => {
      @correct(period, finished)
      @learn_with_shares(period, finished, waits)
    }
    :worker => {
      avoidable = @without_long_jobs(period, finished, waits)
      @correct(period, avoidable)
      @learn_with_workers(period, finished, avoidable, waits)
    }
  }

  @settle_headroom(period, finished, evidence, fitted)
}

// Takes a period whose shares were far too few for any job to be on time. Its misses say nothing
// about the headroom, so it has all of `observe`'s steps but the second.
pub fn OnTimeModel.observe_hopeless(
  edit self,
  period: Period,
  finished: Finished,
  waits: Predictor,
) {
  proved require period.is_in_range()

  fitted = @fit_headroom()
  evidence = @learn_with_shares(period, finished, waits)
  @settle_headroom(period, finished, evidence, fitted)
}

// Takes only the traffic of a period, and learns nothing from how it was served.
pub fn OnTimeModel.forecast_work(edit self, period: Period, waits: Predictor) {
  proved require period.is_in_range()

  @arrival_rate.add(period.arrivals / period.seconds, period.seconds)
  @forecast.seconds = period.seconds
  @forecast.arrivals = @arrival_rate.mean * period.seconds
  @forecast.backlog = waits.forecast.work - waits.forecast.arrivals
}

// Returns the new headroom.
fn OnTimeModel.fit_headroom(edit self) -> F64 {
  @forecast.headroom = @guess.fit(@forecast.headroom, has_missed_none: @missed == 0.0)
  @forecast.headroom
}

// Counts the late jobs that would have been late with no queue, and returns the other jobs.
fn OnTimeModel.without_long_jobs(
  edit self,
  period: Period,
  finished: Finished,
  waits: Predictor,
) -> Finished {
  if period.completions == 0.0 { return finished }
  long = @long_jobs.observe(period, finished.late, @forecast.deadline, waits.forecast)
  Finished { ..finished, late: finished.late - long }
}

// Moves the headroom until as many jobs are missed as were predicted. It leaves out jobs that are
// too long, or they'd draw ever more workers.
fn OnTimeModel.correct(edit self, period: Period, finished: Finished) {
  if not (@forecast.headroom > 0.0 and finished.count() > 0.0) { return }
  forecast = OnTimeForecast { ..@forecast, too_long: 0.0, most_against_chance: F64.infinity() }

  // Misses say nothing about chance if the weight couldn't even keep up.
  spare = F64(period.weight) - forecast.weight_for(1.0)
  if spare <= 0.0 { return }

  predicted = forecast.missed_at(period.weight)
  expected = predicted * finished.count()
  missed = finished.missed() * (1.0 + caution * (1.0 - predicted))
  window = max(remembered_misses, remembered_periods * expected)

  // The past says little about the headroom if nearly every job was missed.
  variance = if @finished > 0.0 { @missed * (1.0 - @missed / @finished) } else { 0.0 }

  // A burst of misses has to be made up for in full before the headroom comes down again.
  known = first_misses + if missed > expected { min(variance, window) } else { variance }
  surprise = ((known + missed) / (known + expected)).ln()

  // The rarer the misses, the less headroom it takes to change them by a given factor.
  rarity = -((@missed + expected + missed) / (@finished + finished.count())).ln()
  step = (surprise / max(rarity, 1.0)).clamp(-largest_step, largest_step)

  // No headroom predicts that every job is missed, so it would wind up for as long as they are.
  most = max(@forecast.headroom, 2.0 * spare / rarity.clamp(0.1, 1.0))
  @forecast.headroom = min(@forecast.headroom * step.exp(), most)

  kept = 1.0 - max(expected / max(window, variance), 1.0 / longest_memory)
  @missed = @missed * kept + finished.missed()
  @finished = @finished * kept + finished.count()
}

fn OnTimeModel.learn_with_shares(
  edit self,
  period: Period,
  finished: Finished,
  waits: Predictor,
) -> Evidence {
  proved require period.is_in_range()

  @learn_drop_share(finished)
  @slowest_job.observe(period, finished.missed(), @forecast.deadline)
  @forecast.most_against_chance = @slowest_job.enough_weight()

  // The price goes by the last period's backlog, so it comes before the traffic.
  is_batch = is_caught_batch(period, finished, @forecast.deadline, waits)
  @learn_share_price(period, waits, is_batch)
  @learn_traffic(period, waits, is_batch)

  // A price near 0 is no measure of the headroom, and may grow by any factor.
  is_timed = period.timed_wait is not none
  Evidence {
    random_headroom: @share_price / @forecast.deadline,
    shows_job_time: is_timed,
    is_in_proportion: is_timed and @forecast.headroom < widest_headroom * @forecast.random_headroom,
  }
}

// The price for waits follows each period closely, so it drops by half whenever even traffic stops
// queueing, and to nothing when counts catch no queue. This one holds to what a queue last showed.
fn OnTimeModel.learn_share_price(edit self, period: Period, waits: Predictor, is_batch: Bool) {
  if period.timing is not :skipped and waits.measured_wait is some(measured) {
    wait = if is_batch { 0.0 } else { measured }
    rate = period.completions / period.seconds
    queue = wait * rate
    var busy = queue / (queue + 1.0)

    // A queue that the reports missed is a batch, which is done in twice its mean wait.
    if queue > hidden_queue * (period.backlog + 1.0) {
      busy = min(busy, 2.0 * wait / period.seconds)
    }

    standing = min(queue, min(@forecast.backlog, period.backlog))
    telling = standing / (standing + telling_queue)
    gain = max(max(1.0 / (@periods + 1.0), price_gain), telling * telling)
    @share_price += gain * (F64(period.weight) * busy / rate - @share_price)

    // Jobs take no longer than they wait, or than the time between them.
    if period.completions >= telling_jobs {
      longest_job = min(period.timed_wait else F64.infinity(), 1.0 / rate)
      @share_price = min(@share_price, largest_drift * F64(period.weight) * longest_job)
    }
  }

  @forecast.price = max(@share_price, if waits.is_stalled() { waits.forecast.price } else { 0.0 })
}

// `avoidable` is what's left of `finished` without its long jobs.
fn OnTimeModel.learn_with_workers(
  edit self,
  period: Period,
  finished: Finished,
  avoidable: Finished,
  waits: Predictor,
) -> Evidence {
  proved require period.is_in_range()

  // This goes by the earlier periods' job time and rate, so it comes before those are learned.
  if finished.dropped > 0.0 { @allow_for_no_queue(period) }

  @learn_drop_share(avoidable)
  is_batch = is_caught_batch(period, finished, @forecast.deadline, waits)
  @learn_job_time(waits, is_batch)
  @learn_traffic(period, waits, is_batch)
  if period.completions > 0.0 { @working_rate = @arrival_rate.mean }

  Evidence {
    random_headroom: random_workers(@forecast.price, @working_rate, @forecast.deadline),
    shows_job_time: true,
    is_in_proportion: true,
  }
}

// The first guess counts on a queue for jobs to wait in. If drops leave none, that guess
// is far too low, and rare misses would take long to show by how much.
fn OnTimeModel.allow_for_no_queue(edit self, period: Period) {
  if @allows_for_no_queue or @periods == 0.0 or period.backlog > F64(period.weight) { return }
  @allows_for_no_queue = true
  job = @forecast.fixed_wait
  @forecast.headroom = max(@forecast.headroom, random_workers(job, @working_rate, deadline: job))
}

fn OnTimeModel.learn_job_time(edit self, waits: Predictor, is_batch: Bool) {
  // A batch that's caught makes every worker look busy all the time.
  job = min(waits.forecast.price, if is_batch { @forecast.deadline / 3.0 } else { F64.infinity() })
  @forecast.price = job
  @forecast.fixed_wait = job

  // Jobs that are stuck are in no late count yet.
  stuck = if waits.is_stalled() { 1.0 - @forecast.deadline / job } else { 0.0 }
  @forecast.too_long = max(@long_jobs.part(), stuck)
}

// The headroom that random arrivals and job times call for. Each spare worker makes a queue less
// likely, and works one off sooner.
fn random_workers(job: F64, rate: F64, deadline: F64) -> F64 {
  less_likely = 1.0 / (0.6 * (job * rate).sqrt() + 0.1)
  sooner = max(deadline / job - 1.0, 0.0)
  max(1.0 / (less_likely + sooner), least_headroom)
}

fn OnTimeModel.learn_drop_share(edit self, finished: Finished) {
  if finished.missed() > 0.0 {
    @recent_late = @recent_late * drop_memory + finished.late
    @recent_dropped = @recent_dropped * drop_memory + finished.dropped
    @forecast.drop_share = @recent_dropped / (@recent_dropped + @recent_late)
  }
}

// Without timings, a batch that every report catches looks like a long queue. But that would have
// made most jobs late.
fn is_caught_batch(period: Period, finished: Finished, deadline: F64, waits: Predictor) -> Bool {
  // The number of busy workers varies by chance, and so does the wait that's counted from it.
  doubt = min(waits.forecast.fixed_wait(), deadline)
  period.timed_wait is none
    and finished.late < finished.on_time
    and waits.measured_wait is some(wait)
    and wait > deadline + doubt
}

fn OnTimeModel.learn_traffic(edit self, period: Period, waits: Predictor, is_batch: Bool) {
  proved require period.is_in_range()

  @forecast_work(period, waits)
  if is_batch { @forecast.backlog = 0.0 }
}

// Ends a period that began with the `fitted` headroom.
fn OnTimeModel.settle_headroom(
  edit self,
  period: Period,
  finished: Finished,
  evidence: Evidence,
  fitted: F64,
) {
  @scale_headroom(evidence)

  // An earlier guess gives way to what the period showed, before any new one is made.
  if evidence.shows_job_time {
    @guess.forget()
  } else if @forecast.headroom < fitted {
    @guess.lower_to(@forecast.headroom)
  }

  if @periods == 0.0 and finished.count() > 0.0 { @start_headroom(period, evidence) }

  // This comes last, since the steps above tell the class's first jobs by it.
  if period.completions > 0.0 { @periods += 1.0 }
}

// Keeps the headroom in proportion as the jobs and the service change.
fn OnTimeModel.scale_headroom(edit self, evidence: Evidence) {
  before = replace(edit @forecast.random_headroom, evidence.random_headroom)
  if evidence.is_in_proportion and before > 0.0 {
    @forecast.headroom *= @forecast.random_headroom / before
  }

  if @periods > 0.0 {
    least = thinnest_headroom * max(@forecast.random_headroom, least_headroom)
    @forecast.headroom = max(@forecast.headroom, least)
  }
}

// Makes a first estimate, unless drops have already raised the headroom above it.
fn OnTimeModel.start_headroom(edit self, period: Period, evidence: Evidence) {
  first = if evidence.shows_job_time and evidence.random_headroom > 0.0 {
    // A rare class starts at half, since it would take long to show that it needs less.
    (1.0 - 0.5 / max(period.completions, 1.0).sqrt()) * evidence.random_headroom
  } else {
    @guess.make(period, @forecast.deadline)
  }

  @forecast.headroom = max(@forecast.headroom, first)
}
