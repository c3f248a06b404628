import random
import ./history { unknown_price }

// A period of two seconds at a weight of 50.
fn period(arrivals: F64, completions: F64, backlog: F64, timed_wait: F64? = none) -> Period {
  Period { seconds: 2.0, weight: 50, arrivals, completions, backlog, timed_wait }
}

fn after(periods: [Period]) -> Predictor {
  var predictor = Predictor()
  for one in periods { predictor.observe(one) }
  predictor
}

test "a wait is measured from the counts, unless the caller timed it" {
  expect after([period(200.0, 200.0, 300.0)]).measured_wait == 3.0
  expect after([period(0.0, 0.0, 0.0), period(400.0, 200.0, 200.0)]).measured_wait == 0.5
  expect after([period(200.0, 200.0, 300.0, 0.25)]).measured_wait == 0.25
  expect after([period(200.0, 0.0, 300.0, 0.25)]).measured_wait is none
}

test "a backlog that's stalled in the first report is taken to have built up over one period" {
  expect after([period(0.0, 0.0, 100.0), period(0.0, 100.0, 0.0)]).measured_wait == 4.0
}

test "a steady class is predicted to keep its wait, whether its queue is long or short" {
  backlog = each(1.0, 30.0, 5000.0)
  forecast = after(List.filled(5, period(200.0, 200.0, backlog))).forecast
  expect forecast.wait_at(50).is_near(backlog / 100.0, 1e-9)
}

test "under a long backlog, twice the weight serves twice the work" {
  // Of 10,200 items, 400 are served, and the rest would take 49 seconds at that rate.
  expect after([period(200.0, 200.0, 10_000.0)]).forecast.wait_at(100).is_near(49.0, 0.01)
}

test "a stalled class looks slower and slower, and soon recovers" {
  stall = List.filled(500, period(0.0, 0.0, 5.0))
  long_wait = after(stall).forecast.wait_at(50)
  expect 10.0 < after(stall[..3]).forecast.wait_at(50) < long_wait
  expect long_wait.is_finite()
  expect after(stall + [period(200.0, 200.0, 5.0)]).forecast.wait_at(50) < 0.5
}

test "neither a quiet period nor one new item changes what was learned" {
  busy = period(200.0, 200.0, 0.0, 0.1)
  price = after([busy]).forecast.price
  expect after([busy, period(0.0, 0.0, 0.0), period(1.0, 0.0, 1.0)]).forecast.price == price
}

test "quick completions don't hide a backlog that's being passed over" {
  expect after([period(200.0, 200.0, 1000.0, 0.0)]).forecast.wait_at(50) > 9.0
}

test "a very short period doesn't pass for a flood of arrivals" {
  steady = List.filled(5, period(200.0, 200.0, 100.0))
  blink = Period { ..period(1.0, 1.0, 100.0), seconds: 1e-6 }
  expect after(steady + [blink, steady[0]]).forecast.work.is_near(300.0, 1.0)
}

test "an error that keeps coming back is corrected, in either direction" {
  // The model knows nothing of why the timed waits differ from the 3 seconds that it works out.
  timed = each(1.5, 7.0)
  odd = period(200.0, 200.0, 300.0, timed)
  expect after([odd]).forecast.wait_at(50).is_near(3.0, 0.05)
  expect after(List.filled(60, odd)).forecast.wait_at(50).is_near(timed, 0.05)
}

test "one wild measurement moves the correction only a little" {
  steady = List.filled(5, period(200.0, 200.0, 300.0))
  wild = period(200.0, 200.0, 300.0, each(0.0, 1e9))
  expect after(steady + [wild]).forecast.correction.is_near(1.0, 0.21)
}

test "a long spell of errors is unlearned once it ends" {
  spell = List.filled(1000, period(200.0, 200.0, 300.0, each(0.0, 1e9)))
  steady = List.filled(60, period(200.0, 200.0, 300.0))
  expect after(spell + steady).forecast.wait_at(50).is_near(3.0, 0.05)
}

test "workers that haven't yet finished a job aren't taken to be quick" {
  var predictor = Predictor(:worker)
  predictor.observe(period(40.0, 0.0, 40.0))
  expect predictor.forecast.fixed_wait() == 2.0
}

// Fifty workers complete 100 jobs a second, so a job takes half a second.
fn workers_after(count: Int, timed_wait: F64) -> Forecast {
  var predictor = Predictor(:worker)
  for _ in 0..count { predictor.observe(period(200.0, 200.0, 300.0, timed_wait)) }
  predictor.forecast
}

test "an error in workers' queueing is corrected, and the time that a job takes is left alone" {
  timed = each(1.5, 7.0)
  expect workers_after(1, timed).wait_at(50).is_near(3.0, 0.1)

  corrected = workers_after(100, timed)
  expect corrected.wait_at(50).is_near(timed, 0.05)
  expect corrected.weight_for(timed).is_near(50.0, 0.5)
  expect corrected.wait_at(1000).is_near(0.5, 0.01)
}

test "workers with no queue don't put slower jobs down to queueing" {
  var predictor = Predictor(:worker)
  for wait in List.filled(20, 0.1) + List.filled(20, 0.14) {
    predictor.observe(period(200.0, 200.0, 100.0 * wait, wait))
  }

  expect predictor.forecast.correction == 1.0
}

test "even traffic comes to keep few workers standing by, and bursts soon bring them back" {
  // The traffic keeps 20 of the 50 workers busy.
  even = period(200.0, 200.0, 20.0, 0.2)
  var predictor = Predictor(:worker)
  predictor.observe(even)
  at_first = predictor.forecast.weight_for(0.21) - 20.0

  for _ in 0..1000 { predictor.observe(Period { ..even, weight: 21 }) }
  expect 0.0 < predictor.forecast.weight_for(0.21) - 20.0 < at_first / 2.0

  for _ in 0..6 {
    predictor.observe(period(240.0, 200.0, 60.0, 0.2))
    predictor.observe(period(160.0, 200.0, 20.0, 0.2))
  }

  expect predictor.forecast.weight_for(0.21) - 20.0 > at_first
}

test "an error that the correction makes up for isn't also put down to bursts" {
  // The backlog is just what the model expects, and only the timed waits aren't.
  expect workers_after(100, each(1.5, 7.0)).burstiness.is_near(1.0, 0.2)
}

test "a stall whose work is dropped leaves no trace in the price, then or later" {
  var rng = random.new(each(0..200))
  var spared = Predictor(each(WeightUnit.all))
  for _ in 0..rng.below(4) { spared.observe(drawn_spell(edit rng)) }

  var stalled = copy spared, backlog = 0.0
  for _ in 0..rng.between(1, 100) {
    arrivals = F64(rng.between(2, 50))
    backlog += arrivals
    stalled.observe(Period { ..period(arrivals, 0.0, backlog), weight: rng.between(1, 1000) })
  }

  for _ in 0..10 {
    next = drawn_spell(edit rng)
    spared.observe(next)
    stalled.observe(next)
    expect (stalled.forecast.price / spared.forecast.price).is_near(1.0, 1e-9)
  }
}

// A period that's idle, or completes all of its few arrivals.
fn drawn_spell(edit rng: random.Rng) -> Period {
  count = if rng.chance(0.5) { 0.0 } else { F64(rng.between(1, 20)) }
  period(count, count, 0.0, 0.01 + rng.float())
}

test "a stall that ends with its work completed is remembered" {
  usual = period(5.0, 5.0, 0.0, 0.1)
  stall = [period(5.0, 0.0, 5.0)] + List.filled(10, period(0.0, 0.0, 5.0))
  recovered = after([usual] + stall + [period(0.0, 5.0, 0.0, 22.0)])
  expect not recovered.has_dropped_stall
  expect recovered.forecast.price > 10.0 * after([usual]).forecast.price
}

test "the long waits of a backlog that has drained aren't taken for a hidden queue" {
  backlogged = List.filled(5, period(200.0, 200.0, 1000.0, 10.0))
  expect after(backlogged + [period(200.0, 1200.0, 0.0, 5.0)]).forecast.work.is_near(200.0, 1e-9)
}

test "a backlog that turns up uncounted isn't expected to come again" {
  usual = period(200.0, 200.0, 0.0)
  expect after([usual, period(200.0, 200.0, 1000.0)]).forecast.work.is_near(1200.0, 1e-9)
}

test "the usual wait is a mean over the work of many periods" {
  quick = List.filled(200, period(200.0, 200.0, 0.0, 0.1))
  expect after(quick + [period(200.0, 200.0, 0.0, 1.1)]).usual_wait() is some(wait)
    and wait.is_near(0.15, 0.001)
}

test "counts alone only give a usual wait if there's a queue" {
  expect after([period(200.0, 200.0, 0.0)]).usual_wait() is none
  expect after([period(200.0, 200.0, 50.0)]).usual_wait() == 0.5
}

fn idle_for(periods: Int) -> List<Period> { List.filled(periods, period(0.0, 0.0, 0.0)) }

// One item, which is completed this many periods after the one in which it arrived.
fn item_taking(periods: Int) -> List<Period> {
  [period(1.0, 0.0, 1.0)]
    + List.filled(periods - 1, period(0.0, 0.0, 1.0))
    + [period(0.0, 1.0, 0.0, 2.0 * F64(periods))]
}

test "a holdup is forgotten 30 periods after its last work, however often it happens" {
  quick = List.filled(5, period(1.0, 1.0, 0.0, 0.1))
  usual = after(quick).forecast
  var periods = quick
  for _ in 0..10 {
    periods += item_taking(8) + idle_for(29)
    expect after(periods).forecast.price > 10.0 * usual.price

    periods += idle_for(1)
    forecast = after(periods).forecast
    expect forecast.price == usual.price and forecast.correction == usual.correction
  }
}

test "work that follows a holdup still counts once the holdup is forgotten" {
  (quick, slower) = (period(1.0, 1.0, 0.0, 0.1), period(1.0, 1.0, 0.0, 1.5))
  expect after([quick] + item_taking(8) + [slower] + idle_for(29)).forecast.price
    == after([quick, slower]).forecast.price
}

test "a class that's always slow is only taken to be held up the first time" {
  rare = item_taking(4) + idle_for(100)
  expect after(rare).forecast.price == unknown_price
  expect after(rare + rare).forecast.price == after(item_taking(4)).forecast.price
}

test "work is only held up if it waits over four times as long as usual" {
  rare = item_taking(4) + idle_for(100)
  (periods, is_forgotten) = each((15, false), (17, true))
  price = after(rare + rare + item_taking(periods) + idle_for(30)).forecast.price
  expect (price == after(rare + rare).forecast.price) == is_forgotten
}
