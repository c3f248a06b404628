// Forty jobs a second, which each take 5 ms with a weight of 1,000.
const steady = OnTimeForecast { deadline: 0.1, arrivals: 40.0, price: 5.0, headroom: 50.0 }

test "each step of headroom makes misses e times as rare" {
  lasting = steady.in_long_run(0.0)
  rarity = each(1.0, 3.0, 7.0)
  expect lasting.weight_for((-rarity).exp()).is_near(200.0 + 50.0 * rarity, 1e-6)
}

test "missed_at undoes weight_for, and more weight never means more misses" {
  forecast = OnTimeForecast { ..steady, deadline: each(0.1, 10.0), backlog: each(0.0, 9.0) }
  weight = each(250, 400, 1000)
  missed = forecast.missed_at(weight)
  expect forecast.weight_for(missed).is_near(F64(weight), 1e-6)
  expect 0.0 < forecast.missed_at(weight + 1) < missed
}

test "a backlog that can't be cleared in time makes every job late" {
  expect OnTimeForecast { ..steady, backlog: 500.0 }.missed_at(1000) == 1.0
}

test "a class that drops work needs the weight for all but the jobs that it may miss" {
  full = OnTimeForecast {
    deadline: 1.0,
    arrivals: 120.0,
    backlog: 20.0,
    price: 5.0,
    drop_share: 1.0,
  }

  expect full.weight_for(0.01).is_near(594.0, 1e-9) and full.weight_for(0.5).is_near(300.0, 1e-9)
}

test "no weight puts the jobs that are too long on time" {
  forecast = OnTimeForecast { ..steady, too_long: 0.2 }
  expect forecast.whole_weight_for(each(0.05, 0.2)) is none
  expect forecast.missed_at(Int.max_value()).is_near(0.2, 1e-9)
  expect forecast.rarer(0.6, 2.0).is_near(0.4, 1e-9)
}
