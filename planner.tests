import random
import ./forecast { Forecast, WeightUnit }
import ./on_time { OnTimeForecast }
import ./rules { Limit, OnTime, Ratio }

// A class with so long a backlog that its wait is very nearly 1e9 / weight.
fn backlogged(minimum: Int = 1) -> Standing {
  Standing {
    minimum,
    last_weight: minimum,
    forecast: Forecast { seconds: 1.0, work: 1e9, price: 1.0 },
  }
}

fn three() -> List<Standing> { [backlogged(), backlogged(), backlogged()] }

// The limit that a backlogged class needs exactly this weight for.
fn needs(class: Size, weight: Int) -> Rule {
  :limit(Limit { class, seconds: 1e9 / (F64(weight) - 0.01) })
}

fn ratio(first: Size, second: Size, first_part: Int, second_part: Int) -> Rule {
  :ratio(Ratio { first, second, first_part, second_part })
}

test "goals that take every unit are kept, and one more unit sets the last aside" {
  expect plan(100, three(), [needs(0, 60), needs(1, 39)]).kept == 2
  expect plan(100, three(), [needs(0, 60), needs(1, 40)]).kept == 1
}

test "a kept limit gets its margin before a goal that's set aside gets the rest" {
  expect plan(100, three(), [needs(0, 60), needs(1, 40)]).weights == [80, 19, 1]
}

test "a margin never costs a goal that fits" {
  expect plan(100, three(), [needs(0, 60), needs(1, 30)]).weights == [69, 30, 1]
}

// A class with no queue needs a weight of 60 for this, and 80 for its margin.
const tight_limit: Rule = :limit(Limit { class: 0, seconds: 1.0 / 59.99 })

// Such a class, whose usual wait is this part of its limit.
fn usually_waiting(part: F64) -> Standing {
  forecast = Forecast { seconds: 1.0, work: 0.0, price: 1.0 }
  Standing { ..backlogged(), forecast, usual_wait: part / 59.99 }
}

// A class that needs about `arrivals` of the weight to keep up.
fn behind(arrivals: F64, backlog: F64) -> Standing {
  forecast = Forecast { seconds: 1.0, work: arrivals + backlog, arrivals, price: 1.0 }
  Standing { ..backlogged(), forecast }
}

const loose_limit: Rule = :limit(Limit { class: 1, seconds: 100.0 })

test "a class that's beating its limit leaves a kept limit enough to keep up" {
  // That's 30 for the arrivals, 3 for half of the backlog, and a little for chance.
  classes = [usually_waiting(0.9), behind(30.0, 6.0)]
  expect plan(100, classes, [tight_limit, loose_limit]).weights == [66, 34]
}

test "a class with two limits has one reserve, for the tighter" {
  classes = [usually_waiting(0.9), behind(30.0, 6.0)]
  tighter: Rule = :limit(Limit { class: 1, seconds: 0.4 })
  others: List<Rule> = each([loose_limit, tighter], [tighter, loose_limit])
  expect plan(100, classes, [tight_limit] + others).weights == [64, 36]
}

test "a margin gives up no weight that would only go to a flood" {
  classes = [usually_waiting(0.9), behind(29.0, 6.0), behind(1000.0, 1e6)]
  flood_goal: List<Rule> = each([], [:limit(Limit { class: 2, seconds: 1.0 })])
  expect plan(100, classes, [tight_limit, loose_limit] + flood_goal).weights == [80, 1, 19]
}

test "a margin gives way to a goal that can catch up, unless its own class is near its limit" {
  (part, weight) = each((0.94, 60), (0.96, 80))
  behind_goal = each(loose_limit, ratio(0, 1, 1, 1000))
  chosen = plan(100, [usually_waiting(part), behind(30.0, 1e6)], [tight_limit, behind_goal])
  expect chosen.kept == 1 and chosen.weights[0] == weight
}

test "a margin doesn't give way in an overload of more than 15% of the total" {
  (arrivals, weight) = each((54.0, 60), (56.0, 80))
  classes = [usually_waiting(0.5), behind(arrivals, 1e6)]
  expect plan(100, classes, [tight_limit, loose_limit]).weights[0] == weight
}

test "what the kept limits need in the long run counts toward an overload" {
  // Class 1 needs next to nothing for one period, but 20 to keep up.
  (arrivals, weight) = each((34.0, 60), (36.0, 80))
  classes = [usually_waiting(0.5), behind(20.0, 0.0), behind(arrivals, 1e6)]
  rules: List<Rule> = [tight_limit, loose_limit, :limit(Limit { class: 2, seconds: 100.0 })]
  expect plan(100, classes, rules).weights[0] == weight
}

test "a limited class gives up weight gradually, unless a goal that fits needs it" {
  classes = [Standing { ..backlogged(), last_weight: 51 }, backlogged()]
  expect plan(100, classes, [needs(0, 3), needs(1, 500)]).weights[0] is 40..=41
  expect plan(100, classes, [needs(0, 3), needs(1, 97)]).weights == [3, 97]
}

test "spare weight goes where work is piling up, and is otherwise divided evenly" {
  calm = Standing { ..backlogged(), forecast: Forecast { seconds: 1.0, work: 1.0, price: 0.01 } }
  expect plan(100, [calm, backlogged()], []).weights == [1, 99]
  expect plan(100, [calm, calm], []).weights == [50, 50]
}

test "a cheap goal is set aside along with a more important one" {
  hopeless = plan(100, [backlogged(), backlogged(7)], [needs(0, 500), needs(1, 1)])
  expect hopeless.kept == 0 and hopeless.weights == [93, 7]
}

test "a chain of ratios holds, in whichever order it's written" {
  rules = [ratio(0, 1, 1, 2), ratio(2, 1, 3, 1), ratio(0, 2, 1, 6)]
  first = each(0..3)
  chained = plan(100, three(), rules[first..] + rules[..first])
  expect chained.kept == 3 and chained.weights == [60, 30, 10]
}

test "a ratio that a minimum puts out of reach is approached as far as it can be" {
  blocked = plan(100, [backlogged(), backlogged(40)], [ratio(0, 1, 1, 2)])
  expect blocked.kept == 0 and blocked.weights == [60, 40]
}

test "importance decides between a limit and a ratio" {
  two = [backlogged(), backlogged()]
  expect plan(90, two, [needs(1, 50), ratio(0, 1, 1, 2)]).weights == [23, 67]
  expect plan(90, two, [ratio(0, 1, 1, 2), needs(1, 50)]).weights == [60, 30]
}

// A backlogged class that needs exactly this weight for its on-time goal.
fn punctual(weight: Int) -> Standing {
  Standing { ..backlogged(), on_time: OnTimeForecast { headroom: F64(weight) - 0.01 } }
}

fn on_time(class: Size) -> Rule { :on_time(OnTime { class, missed: (-1.0).exp() }) }

test "an on-time goal is kept, or set aside and relaxed, at its place in the list" {
  classes = [punctual(60), backlogged()]
  expect plan(100, classes, [on_time(0), needs(1, 40)])
    == Plan { weights: [60, 40], kept: 2, dormant: [] }
  expect plan(100, classes, [on_time(0), needs(1, 41)]).kept == 1
  expect plan(100, classes, [needs(1, 45), on_time(0)])
    == Plan { weights: [40, 60], kept: 1, dormant: [] }
}

test "an on-time goal's margin gives way to a goal that can catch up, unless it's nearly missed" {
  (part, weight) = each((0.8, 60), (0.9, 80))
  class = Standing { ..punctual(60), usually_missed: part * (-1.0).exp() }
  expect plan(100, [class, behind(30.0, 1e6)], [on_time(0), loose_limit]).weights[0] == weight
}

test "a class that's beating its on-time goal gets little more margin than random traffic would" {
  (random_headroom, weight) = each((90.0, 80), (29.9, 70), (0.0, 67))
  var class = Standing { ..punctual(60), usually_missed: 0.1 }
  class.on_time.random_headroom = random_headroom
  expect plan(100, [class, behind(1000.0, 1e6)], [on_time(0), loose_limit]).weights[0] == weight
}

test "a class with an on-time goal gives up weight gradually, unless a goal that fits needs it" {
  classes = [Standing { ..punctual(3), last_weight: 50 }, backlogged()]
  expect plan(100, classes, [on_time(0), needs(1, 500)]).weights == [40, 60]
  expect plan(100, classes, [on_time(0), needs(1, 97)]).weights == [3, 97]
}

test "an on-time goal speeds up the classes that are tied to its own" {
  rules: List<Rule> = each([on_time(0), ratio(0, 1, 1, 2)], [ratio(0, 1, 1, 2), on_time(0)])

  // The other class needs just over half of 60.
  expect plan(91, [punctual(60), backlogged()], rules).kept == 2
  expect plan(90, [punctual(60), backlogged()], rules).kept == 1
}

test "an idle class holds what its on-time goal would need, if that fits" {
  (needed, held) = each((60, 80), (90, 90), (100, 1))
  classes = [Standing { ..punctual(needed), is_idle: true }, backlogged()]
  chosen = plan(100, classes, [on_time(0), needs(1, 500)])
  expect chosen.dormant == [0] and chosen.weights[0] == held
}

data Problem { total: Int, classes: List<Standing>, rules: List<Rule> }

// The ratios agree because they all come from one list of relative waits.
fn random_problem(seed: Int, class_count: Size, has_ratios: Bool) -> Problem {
  var rng = random.new(seed), classes = List<Standing>(), rules = List<Rule>(), waits = List<Int>()
  for _ in 0..class_count {
    forecast = Forecast { seconds: 1.0, work: 50.0 * rng.float(), price: 0.1 + rng.float() }
    classes.push(Standing { ..backlogged(rng.between(1, 4)), forecast })
    waits.push(rng.between(1, 6))
  }

  for _ in 0..rng.below(7) {
    first = Size(rng.below(class_count))
    second = Size(rng.below(class_count))
    if has_ratios and rng.chance(0.6) {
      rules.push(ratio(first, second, waits[first], waits[second]))
    } else {
      rules.push(:limit(Limit { class: first, seconds: 0.05 + 3.0 * rng.float() }))
    }
  }

  total = classes.sum(class => class.minimum) + rng.below(12 * class_count)
  Problem { total, classes, rules }
}

data Kind { unit: WeightUnit, has_quiet_classes: Bool, has_on_time_goals: Bool }

fn each_kind() -> Kind {
  Kind {
    unit: each(WeightUnit.all),
    has_quiet_classes: each(false, true),
    has_on_time_goals: each(false, true),
  }
}

// A quiet class is idle, or has work but no queue. Problems that may have those also vary in what
// earlier periods left behind.
fn Problem.of_kind(take self, kind: Kind, seed: Int) -> Problem {
  var rng = random.new(-1 - seed)
  seconds = 0.25 * (16.0).pow(rng.float())
  for edit class in @classes {
    class.forecast.unit = kind.unit
    if not kind.has_quiet_classes { continue }

    class.is_idle = rng.chance(0.2)
    class.has_queue = rng.chance(0.8)
    class.last_weight = rng.between(1, @total)
    class.forecast.seconds = seconds
    class.forecast.correction = 0.25 * (16.0).pow(rng.float())
    class.forecast.burstiness = 0.25 * (16.0).pow(rng.float())
  }

  if kind.has_quiet_classes {
    for edit class in @classes {
      class.forecast.arrivals = class.forecast.work * rng.float()
      class.usual_wait = 3.0 * rng.float()
    }
  }

  if kind.has_on_time_goals { @swap_in_on_time_goals(edit rng) }
  self
}

// Turns about half of the limits into on-time goals.
fn Problem.swap_in_on_time_goals(edit self, edit rng: random.Rng) {
  for edit class in @classes {
    class.on_time = OnTimeForecast {
      deadline: 0.05 + 3.0 * rng.float(),
      arrivals: 40.0 * rng.float(),
      backlog: 10.0 * rng.float(),
      price: class.forecast.price,
      headroom: 2.0 * rng.float(),
    }
  }

  for edit rule in @rules {
    if rule is :limit(Limit { class, .. }) and rng.chance(0.5) {
      rule = :on_time(OnTime { class, missed: (0.001).pow(rng.float()) })
    }
  }
}

// The class of a limit or an on-time goal.
fn only_class(rule: Rule) -> Size? {
  match rule {
    :limit(limit) => limit.class
    :on_time(goal) => goal.class
    :ratio(_) => none
  }
}

// Whether the weights keep the rule. A ratio may be off by what one unit of weight is worth.
fn keeps(rule: Rule, classes: [Standing], weights: [Int]) -> Bool {
  match rule {
    :limit(limit) => wait_with(classes, weights, limit.class, 0) <= limit.seconds
    :on_time(goal) => classes[goal.class].on_time.missed_at(weights[goal.class]) <= goal.missed
    :ratio(Ratio { first, second, first_part, second_part }) => [
      (first, second_part, second, first_part),
      (second, first_part, first, second_part),
    ].all(
      ((slow, slow_factor, quick, quick_factor)) => wait_with(classes, weights, slow, 0)
          * F64(slow_factor)
        <= wait_with(classes, weights, quick, -1) * F64(quick_factor) * (1.0 + 1e-9)
    )
  }
}

fn wait_with(classes: [Standing], weights: [Int], class: Size, change: Int) -> F64 {
  classes[class].forecast.wait_at(weights[class] + change)
}

// Every way to divide the total among three classes that gives each its floor.
fn all_splits(total: Int, classes: [Standing]) -> List<[Int; 3]> {
  floors = floors_of(classes)
  var splits = List<[Int; 3]>()
  for a in floors[0]..total {
    for b in floors[1]..=total - a - floors[2] { splits.push([a, b, total - a - b]) }
  }

  splits
}

fn floors_of(classes: [Standing]) -> List<Int> {
  classes.map(class => if class.is_idle { 1 } else { class.minimum })
}

// Narrows the splits by each rule in turn. Returns how many rules leave any, and those splits.
fn search_splits(problem: Problem) -> (Int, List<[Int; 3]>) {
  var splits = all_splits(problem.total, problem.classes)
  for at, rule in problem.rules {
    class = only_class(rule) else panic("no ratios were drawn")
    Standing { minimum, is_idle, .. } = problem.classes[class]
    if is_idle {
      most = splits.map(split => split[class]).max() else panic("some split is left")
      splits.retain(split => split[class] >= min(minimum, most))
    }

    is_kept_by = List.filled_by(problem.total, weight => keeps(rule, problem.classes, [weight; 3]))
    keeping = splits.filter(split => is_kept_by[split[class]])
    if not keeping.is_empty() { splits = keeping } else if not is_idle { return (at, splits) }
  }

  (problem.rules.size, splits)
}

test "no split of the weights keeps more limits and on-time goals than the plan does" {
  kind = each_kind()
  var overloads = 0
  for seed in 0..300 {
    problem = random_problem(seed, 3, false).of_kind(kind, seed)
    (most, splits) = search_splits(problem)
    Plan { weights, kept, .. } = plan(problem.total, problem.classes, problem.rules)
    expect kept == most
    expect splits.any(split => split == weights)
    if kept < problem.rules.size { overloads += 1 }
  }

  expect 60 < overloads < 240
}

// A slow model of which goals are kept, from the rules in NOTES.md.
data Model { floors: List<Int>, paid_for: List<Rule> = [], dormant: List<Size> = [], kept: Int = 0 }

fn slow_model(problem: Problem) -> Model {
  Problem { total, classes, rules } = problem
  var model = Model { floors: floors_of(classes) }
  for at, rule in rules {
    is_idle = match rule {
      :limit(limit) => classes[limit.class].is_idle
      :on_time(goal) => classes[goal.class].is_idle
      :ratio(tie) => classes[tie.first].is_idle or classes[tie.second].is_idle
    }

    if is_idle and only_class(rule) is some(class) {
      weights = least_weights(problem, model.floors, model.paid_for)
      model.floors[class] = min(classes[class].minimum, weights[class] + total - weights.sum())
    }

    fits = least_weights(problem, model.floors, model.paid_for + [rule]).sum() <= total
    if not (fits or is_idle or is_beyond_weights(problem, model, rule)) { break }
    if fits and (rule is not :ratio(_) or not is_idle) { model.paid_for.push(rule) }
    if is_idle or not fits { model.dormant.push(at) }
    model.kept += 1
  }

  model
}

// Raises the floors until every on-time goal holds. It stops counting above the total.
fn on_time_floors(problem: Problem, floors: [Int], rules: [Rule]) -> List<Int> {
  var weights = copy floors
  for rule in rules {
    :on_time(OnTime { class, missed }) = rule else continue
    forecast = problem.classes[class].on_time
    while weights[class] <= problem.total and forecast.weight_for(missed) > F64(weights[class]) {
      weights[class] += 1
    }
  }

  weights
}

// Shortens the waits at those floors until every other rule holds.
fn longest_waits(problem: Problem, minimums: [Int], rules: [Rule]) -> List<F64> {
  (classes, floors) = (problem.classes, on_time_floors(problem, minimums, rules))
  var waits = List.filled_by(classes.size, at => classes[at].forecast.wait_at(floors[at]))
  for _ in 0..classes.size + 1 {
    for rule in rules {
      match rule {
        :limit(limit) => waits[limit.class] = min(waits[limit.class], limit.seconds)
        :on_time(_) => {}
        :ratio(Ratio { first, second, first_part, second_part }) => {
          unit = min(waits[first] / F64(first_part), waits[second] / F64(second_part))
          waits[first] = unit * F64(first_part)
          waits[second] = unit * F64(second_part)
        }
      }
    }
  }

  waits
}

// It stops counting once a weight is above the total.
fn least_weights(problem: Problem, floors: [Int], rules: [Rule]) -> List<Int> {
  var weights = on_time_floors(problem, floors, rules)
  for at, wait in longest_waits(problem, floors, rules) {
    forecast = problem.classes[at].forecast
    while weights[at] <= problem.total and forecast.wait_at(weights[at]) > wait * (1.0 + 1e-12) {
      weights[at] += 1
    }
  }

  weights
}

// Whether the rule is a ratio that would shorten the wait of no class with a queue, or that asks
// for a wait that no number of workers would bring.
fn is_beyond_weights(problem: Problem, model: Model, rule: Rule) -> Bool {
  classes = problem.classes
  before = longest_waits(problem, model.floors, model.paid_for)
  after = longest_waits(problem, model.floors, model.paid_for + [rule])
  speeds_up_no_queue = every at, class in classes {
    not class.has_queue or after[at] >= before[at] * (1.0 - 1e-12)
  }

  outruns_workers = any at, class in classes {
    class.forecast.unit is :worker
      and after[at] < class.forecast.wait_at(Int.max_value()) * (1.0 - 1e-12)
  }

  rule is :ratio(_) and (speeds_up_no_queue or outruns_workers)
}

test "the goals that are kept hold, and the next one couldn't have been added" {
  kind = each_kind()
  var overloads = 0
  for seed in 0..2000 {
    problem = random_problem(seed, 5, true).of_kind(kind, seed)
    Plan { weights, kept, dormant, .. } = plan(problem.total, problem.classes, problem.rules)
    model = slow_model(problem)
    expect kept == model.kept and dormant == model.dormant
    expect model.paid_for.all(rule => keeps(rule, problem.classes, weights))
    expect every at, floor in model.floors { weights[at] >= floor }
    if kept < problem.rules.size { overloads += 1 }
  }

  expect 400 < overloads < 1600
}

// A class of workers whose jobs take a second, and keep `load` of them busy.
fn working(load: F64, queued: F64 = 0.0) -> Standing {
  forecast = Forecast { seconds: 1.0, work: 2.0 * load + queued, price: 1.0, unit: :worker }
  Standing { minimum: 1, last_weight: 90, forecast }
}

test "no goal, kept or set aside, takes workers that it can't use from a backlog" {
  classes = [working(16.0), working(16.0), working(16.0, 1e4)]
  limit: Rule = :limit(Limit { class: 0, seconds: each(0.5, 1.1, 2.1) })
  tie = ratio(1, 0, 1, each(1, 2, 1000))
  rules: List<Rule> = each([limit], [limit, tie], [tie, limit])
  weights = plan(100, classes, rules).weights
  expect weights[0] <= 21 and weights[1] <= 21
}

test "an on-time goal that's set aside gets workers for the jobs that its class is dropping" {
  on_time_forecast = OnTimeForecast { arrivals: 40.0, price: 1.0, too_long: 0.5 }
  classes = [Standing { ..working(16.0), on_time: on_time_forecast }, working(16.0, 1e4)]
  expect plan(100, classes, [on_time(0)]) == Plan { weights: [40, 60], kept: 0, dormant: [] }
}

test "rounding never decides whether a limit is kept" {
  class = working(16.0, each(0.0, 7.0, 1e4))
  for total in 1..=20 {
    // All of the workers are just enough for this wait, and not for the float below it.
    wait = class.forecast.wait_at(total)
    for (seconds, kept) in [(wait, 1), (F64.from_bits(wait.bits() - 1), 0)] {
      expect plan(total, [class], [:limit(Limit { class: 0, seconds })]).kept == kept
    }
  }
}

test "beside a backlog, a limit that no workers can reach is brought within 15% of a job's time" {
  classes = [working(200.0), working(16.0, 1e6)]
  weights = plan(1000, classes, [:limit(Limit { class: 0, seconds: 0.5 })]).weights
  expect wait_with(classes, weights, 0, 0).is_near(1.15, 0.01)
}

test "beside a backlog, a class keeps its workers until queueing is 5% of a job's time" {
  classes = [Standing { ..working(200.0), last_weight: 900 }, working(16.0, 1e6)]
  weights = plan(1000, classes, [:limit(Limit { class: 0, seconds: 5.0 })]).weights
  expect wait_with(classes, weights, 0, 0) <= 1.05 < wait_with(classes, weights, 0, -1)
}

test "a dormant ratio lets its quick side queue, unless a limit would stop that short" {
  // Class 1 is falling behind on its minimum, and would have to wait 10 seconds.
  classes = [working(16.0), Standing { ..working(16.0), minimum: 10, last_weight: 10 }]
  (seconds, may_queue) = each((11.0, true), (9.0, false))
  chosen = plan(100, classes, [ratio(0, 1, 1, 10), :limit(Limit { class: 1, seconds })])
  expect chosen.kept == 2 and chosen.dormant == [0]
  expect (chosen.weights[1] < 16) == may_queue
}

test "an on-time goal stops a dormant ratio's queue where a limit would" {
  // This goal needs the weight at which class 1 waits about half of its deadline.
  (deadline, may_queue) = each((22.0, true), (10.0, false))
  forecast = OnTimeForecast { deadline, arrivals: 16.0, backlog: 16.0, price: 1.0 }
  classes = [
    working(16.0),
    Standing { ..working(16.0), minimum: 10, last_weight: 10, on_time: forecast },
  ]
  goal: Rule = :on_time(OnTime { class: 1, missed: (-4.0).exp() })
  chosen = plan(100, classes, [ratio(0, 1, 1, 10), goal])
  expect chosen.kept == 2 and chosen.dormant == [0]
  expect (chosen.weights[1] < 16) == may_queue
}

test "a ratio is dormant if a class that's tied to its slower side has jobs that take too long" {
  quick_jobs = Forecast { seconds: 1.0, work: 1000.0, price: 0.01, unit: :worker }
  classes = [working(4.0), Standing { ..working(4.0), forecast: quick_jobs }, working(4.0)]
  chosen = plan(100, classes, [ratio(0, 1, 1, 1), ratio(1, 2, 1, 20)])
  expect chosen.kept == 2 and chosen.dormant == [1]
}
