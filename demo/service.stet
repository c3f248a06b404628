// A simulated service for the demo and the tests. Items arrive at random, need a random amount of
// work, and are served in order within their class. It times each item itself, and shares nothing
// with the balancer's model.

import balancer { Report }
import random

pub type Scheduler =
  // A class's unused share goes to the others, as in weighted fair queueing.
  | sharing
  // A class's unused share is wasted, as with a fixed slice of a link for each class.
  | partitioned

type Queue {
  mean_cost: F64,
  arrival_times: Deque<F64> = Deque(),
  // The work that's left on the first item.
  work_left: F64,
}

pub type Service {
  // The work that's done in a second.
  pub capacity: F64,
  // Reports count the items that waited longer than this.
  pub deadline: Duration? = none,
  scheduler: Scheduler,
  queues: List<Queue>,
  now: F64,
  rng: random.Rng,
}

data Tally { arrivals: Int = 0, completions: Int = 0, late: Int = 0, total_wait: F64 = 0.0 }
type Event = end_of_period | arrival(Size) | completion(Size)

// Each class has the mean work that its items need.
pub fn Service.new(
  scheduler: Scheduler,
  capacity: F64,
  mean_costs: [F64],
  seed: Int = 1,
) -> Service {
  queues = mean_costs.map(mean_cost => Queue { mean_cost, work_left: mean_cost })
  Service { capacity, scheduler, queues, now: 0.0, rng: random.new(seed) }
}

// Serves for one period, with each class's arrivals per second, and returns a report for each.
pub fn Service.run(
  edit self,
  period: Duration,
  weights: [Int],
  arrival_rates: [F64],
) -> List<Report> {
  end = @now + period.float_seconds()
  var tallies = List.filled(@queues.size, Tally {})
  loop {
    speeds = @speeds(weights)
    (delay, event) = @next_event(end, speeds, arrival_rates)
    @now += delay
    for class, speed in speeds { @queues[class].work_left -= speed * delay }

    match event {
      :end_of_period => break
      :arrival(class) => {
        @queues[class].arrival_times.push_back(@now)
        tallies[class].arrivals += 1
      }
      :completion(class) => {
        arrived = @queues[class].arrival_times.pop_front() else panic("an item was being served")
        @queues[class].work_left = exponential(edit @rng) * @queues[class].mean_cost
        tallies[class].completions += 1
        if @deadline is some(deadline) and @now - arrived > deadline.float_seconds() {
          tallies[class].late += 1
        }

        tallies[class].total_wait += @now - arrived
      }
    }
  }

  List.filled_by(tallies.size, class => tallies[class].report(@queues[class].arrival_times.size))
}

fn Service.speeds(self, weights: [Int]) -> List<F64> {
  is_busy = @queues.map(queue => not queue.arrival_times.is_empty())
  var contending = 0
  for class, weight in weights {
    if is_busy[class] or @scheduler is :partitioned { contending += weight }
  }

  List.filled_by(weights.size, class => {
    if is_busy[class] { @capacity * F64(weights[class]) / F64(contending) } else { 0.0 }
  })
}

// Random arrivals have no memory, so the time to the next one can be drawn again at every event.
fn Service.next_event(edit self, end: F64, speeds: [F64], arrival_rates: [F64]) -> (F64, Event) {
  var next = (end - @now, Event.end_of_period)
  for class, speed in speeds {
    to_arrival = exponential(edit @rng) / arrival_rates[class]
    if to_arrival < next.0 { next = (to_arrival, :arrival(class)) }
    if speed > 0.0 {
      to_completion = max(@queues[class].work_left, 0.0) / speed
      if to_completion < next.0 { next = (to_completion, :completion(class)) }
    }
  }

  next
}

fn Tally.report(self, backlog: Int) -> Report {
  mean_wait = if @completions == 0 {
    none
  } else {
    Duration.from_float_seconds(@total_wait / F64(@completions))
  }

  Report { arrivals: @arrivals, completions: @completions, backlog, mean_wait, late_count: @late }
}

fn exponential(edit rng: random.Rng) -> F64 { (1.0 - rng.float()).ln().abs() }
