// Runs the balancer against a simulated service through a rush hour, and prints every fifth second.

import balancer { Balancer, Class, Goal, Tuning }
import ./service { Service }

const period = 1s

// The service completes 200 items a second.
data Phase { title: Str, seconds: Int, arrival_rates: [F64; 3] }

const phases = [
  Phase { title: "Busy", seconds: 20, arrival_rates: [40.0, 75.0, 75.0] },
  Phase { title: "Overloaded", seconds: 35, arrival_rates: [70.0, 90.0, 90.0] },
  Phase { title: "Recovering", seconds: 30, arrival_rates: [30.0, 40.0, 40.0] },
]

fn main() {
  classes = ["urgent", "standard", "bulk"].map(name => Class { name, minimum: 50 })
  goals: List<Goal> = [:limit("urgent", 1s), :ratio("standard", "bulk", 1, 2), :limit("bulk", 8s)]
  var balancer = Balancer(1000, classes, goals)
  var service = Service(:sharing, 200.0, [1.0, 1.0, 1.0])

  for at, goal in goals { Console.print("Goal {at + 1}: {goal}") }
  Console.print("\nEach column is urgent, standard and bulk.")

  for phase in phases {
    Console.print("\n{phase.title.pad_end(12)}  measured wait (s)     next weights   set aside")
    for second in 1..=phase.seconds {
      reports = service.run(period, balancer.weights, phase.arrival_rates)
      tuning = balancer.update(period, reports)
      if second % 5 == 0 { Console.print(row(second, tuning)) }
    }
  }
}

fn row(second: Int, tuning: Tuning) -> Text {
  waits = tuning.measured_waits.map(wait => {
    (wait.map(known => known.float_seconds().to_fixed(2)) else "-").pad_start(7)
  })

  weights = tuning.weights.map(weight => "{weight}".pad_start(5))
  set_aside = tuning.set_aside.map(goal => goal.text()).join("; ")
  "{"{second}s".pad_start(10)}{waits.join("")}  {weights.join("")}   {set_aside}".trim_end()
}
