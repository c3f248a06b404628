import balancer { Balancer, Class, Goal, Report }

// This stands in for a second of your service, where five shares complete one job a second.
fn serve(weight: Int, arrivals: Int, edit backlog: Int) -> Report {
  completions = min(backlog + arrivals, weight / 5)
  backlog += arrivals - completions
  Report { arrivals, completions, backlog }
}

fn main() {
  classes = ["urgent", "standard", "bulk"].map(name => Class { name, minimum: 50 })

  // List the goals from the most important to the least.
  goals: List<Goal> = [
    :limit("urgent", 1s),
    :ratio("standard", "bulk", 1, 2),  // Standard work waits half as long as bulk work.
    :limit("bulk", 5s),
  ]

  var balancer = Balancer(1000, classes, goals)

  // Each second brings 220 jobs, and the service can only complete 200.
  arrivals = [80, 70, 70]
  var backlogs = [0, 0, 0]
  for second in 1..=60 {
    reports = List.filled_by(3, at => serve(balancer.weights[at], arrivals[at], edit backlogs[at]))
    tuning = balancer.update(1s, reports)

    if second % 20 == 0 {
      waits = tuning.measured_waits.filter_map(wait => wait?.ms())
      Console.print("{second}s: waits {waits} ms, next weights {tuning.weights}")
      for goal in tuning.set_aside { Console.print("  set aside: {goal}") }
    }
  }
}
