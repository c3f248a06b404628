// Judges the balancer when only some of a class's reports give a mean wait.

import balancer { Balancer, Class, Report }

test "between mean waits, the measured wait comes from the counts" {
  classes = ["urgent", "bulk"].map(name => Class { name, minimum: 50 })
  var balancer = Balancer(1000, classes, [:limit("urgent", 1s)])
  counted = Report { arrivals: 100, completions: 100, backlog: 50 }
  idle = Report { arrivals: 0, completions: 0, backlog: 0 }
  timed = Report { ..counted, mean_wait: 200ms }
  expect balancer.update(1s, [timed, idle]).measured_waits[0] == 200ms
  expect balancer.update(1s, [counted, idle]).measured_waits[0] == 500ms
}
