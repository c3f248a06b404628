# Reviews

## 2027-01-08, at ddb5f3f
I called the library from a program of my own, against simulators that I wrote apart from the project's. Periods are 1 s, and goals are listed from the most important.
- **Right every time:** 80,000 changes of total, up to the largest Int, against exact arithmetic. Heavy-tailed and two-sized jobs, jobs of up to 60 periods, and periods of uneven length. In about 570 runs, a kept limit or on-time goal of a class with work always agreed with its `predicted_waits` or `predicted_on_time`.
- **Services built from a split that's known to work:** 1,000 with limits and on-time goals, 800 with ratios, and 4,000 with an outage, a spike, a lull, a change of speed or a change of total. All with `mean_wait` came near their goals. The 42 that didn't had counts alone, and 41 of those had shares.
- **Also:** about 2,500 runs of a rare class beside a busy one, and up to 10,000 classes.

### Bug 1: with shares, a short outage or cut can make both limits fail for good
**Input.** The total is 1,000 shares. Urgent and bulk have the default minimum of 1, and wait at most 50 ms and 1 s. Each is served one job at a time on its own slice, and a job takes 5 ms at a weight of 1,000. Urgent has a job every 2 s, and bulk 60 a second, evenly. Reports give `mean_wait`. Nothing is served in periods 101 to 110. With the helpers in tests/:

```stet fragment
classes = ["urgent", "bulk"].map(name => Class { name })
goals: List<Goal> = [:limit("urgent", 50ms), :limit("bulk", 1s)]
traffic = [
  Traffic { rate: 0.5, job_seconds: 5.0, start: 900ms },
  Traffic { rate: 60.0, job_seconds: 5.0 },
]

var trial = Trial(Balancer(1000, classes, goals), true, 1, unit: :share)
_ = trial.run(100, traffic)
_ = trial.run(10, traffic.map(one => Traffic { ..one, has_outage: true }))
_ = trial.run(1890, traffic)
outcome = trial.run(1000, traffic)
```

**Right.** Both limits come to be met again. The service needs only about 400 of its shares, and with no outage both classes wait 10 ms. That's rules 4 and 6 in NOTES.md, and README.md says that an outage is forgotten after 30 periods.

**Seen.** Over periods 2,001 to 3,000, urgent waits 2.26 s and bulk 1,893 s. Urgent holds 874 shares on average, bulk's backlog grows by 47,424, and goals are set aside in every period.
- It ends the same way with no outage, if `change_total(100)` is called after period 100 and `change_total(1000)` after period 110. README.md only warns that a rare class may hold too much for hundreds of periods after a cut.
- It also happens in my simulator, where a new weight applies to the job in service. Urgent's weight goes 999, 999, 999, 1 over and over. One such run, with an outage of just 3 periods, was still doing so at period 10,000. So was one with 9/10 done within 20 ms in place of urgent's limit, after a cut to 200 for 30 periods. Half of its jobs were late.
- I varied the minimums from 1 to 50, the job's size, the limit, and the time between urgent's jobs from 1.7 s to 20 s. Of 432 runs with an outage or a cut, 50 hadn't recovered by periods 1,001 to 1,500, or 115 without `mean_wait`. All 432 undisturbed runs were right. With Poisson arrivals, the runs that I tried met both limits again.

### Bug 2: dormant ratios beside on-time goals make an update 10 to 40 times slower than README.md says
**Input.** There are n classes with a minimum of 5, and 40n workers. Each class has 9/10 done within 5 s. Below those goals, a ratio chains each class to the next, so that the even-numbered ones wait half as long as their neighbors. Each reports 100 arrivals, 100 completions and a late count of 0. The even-numbered ones give 10 ms for both `mean_wait` and `mean_service_time`, and a backlog of 1. The others give 300 ms and 30. So every ratio is dormant.

**Right.** README.md gives 45 ms for 1,000 classes with on-time goals and workers, and 6 s for 10,000 that are all chained. With 150 ms and 15 in place of 10 ms and 1, the ratios hold, and the update takes 0.03 s and 1.3 s.

**Seen.** One update takes 0.5 s for 1,000 classes, and 49 s for 10,000. It takes 0.26 s for 1,000 that are only tied in pairs. With limits in place of the on-time goals, 1,000 take 0.02 s.

### Known gaps that could hurt a user, for the owner to decide
README.md or NOTES.md names each of these.
1. **More canceled jobs than arrivals can starve another class.** Urgent has 95/100 done within 5 s, and keeps about 5 of 100 workers busy. It gets 110 jobs in every other period. Ten are canceled in the next, which has no arrivals, so it reports 0 as README.md says. It held 62 workers, and bulk, which needs 70, had a backlog of 136,000 after 1,000 periods. Rule 8 reads as if it covered this.
2. **So can late jobs that no weight would save.** With 95/100 promised and 4 in 100 held up elsewhere, urgent took 1,150 of 1,200 shares and bulk waited 601 s. A fixed 850 and 350 met both goals.
3. **Without `mean_wait`, a rare class's limit can be missed with no warning.** Beside an overloaded class, one job a second came and went between reports. It waited 500 ms at its minimum of 10 shares, while its limit of 20 ms was always kept and its measured wait was 0. NOTES.md says "No limit requires timings".
4. **Or a limit that's met can be set aside for good.** With workers and no `mean_wait`, one 200 ms job a second was in service at every report. Its wait was measured as 1 s, so its limit of 600 ms and the goal below it were always set aside.
5. **A limit is kept while most of its class's work is turned away.** With room for 5 jobs and an overload below it, the top class held 3 of 100 workers and lost 84% of its work.
6. **A cut can take a busy class far below its minimum,** if its last report happened to show no backlog. A class with a minimum of 40 and 300 jobs a second went from 40 workers to 20 when the total was halved. An idle class's minimum is also lent out, so its next jobs had 1 worker for a period, and not 5.
7. **Leaving out `unit: :worker` gives no error.** A class that kept 20 workers busy took 98 of 100, and the other's backlog reached 86,000 in 300 periods.
8. **A ratio can hold work back while workers are idle.** At 1 to 1,000, one class waited 194 s with 60 of 100 workers unused.
