# Reviews

## 2027-01-08, at ddb5f3f
I called the library from a program of my own, against simulators that I wrote apart from the project's. Periods are 1 s, and goals are listed from the most important.
- **Right every time:** 80,000 changes of total, up to the largest Int, against exact arithmetic. Heavy-tailed and two-sized jobs, jobs of up to 60 periods, and periods of uneven length. In about 570 runs, a kept limit or on-time goal of a class with work always agreed with its `predicted_waits` or `predicted_on_time`.
- **Services built from a split that's known to work:** 1,000 with limits and on-time goals, 800 with ratios, and 4,000 with an outage, a spike, a lull, a change of speed or a change of total. All with `mean_wait` came near their goals. The 42 that didn't had counts alone, and 41 of those had shares.
- **Also:** about 2,500 runs of a rare class beside a busy one, and up to 10,000 classes.

### Bug 1: with shares, a short outage or cut can make both limits fail for good
**Input.** The total is 1,000 shares. Urgent and bulk have the default minimum of 1, and wait at most 50 ms and 1 s. Each is served one job at a time on its own slice, and a job takes 5 ms at a weight of 1,000. Urgent has a job every 2 s, and bulk 60 a second, evenly. Reports give `mean_wait`. Nothing is served in periods 101 to 110. With the helpers in tests/:

```stet fragment
classes = ["urgent", "bulk"].map(name => Class { name })
goals: List<Goal> = [:limit("urgent", 50ms), :limit("bulk", 1s)]
traffic = [
  Traffic { rate: 0.5, job_seconds: 5.0, start: 900ms },
  Traffic { rate: 60.0, job_seconds: 5.0 },
]

var trial = Trial(Balancer(1000, classes, goals), true, 1, unit: :share)
_ = trial.run(100, traffic)
_ = trial.run(10, traffic.map(one => Traffic { ..one, has_outage: true }))
_ = trial.run(1890, traffic)
outcome = trial.run(1000, traffic)
```

**Right.** Both limits come to be met again. The service needs only about 400 of its shares, and with no outage both classes wait 10 ms. That's rules 4 and 6 in NOTES.md, and README.md says that an outage is forgotten after 30 periods.

**Seen.** Over periods 2,001 to 3,000, urgent waits 2.26 s and bulk 1,893 s. Urgent holds 874 shares on average, bulk's backlog grows by 47,424, and goals are set aside in every period.
- It ends the same way with no outage, if `change_total(100)` is called after period 100 and `change_total(1000)` after period 110. README.md only warns that a rare class may hold too much for hundreds of periods after a cut.
- It also happens in my simulator, where a new weight applies to the job in service. Urgent's weight goes 999, 999, 999, 1 over and over. One such run, with an outage of just 3 periods, was still doing so at period 10,000. So was one with 9/10 done within 20 ms in place of urgent's limit, after a cut to 200 for 30 periods. Half of its jobs were late.
- I varied the minimums from 1 to 50, the job's size, the limit, and the time between urgent's jobs from 1.7 s to 20 s. Of 432 runs with an outage or a cut, 50 hadn't recovered by periods 1,001 to 1,500, or 115 without `mean_wait`. All 432 undisturbed runs were right. With Poisson arrivals, the runs that I tried met both limits again.

### Bug 2: dormant ratios beside on-time goals make an update 10 to 40 times slower than README.md says
**Input.** There are n classes with a minimum of 5, and 40n workers. Each class has 9/10 done within 5 s. Below those goals, a ratio chains each class to the next, so that the even-numbered ones wait half as long as their neighbors. Each reports 100 arrivals, 100 completions and a late count of 0. The even-numbered ones give 10 ms for both `mean_wait` and `mean_service_time`, and a backlog of 1. The others give 300 ms and 30. So every ratio is dormant.

**Right.** README.md gives 45 ms for 1,000 classes with on-time goals and workers, and 6 s for 10,000 that are all chained. With 150 ms and 15 in place of 10 ms and 1, the ratios hold, and the update takes 0.03 s and 1.3 s.

**Seen.** One update takes 0.5 s for 1,000 classes, and 49 s for 10,000. It takes 0.26 s for 1,000 that are only tied in pairs. With limits in place of the on-time goals, 1,000 take 0.02 s.

### Known gaps that could hurt a user, for the owner to decide
README.md or NOTES.md names each of these.
1. **More canceled jobs than arrivals can starve another class.** Urgent has 95/100 done within 5 s, and keeps about 5 of 100 workers busy. It gets 110 jobs in every other period. Ten are canceled in the next, which has no arrivals, so it reports 0 as README.md says. It held 62 workers, and bulk, which needs 70, had a backlog of 136,000 after 1,000 periods. Rule 8 reads as if it covered this.
2. **So can late jobs that no weight would save.** With 95/100 promised and 4 in 100 held up elsewhere, urgent took 1,150 of 1,200 shares and bulk waited 601 s. A fixed 850 and 350 met both goals.
3. **Without `mean_wait`, a rare class's limit can be missed with no warning.** Beside an overloaded class, one job a second came and went between reports. It waited 500 ms at its minimum of 10 shares, while its limit of 20 ms was always kept and its measured wait was 0. NOTES.md says "No limit requires timings".
4. **Or a limit that's met can be set aside for good.** With workers and no `mean_wait`, one 200 ms job a second was in service at every report. Its wait was measured as 1 s, so its limit of 600 ms and the goal below it were always set aside.
5. **A limit is kept while most of its class's work is turned away.** With room for 5 jobs and an overload below it, the top class held 3 of 100 workers and lost 84% of its work.
6. **A cut can take a busy class far below its minimum,** if its last report happened to show no backlog. A class with a minimum of 40 and 300 jobs a second went from 40 workers to 20 when the total was halved. An idle class's minimum is also lent out, so its next jobs had 1 worker for a period, and not 5.
7. **Leaving out `unit: :worker` gives no error.** A class that kept 20 workers busy took 98 of 100, and the other's backlog reached 86,000 in 300 periods.
8. **A ratio can hold work back while workers are idle.** At 1 to 1,000, one class waited 194 s with 60 of 100 workers unused.

## 2027-01-08, second review, at ea53eb9
I looked where the review above didn't: other schedulers, timings in only some reports, hung jobs, high parts over long runs, and ratios beside drops. I used a simulator of my own, and saw bugs 3 to 5 and gap 9 again with tests/crew.stet. The code hasn't changed, so bugs 1 and 2 are still open, and the numbers go on from theirs.
- **Right every time:** 3,000 drawn histories of 200 reports got exactly the answers of 8949be3 (rule 14), also with changes to a multiple of the total and back. 800 drawn services with a rare class and timings met their goals. So did a few fixed ones with shares totaling 1,000 to 10^18, with a time in service but no `mean_wait`, and with deficit or smooth round robin. Limits and on-time goals held at periods of 10 ms to 60 s. README.md's first example prints what it says.
- **2,400 services built from a split that's known to work,** with slices, workers and two kinds of fair queueing. In 65, a goal was missed by over 30% or mostly set aside, or work piled up. Most of the worst had timings in only some reports, some of them with no on-time goal. I didn't trace them all.
- **Speed:** with shares, 1,000 chained classes that also have limits take up to 60 ms an update. Setup takes 5 s for 10,000 classes chained at 999 to 1,000, if each ratio is listed twice.

In bugs 3 to 5, the total is 1,000 shares, and urgent and bulk have a minimum of 50. Each is served one job at a time on its own slice, and a job takes 5 ms at a weight of 1,000. Arrivals are even, and periods are 1 s. Reports give `mean_wait` unless the input says otherwise.

### Bug 3: giving `mean_wait` in only some reports starves the other class for good
**Input.** Urgent has 99/100 done within 100 ms, and then bulk waits at most 2 s. Urgent has 10 jobs a second, the first at 10 ms, and bulk has 80. Urgent's reports give `mean_wait` in even-numbered periods only, as a service that samples its timings might.

**Right.** Both goals are met, by rules 4 and 6, since the work needs only 450 shares and mean waits are optional. With `mean_wait` in all of urgent's reports, or in none, both classes wait 10 ms and nothing is set aside.

**Seen.** Urgent holds 950 shares by period 41, and still does over periods 9,001 to 10,000, though none of its jobs is ever late. Both goals are set aside in all of those periods. Bulk waits 8,305 s, and its backlog reaches 699,439.
- With `mean_wait` in every fifth report, bulk waits 8,163 s.
- I varied urgent's rate from 1 to 30, with even or Poisson arrivals, and its part, its deadline and how often the reports had timings. Bulk missed its limit in 21 of 120 runs. It missed it in none of them with timings always, or never.

### Bug 4: one hung job in a quiet class takes all the shares
**Input.** Urgent waits at most 100 ms, and then bulk at most 2 s. Urgent has one job a second, the first at 10 ms, and bulk has 80. In period 101, one more urgent job arrives and never finishes, so each backlog from then on is 1 higher. It uses no service, and urgent's other jobs are served as before.

**Right.** Both limits are still met, by rules 4 and 6. A limit is on the mean wait of completed work, and every report shows urgent completing a job in 10 ms or less. Without the hung job, both classes wait 10 ms. README.md only says to leave such jobs out of the counts for on-time goals.

**Seen.** Over periods 1,001 to 2,000, urgent holds 950 shares and waits 5 ms, and both goals are always set aside. Bulk waits 1,223 s, and its backlog reaches 132,825. Bulk is starved in the same way if urgent has two jobs a second, or Poisson arrivals at 0.1 to 2 a second. At five a second, one hung job does no harm, but 20 such jobs starved bulk at 20 a second.

### Bug 5: a high part makes a quiet class hold over three times its need, for tens of thousands of periods
**Input.** Urgent has 999/1000 done within 20 ms, and then bulk waits at most 5 s. Urgent has one job a second, and bulk has 120.

**Right.** Both goals come to be met, by rule 6. A fixed 250 and 750 puts every urgent job on time, and bulk waits 7 ms. README.md warns only of "nearly twice the weight that it needs for hundreds of periods".

**Seen.** Over periods 9,001 to 10,000, urgent holds 950 shares, though none of its jobs has ever been late. Bulk's goal is always set aside, it waits 8,707 s, and its backlog reaches 1,099,948. Over periods 10,001 to 30,000, urgent still averages 935.
- 99/100 is enough, if urgent has a job every 30 s. It averaged 755 shares over periods 1,001 to 3,000, and 691 over the next 7,000, when bulk waited 3,940 s. With 9/10, both goals are met.
- It also happens with Poisson arrivals. With 999/1000, a job every 30 s on average, and 110 a second for bulk, urgent averaged 831 over periods 10,001 to 30,000. A fixed 440 and 560 met both goals.

### Bug 6: with plain weighted round robin, the most important limit is missed
**Input.** One server takes the classes in turn, and serves up to a class's weight in jobs at each turn. The total is 1,000, and the minimums are 1. Three classes wait at most 50 ms, 2 s and 5 s. They have Poisson arrivals at 40, 60 and 150 a second, and exponential job times with a mean of 5 ms, so the last goal can't be met. Reports give `mean_wait`, and periods are 1 s.

**Right.** The first two limits are met. README.md says that the package suits round robin, and to choose a total in the hundreds or more. A fixed 990, 4 and 6 gives waits of 33 ms and 0.2 s.

**Seen.** In four runs, over periods 501 to 1,000, the first class waited 64 to 66 ms, and all three goals were set aside in over a quarter of the periods. With a total of 100, it waited 47 ms.

### More known gaps that could hurt a user, for the owner to decide
9. **A ratio can make a class lose most of its work while workers are idle.** Two classes each keep 20 of 100 workers busy, with random jobs of 0.2 s and minimums of 5. The second has room for 20 waiting jobs, and with no goal it drops none. With a ratio of 1 to 10, it had 6 workers and lost 70% of its jobs, with 74 workers idle. The ratio never held, and was always listed as dormant, or as having "nothing to act on". A ratio of 1 to 2 lost as many where jobs expire after 150 ms, and wasn't met or set aside. README.md says that a ratio may keep work waiting, and to give a class that drops work a minimum, but not that a ratio causes drops.
10. **Without `mean_wait`, a quiet class's limit can starve another class.** With shares, urgent had a limit of 100 ms and 4 random jobs a second, of 20 ms at the whole speed. Bulk, with a limit of 2 s, waited 78 s. With `mean_wait`, it waited 66 ms.
