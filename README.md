# balancer
This package divides a service among classes of traffic so that their waits meet your goals. You might promise that urgent work waits under a second, and that standard work waits half as long as bulk work. Once a period, you report what happened to each class, and the balancer returns the weights to serve by next. In an overload, it sets goals aside from the least important up, and tells you which.

It reads no clock and does no scheduling. Your service does that, by weighted fair queueing, round robin, slices of a link or a processor, or a pool of workers for each class.

Start with [how to run a service](#running-a-service). Before you rely on it, read [what's proved](#whats-proved), [what's only tested](#whats-only-tested) and [its limits](#limits).

## Running a service
Add the package with `stet add PATH-TO-THIS-FOLDER scope/balancer`. This program then takes a small service through an overload:

```stet
import scope/balancer { Balancer, Class, Goal, Report }

// This stands in for a second of your service, where five shares complete one job a second.
fn serve(weight: Int, arrivals: Int, edit backlog: Int) -> Report {
  completions = min(backlog + arrivals, weight / 5)
  backlog += arrivals - completions
  Report { arrivals, completions, backlog }
}

fn main() {
  classes = ["urgent", "standard", "bulk"].map(name => Class { name, minimum: 50 })

  // List the goals from the most important to the least.
  goals: List<Goal> = [
    :limit("urgent", 1s),
    :ratio("standard", "bulk", 1, 2),  // Standard work waits half as long as bulk work.
    :limit("bulk", 5s),
  ]

  var balancer = Balancer(1000, classes, goals)

  // Each second brings 220 jobs, and the service can only complete 200.
  arrivals = [80, 70, 70]
  var backlogs = [0, 0, 0]
  for second in 1..=60 {
    reports = List.filled_by(3, at => serve(balancer.weights[at], arrivals[at], edit backlogs[at]))
    tuning = balancer.update(1s, reports)

    if second % 20 == 0 {
      waits = tuning.measured_waits.filter_map(wait => wait?.ms())
      Console.print("{second}s: waits {waits} ms, next weights {tuning.weights}")
      for goal in tuning.set_aside { Console.print("  set aside: {goal}") }
    }
  }
}
```

Urgent work stays within its limit and the ratio holds. Bulk's limit is set aside once it no longer fits:

```
20s: waits [950, 1628, 3250] ms, next weights [392, 320, 288]
40s: waits [1000, 3621, 7214] ms, next weights [401, 317, 282]
  set aside: bulk waits at most 5s
60s: waits [993, 5621, 11271] ms, next weights [402, 317, 281]
  set aside: bulk waits at most 5s
```

In this folder, `stet run demo/quick_start.stet` runs that program, and `stet run demo/main.stet` runs a longer one with random traffic.

### 1. Set up the balancer
`Balancer(total, classes, goals, unit)` divides a whole-number `total` among the classes. Each starts with its `minimum`, which is 1 unless you give more, and an even share of the rest. A bad setup fails with a `SetupError`, which for contradictory ratios names the ones at fault.

The `unit` says what a unit of weight is:
- **Pass `unit: :worker` if a class's weight is its number of workers,** such as threads or connections that each do one job at a time. The balancer then learns how long the jobs take, and knows that more workers can't bring a wait below that. A shorter limit is set aside, and workers that a class can't use go to the others.
- **Leave it as `:share` if a weight is a share of the service's speed,** so that twice the weight serves a job in half the time. Choose a total in the hundreds or more, unless you serve by [round robin](#units-and-schedulers).

There are three kinds of goal. A wait includes the time in service, and limits and ratios are about the mean wait of completed work.

| Goal | What it promises |
|-|-|
| `:limit("urgent", 1s)` | Urgent work waits at most a second on average. Many single jobs may wait longer. |
| `:ratio("standard", "bulk", 1, 2)` | Standard work waits half as long as bulk work, and neither more nor less. |
| `:on_time("urgent", 100ms, 95, 100)` | Of every 100 urgent jobs, at least 95 are done within 100 ms. A dropped job counts as missed. A class may have several such goals, but they have to share one deadline. |

### 2. Report on each period
Choose a period in which a busy class completes dozens of jobs, and that's no longer than your tightest limit if you can. After each one, call `update(elapsed, reports)` with a `Report` for each class, in their order. Bad reports fail with a `ReportError`.

| Field | What to put in it |
|-|-|
| `arrivals` | Count the jobs that arrived, including any that you turned away. |
| `completions` | Count the jobs that were completed. |
| `backlog` | Count the jobs that are waiting or in service now. |
| `mean_wait` | Give the mean wait of the completed jobs. It's optional, but [results are much better with it](#counts-and-timings). If you sample your timings, give it in at least one of every ten periods in which the class completes jobs. |
| `mean_service_time` | Give the part of that wait that was spent with a worker. It's optional, and has no effect with shares or if nothing was completed. Give it if a pool's jobs come in [batches](#batches). |
| `late_count` | Count the completed jobs that waited longer than the deadline. A class with an on-time goal has to give it whenever it completed anything. |

The balancer works out the dropped jobs as the last backlog, plus the arrivals, less the completions and the new backlog. The backlog before the first report counts as 0.

So **take canceled jobs off the arrivals of the period in which they're canceled,** even if they arrived earlier, or they'll count as dropped. If more were canceled than arrived, report 0 arrivals, and leave the rest in the backlog that you report until a period has arrivals to take them off.

### 3. Serve by the answer
`update` returns a `Tuning`, and assumes that you use its weights.

| Field | What it holds |
|-|-|
| `weights` | These are the weights for the next period. |
| `set_aside` | This lists the first goal that's predicted not to fit, and every goal below it. Each update decides afresh. |
| `dormant` | This lists the goals with nothing to act on, which take no other goal down with them. A goal is dormant while a class that it names is idle. A ratio is also dormant if it's out of reach and its slower side has next to no backlog, or jobs that are too long for any number of workers, or while it [gives way to drops](#ratios). |
| `measured_waits`, `predicted_waits` | These are the last period's mean waits, and those expected from the new weights. |
| `measured_on_time`, `predicted_on_time` | These are the same for the part of a class's jobs that are on time, from 0 to 1. Both are none for a class with no on-time goal, and the first is none if no job finished. |

### 4. Change the total when the service grows or shrinks
Call `change_total(total)` between two periods, as often as you like, and serve by the weights that it returns until the next update. A unit of weight has to be worth what it was, so twice the total means twice the workers or twice the speed.

The balancer keeps what it has learned, and scales the current weights in proportion. It rounds them down, and gives the units that are left over to the largest remainders, or in a tie to the class that's listed first. So at a new total of 150, weights of 37, 32 and 31 become 56, 48 and 46.

## What's proved
A setup is proved to behave in these ways:
- It's accepted exactly if it's well formed and some waits above 0 would satisfy all of its ratios. Well formed means that there's at least one class, the names differ, the minimums are at least 1 and fit in the total, and each goal names your classes and has numbers above 0. Each on-time goal also has a part below 1, and the same deadline as any other for its class.
- It ends and doesn't panic, unless memory runs out, or the stack does while it multiplies big integers.

An update is proved to behave in these ways, with shares or workers:
- It ends and doesn't panic, whatever you report and for however many periods, unless memory runs out.
- It's refused exactly if the period isn't above 0, the number of reports is wrong, a number is negative, or a late count is above the completions or is missing where it's needed. It then changes nothing.
- The weights are whole numbers of at least 1, and add up to the total.
- A class that reports a backlog, an arrival or a completion gets at least its minimum. If it has a limit or an on-time goal that's kept, it also gets the weight that this is predicted to need.
- The goals that are set aside are always the last ones in your list.
- The limits and on-time goals at the top of your list, above any ratio, aren't set aside needlessly. If some split of the total is predicted to meet one of them and all those above it, that goal is kept. The split has to give a class its minimum if it had work or has one of those goals, and otherwise at least 1.
- Only a class with an on-time goal gets on-time parts. The measured part is the completions that weren't late, divided by the completed and dropped jobs. The predicted part is from 0 to 1.

A change of total is proved to behave in these ways:
- It ends and doesn't panic, unless memory runs out.
- It's refused exactly if the minimums don't fit in the new total. It then fails with `:minimums_exceed_total`, and changes nothing.
- The new weights are at least 1 and add up to the new total, and a class with a backlog in its last report gets at least its minimum.
- Each weight is less than one unit from the old weight scaled exactly, unless exact scaling would take some class below 1, or one with a backlog below its minimum. Changing to the current total leaves the weights as they are.
- It leaves the last backlogs and all that was learned as they were.

**None of that says that a prediction is right, or that a kept goal is really met.** A wrong prediction can set aside a goal that your service could meet, or keep one that it misses.

## What's only tested
- **Measuring and predicting are only tested.** That covers the measured and predicted waits, the predicted on-time parts, the weight that a goal needs, and the correction of earlier errors. It also covers the use of times in service, the forgetting of stalls and outages, and the fitting of a first guess to a new total.
- **That real waits and on-time parts come to meet the goals is only tested,** against simulated shares and workers. The simulations have overloads, tight fits, rare work, batches, spikes, drops, sampled timings, hung jobs, high parts, outages and changes of total. Most kinds are drawn 20 to 60 times, with periods from 250 ms to 4 s or of just 1 s. Job times are exact or exponential in all but one. Tight fits, hung jobs, and limits with expiry or batches are only run with timings. Without a time in service, a pool's limit on batches only has to be met within 1%, or set aside. None serves by round robin.
- **That workers aren't wasted is only tested.** In the simulations, no class keeps workers that it can't use while another's work piles up. In the drawn pools with workers to spare, ratios cost no class more than 2% of its jobs.
- **The rest of the plan is only tested.** A slow model of five classes checks where the goals are cut from the first ratio on, that a kept ratio gets its weights, what idle classes lend and hold, and which goals are dormant. Limits and on-time goals are also compared with every split among three classes. Fixed cases check where the remaining weight goes.
- **The details of a change of total are only tested.** Those are who gets the leftover units, who pays for a minimum, and that changing to the current total, or to a multiple and back, changes no later answer.
- **Some details of the input are only tested.** Those are which error a bad setup or report gets, which ratios it names, and that a late count changes no answer for a class with no on-time goal.

## Limits
The balancer learns from reports, which can mislead it. These are the cases in which it's known to miss a goal or starve a class. The figures come from simulations.

### Leaving room
- **Goals are met over many periods, and single ones can miss them.** Weights follow a period behind, so a sudden rise in traffic makes jobs late. In overloads, up to a quarter of the periods missed a limit, most where it was far shorter than the period. Ratios drift while a large backlog drains.
- **Random traffic needs spare capacity.** Where two limits needed 95% of the shares, a limit of 5 s below one of 20 ms was met in all 100 runs. At 97% it was missed in 6, and at 99% in 80. Misses began at 85% to 90% if the lower limit was far under a period, or the upper class completed only a few jobs in one. Two on-time goals that needed 88% were met in all 20 runs, but at 94%, the lower one had as few as 85% on time for a promise of 95%.
- **With workers, leave a limit well above a job's time** if job times vary. Otherwise a run of slow jobs sets it aside for a while, with the goals below it. An on-time goal is set aside if too many jobs would be late even with no queue.
- **An idle class may lend its minimum to another's goal,** so its next jobs can have a weight of 1 until the next update.

### Units and schedulers
- **The wrong unit gives no error,** since reports can't show which is right. If you leave out `unit: :worker` for a pool, a class whose jobs take most of its limit can get nearly every worker, while other work piles up without end. If you pass it for shares, queueing is mistaken for time in service, and goals that could be met are set aside.
- **Round robin needs a small total if it serves a class's whole weight in jobs at each turn.** At a total of 1,000, the most important limit was missed, with 57 ms for 50 ms. At 100, it was met.

### Counts and timings
- **Counts alone see a queue only at the ends of a period.** Without `mean_wait`, they're noisy for much shorter waits, and overstate the wait if old work expires. With shares and limits under about a tenth of a period, the weights can swing so far that less important limits are missed many times over. A quiet class's limit can starve a busy class in this way.
- **Without `mean_wait`, a rare class can be misjudged for good.** If its jobs come and go between reports, its limit can be listed as kept while it's badly missed. With workers, if every report catches a job in service, a limit that's being met can stay set aside, with the goals below it.
- **Sampled timings are slower to show a change.** Between them, a class's speed is taken to be what they last showed, unless its queue is long enough to tell from the counts. So with a timing in every fifth report, a change can take five times as long to be followed. After 100 periods that complete jobs with no timing, the class is judged by counts alone, and its next timing starts its learning afresh. Check that your sampling doesn't keep missing the periods in which a rare class has its jobs.

### Batches
- **Give a class whose work comes in batches a minimum that can clear one.** With a batch every ten periods, a limit was missed by 20% to 30%. With workers, a rare batch may also take them in spells from the limits below it.
- **Give it `mean_wait`, and with workers `mean_service_time`.** Counts miss a batch that comes and goes between reports. A batch that every report catches can draw too much weight for a deadline that's near a period. Without the time in service, a batch's queueing looks like slow jobs, so a tight limit may be set aside though more workers would meet it.

### Dropped and canceled work
- **Dropped work counts against no limit or ratio,** so a limit can be kept while most of its class's work is turned away. Use an on-time goal, or give the class a minimum that serves what you can't lose. If most of a class's work expires under weighted fair queueing, it may also take weight in spells from the limits below it.
- **An on-time goal takes every drop to be for want of weight,** and with shares, every late job too. If misses that no weight would save come to over about 60% of those that it allows, its class can draw nearly all the weight from the goals below it. Leave jobs that are held up elsewhere out of the counts if you can.
- **Canceled jobs can starve another class.** If you don't take them off the arrivals, they're drops that no weight would save. While you carry them in the backlog, they look like waiting work and may draw weight.

### Ratios
- **With workers, a ratio may keep work waiting while workers are idle.** One of 1 to 1,000 can hold work for minutes. A more important limit on that class caps the wait.
- **With workers, a ratio gives way only after a drop.** If a class drops a job while a ratio slows it and workers are spare, that ratio is dormant for the class's next 100 periods that complete jobs, and is then tried again. Each try costs about one period's drops. That was under 1% of the work with room for 20 jobs and a ratio of 1 to 10, and about 4% in long chains as steep as 1 to 100. Any drop counts, so a slowed class that always turns a few jobs away keeps its ratio dormant.
- **A ratio doesn't give way with shares, or with no workers to spare,** so it can go on making a class drop work.
- **A ratio can be off by what one unit of weight is worth.** One worker is worth a lot if the class has few, or if the period is far longer than its waits. A ratio of 0.5 came to about 0.53 with 20 busy workers, and to between 0.6 and 1 with two.
- **Under a light load, weighted fair queueing can't hold a ratio,** since classes seldom compete. It may still be listed as kept.

### On-time goals
- **The balancer finds the least weight by trying less.** With very even traffic and a tight deadline, most jobs are late in about one period of every few hundred.
- **It learns from misses, so a high part or a rare class takes long.** At 999/1000 and 40 jobs a second, a few hundred periods may miss the goal by chance. So may 99/100 if jobs come in random bursts, and a rare class's first jobs may be late.
- **A lone spike is forgotten, so the next may be missed too.** If that comes within 1,000 periods of work, it's planned for from then on.
- **A rare class, or one with a high part, may at first hold several times the weight that it needs,** and without mean waits, for thousands of jobs. With shares, once it has given mean waits for 200 jobs in at least 30 periods, it needs at most 1.5 times the weight that would have put its slowest job on time, on top of what keeps up with its work. So a quiet class with even jobs comes down to under twice its need, apart from weight that no class needs.
- **That bound is only as good as the slowest job that was seen.** One job that's slow, late, dropped or queued behind another raises it, and fades over about 10,000 timed periods, unless it was part of an outage that's forgotten. With random arrivals, a class may hold about three times its need. The bound is loose if a period completes several jobs whose waits differ, and does next to nothing for exponential job times. The first job that's over 1.5 times as slow as any before it may be late.

### Hung and long jobs
A backlog is taken to be hung, and is left out of the predictions, if it stands through a period whose completed jobs waited under a quarter as long. Periods just before that completed nothing count as part of that one. The backlog also has to be over four times the queue that those waits account for. It counts again once a mean wait is as long as such a period.
- **Only a quick, timed job can tell a hung one from a queue.** Until the class completes one, a hung job can take nearly all the weight. That lasts for good if the class has no more work or gives no mean waits. Hung jobs are also taken for a queue if its other jobs are never that quick, or it drops work in every period. Leave them out of the backlog yourself if you can.
- **A hung job is taken to hold no worker.** If yours do, add them to the class's minimum.
- **A long job that quick ones overtake is taken to be hung while it runs.** If such jobs hold most of a class's workers, its goal can be set aside and missed for good in an overload. A class with five jobs a second, of which every twentieth took a minute, had only 55% on time with a minimum of 5 workers, and 95% with 20. A minimum that covers the long jobs prevents it.

### Outages
An idle class holds the weight that its goal would need, going by its past work. An outage makes that work look slow, so work that was held up is forgotten 30 periods after the last of it is completed, and the weight is then given back over a few periods. Work was held up if it waited over four times as long as usual, and either for more than a period or through the end of one in which its class completed nothing. If no usual wait is known yet, the second part is enough. For an on-time goal, a period that drops several jobs and completes none is forgotten in the same way.
- **Recovery can be slow.** After an outage or a cut in the total, the goals took up to 300 periods to be met again. Work that's served just after an outage can also leave its class holding a few percent of the total too much.
- **A job that really is that slow is forgotten too,** so if the next comes over 30 periods later, it may miss its limit. Give such a class a minimum that's enough for it. If all of a class's jobs are slow, only the first is mistaken.
- **A smaller delay is taken for slow work,** and holds weight until the class completes more, however long that takes. So is a second outage, if the class has had no work outside of the two.
- **Hundreds of periods of far slower jobs aren't forgotten.** With shares, a rare class's on-time goal may then be missed for good. A minimum that's enough for its usual jobs prevents that.

### Changes of total
- **The scaled weights look at no goal,** so after a cut, even the most important one may be missed until the next update. Until then, even a busy class can be far below its minimum, if its last report happened to show no backlog or it has had no report.
- **With shares, a large change can leave a class holding too much.** After a cut to a tenth, a busy class did so for up to about 20 periods, with goals set aside in some, and a rare class for hundreds. After a cut to a hundredth, a rare class's limit was set aside and missed for about 15 of its jobs. After a spell at a total that's too small for an on-time goal, its class can hold most of the weight for about 50 periods, or longer if some of its jobs were on time.
- **With shares and no `mean_wait`, an on-time goal's need starts as a guess from the total.** So a few of a rare class's jobs may be late, if the total at its first job was far smaller than today's.

### Speed
Classes that are chained by ratios cost more, by the square of their number. An update takes about this long:

| Goals | With shares | With workers |
|-|-|-|
| Limits | 0.2 ms for 100 classes, and 2 ms for 1,000 | 1 ms for 100 classes, and 10 ms for 1,000 |
| An on-time goal for each class | 12 ms for 1,000 | 45 ms for 1,000 |
| Ratios that chain every class | 11 ms for 1,000, or up to 60 ms with limits too, and 1 s for 10,000 | 3 s for 10,000 |

With both on-time goals and such a chain, 10,000 classes take 6 s if the ratios hold. **With workers, it's far slower if those ratios are dormant:** an update took about 0.5 s for 1,000 classes, 5 s for 3,000 and 49 s for 10,000.

While a ratio is giving way to drops, an update can take twice as long. Setting up 10,000 chained classes needs about 200 MB, and can take 5 s. A change of total takes about 1 ms for 10,000 classes.
