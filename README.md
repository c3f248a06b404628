# balancer
Retunes the service weights of traffic classes so that their mean waits meet limits and ratios, and [enough of their jobs are on time](#on-time-goals). Once a period, you report each class's arrivals, completions and backlog. It predicts the next period's waits, corrects for its earlier errors, and returns the weights to serve by, with any goals that it had to set aside. It reads no clock and does no scheduling, so it suits weighted fair queueing, round robin or, [if you say so](#pools-of-workers), a pool of workers for each class. A wait includes the time in service, and a backlog includes the work in service.

Add it with `stet add PATH-TO-THIS-FOLDER scope/balancer`.

```stet
import scope/balancer { Balancer, Class, Goal, Report }

fn main() {
  classes = [
    Class { name: "urgent", minimum: 50 },
    Class { name: "standard", minimum: 50 },
    Class { name: "bulk", minimum: 50 },
  ]

  // From the most important to the least.
  goals: List<Goal> = [
    :limit("urgent", 1s),
    :ratio("standard", "bulk", 1, 2),  // Standard work waits half as long as bulk work.
    :limit("bulk", 5s),
  ]

  var balancer = Balancer(1000, classes, goals)

  // Serve by balancer.weights, and after each period, report on the classes in their order.
  tuning = balancer.update(1s, [
    Report { arrivals: 100, completions: 100, backlog: 150 },
    Report { arrivals: 120, completions: 100, backlog: 900 },
    Report { arrivals: 120, completions: 100, backlog: 900 },
  ])

  Console.print("{tuning.weights}")  // [479, 341, 180]
  for goal in tuning.set_aside { Console.print("set aside: {goal}") }  // bulk waits at most 5s
}
```

demo/main.stet takes a simulated service through an overload. Build it with `stet build demo/main.stet -o tmp/demo`.

| Call | What it does |
|-|-|
| `Balancer(total, classes, goals, unit: :share)` | Starts each class at its minimum plus an even share. The optional `unit` says whether a unit of weight is a `:share` or a `:worker`. It fails with a `SetupError`, which for contradictory ratios names the ones at fault. |
| `update(elapsed, reports)` | Returns a `Tuning`, or fails with a `ReportError` for a negative number, an empty period, the wrong number of reports, or a late count that's missing or above the completions. |
| `change_total(total)` | [Changes the total](#changing-the-total) between periods, and returns the weights to serve by until the next update. It fails with `:minimums_exceed_total`, as setup would. |
| `Tuning.weights` | The weights for the next period. It assumes that you use them. |
| `Tuning.set_aside` | The first goal that's predicted not to fit, and every goal below it. Each update decides afresh. |
| `Tuning.dormant` | Goals with nothing to act on: a class is idle, or a ratio is out of reach but its slower side has next to no backlog, or has jobs that take too long for any number of workers to reach it. So is a ratio that [would make a class drop work](#ratios-and-dropped-work). They take no other goal down with them. |
| `Tuning.measured_waits`, `predicted_waits` | The last period's mean waits, and those expected from the new weights. |
| `Tuning.measured_on_time`, `predicted_on_time` | The same for the part of a class's jobs that are on time, from 0 to 1. Both are none for a class with no on-time goal, and the first is none if no job finished. |

## Changing the total
When your service scales up or down, call `change_total` between two periods, as often as you like. The balancer keeps what it has learned, and later updates divide the new total.

```stet fragment
classes = [
  Class { name: "urgent", minimum: 10 },
  Class { name: "standard", minimum: 5 },
  Class { name: "bulk", minimum: 5 },
]

var balancer = Balancer(100, classes, [:limit("urgent", 1s)], unit: :worker)  // [37, 32, 31]

// Serve by these until the next update, and report on that period as usual.
weights = balancer.change_total(150)  // [56, 48, 46]
```

- **A unit of weight has to be worth what it was,** so twice the total means twice the workers, or twice the speed.
- The current weights are scaled in proportion and rounded down. The units that are left over go to the largest remainders, and in a tie to the class that's listed first.
- **A class with a backlog in its last report keeps its minimum,** and any other keeps at least 1. If the proportions would give it less, the other classes make up the difference. A class with no backlog, or no report yet, can be scaled below its minimum until the next update.
- **The scaled weights look at no goal.** So after a cut, even the most important goal may be missed until the next update.
- **With shares, a large change can leave a class holding too much.** After a cut to a tenth, a busy class did so for up to about 20 periods, with goals set aside in some, and a rare class for hundreds. After a cut to a hundredth, a rare class's limit was set aside and missed for about 15 of its jobs. After a spell at a total that's too small for an on-time goal, its class can hold most of the weight for about 50 periods, or longer if some of its jobs were on time.
- **Give `mean_wait` for a rare class with an on-time goal,** if weights are shares. Otherwise its need starts as a guess from the total at its first job, and a few jobs may be late if that total was far smaller than today's.

## On-time goals
A limit is on the mean wait of completed work, so it can be kept while many jobs are late or turned away. **To promise that 95 of every 100 jobs are done within 100 ms, use an on-time goal.** It counts a dropped job as one that wasn't on time.

```stet fragment
classes = [Class { name: "urgent", minimum: 50 }, Class { name: "bulk", minimum: 50 }]
var balancer = Balancer(1000, classes, [:on_time("urgent", 100ms, 95, 100), :limit("bulk", 5s)])

tuning = balancer.update(1s, [
  // Eight of the completed jobs took over 100 ms. Ten more were dropped, as the counts show.
  Report { arrivals: 100, completions: 80, backlog: 10, late_count: 8 },
  Report { arrivals: 0, completions: 0, backlog: 0 },
])

part = tuning.measured_on_time[0]  // 0.8, or 72 of 90
```

- The deadline has to be above 0, and the part between 0 and 1. A class may have several on-time goals, at different places in the list, but only one deadline.
- **The class has to give its `late_count` whenever it completed anything.** That's how many of the completed jobs waited longer than the deadline. Mean waits stay optional.
- **Count work that you turn away as arrivals.** Dropped jobs are the last backlog, plus arrivals, less completions and the new backlog. The backlog before the first report counts as 0.
- **Take canceled jobs off the arrivals of the period in which they're canceled,** even if they arrived earlier. Otherwise they count as dropped. Arrivals can't be negative, so **if more were canceled than arrived, report 0 arrivals, and leave the rest in the backlog that you report** until a period has arrivals to take them off. Until then they look like waiting work, and may draw weight.
- The goal is kept, set aside or dormant as a limit is, with shares or workers. With workers, it's also set aside if too many jobs would be late even with no queue.

### High parts and quiet classes
With shares, a class starts out with enough for job times that vary widely, which at 999/1000 is several times what even jobs need. **Once it has given mean waits for 200 jobs, in at least 30 periods, it needs at most 1.5 times the weight that would have put its slowest job on time,** on top of what keeps up with its work. So a quiet class with even jobs comes down to under twice its need, however high its part is. It still gets its share of weight that no class needs.

The limit of this rule is that it goes by the slowest job that it has seen:
- One slow job raises the bound, and fades over about 10,000 timed periods. So does a job that's late or dropped, or that queued behind another. An [outage](#after-an-outage) that's forgotten doesn't. With random arrivals, a class may hold about three times its need.
- A mean wait hides which job was slow, so the bound is loose if a period completes several jobs whose waits differ. It does next to nothing for exponential job times, which need the caution.
- The first job that's over 1.5 times as slow as any before it may be late.

### Where it can be missed
In 2,000 runs of drawn services beside a flood, every goal that a fixed split met with a little room was met over periods 101 to 400. But:
- **It's met over many periods, and single ones can miss it badly.** Weights follow a period behind, so a sudden rise in the traffic makes jobs late. The balancer also finds the least weight by trying less, so with very even traffic and a tight deadline, most jobs are late in about one period of every few hundred.
- **It learns from misses, so a high part or a rare class takes long.** At 999/1000 and 40 jobs a second, a few hundred periods may miss the goal by chance. So may 99/100 if jobs come in random bursts, and a rare class's first jobs may be late. Such a class may also hold far more weight than it needs, until [its mean waits show better](#high-parts-and-quiet-classes), or for thousands of jobs without them.
- **A lone spike is forgotten, so the next may be missed too.** If it comes within 1,000 periods of work, it's planned for from then on.
- **Leave the service some room.** Where two classes' goals needed about 94% of the shares, the less important one was missed in some runs, with as few as 85% on time for 95%. At 88%, both were met in all 20 runs.
- **It takes every drop to be for want of weight,** and with shares, every late job too. If jobs are missed that no weight would save, and those come to over about 60% of the misses that the goal allows, the class can draw nearly all the weight or workers from the goals below it. So take canceled jobs off the arrivals, as above, or it may keep workers that it has no use for. Leave jobs that are held up elsewhere out of the counts if you can.
- **With batches, give `mean_wait`, and for workers `mean_service_time`.** Without them, a batch that every report catches can draw too much weight if the deadline is near a period.

## Pools of workers
**If a class's weight is its number of workers, and each does one job at a time, pass `unit: :worker`.** That goes for threads, processes, connections and the like. The total and the minimums are then numbers of workers too.

```stet fragment
var balancer = Balancer(100, classes, goals, unit: :worker)
```

The balancer then works out how long each class's jobs take, from the same reports, and knows that more workers can't bring a wait below that. A shorter limit is set aside, with the goals below it, and the workers that its class can't use go to the others.

**If a class's jobs come in batches or bursts, give `mean_service_time` in its reports, along with `mean_wait`.** It's the mean time that the period's completed jobs spent with a worker. It's then taken as the jobs' time, and the rest of the wait as queueing that more workers can shorten. Without it, a batch that's done between two reports looks like slow jobs, so a tight limit may be set aside though more workers would meet it. It's optional for each class and each period. It has no effect with shares, or if nothing was completed.

```stet fragment
Report { arrivals: 100, completions: 100, backlog: 0, mean_wait: 99ms, mean_service_time: 50ms }
```

**If you leave out `unit: :worker`,** a weight is taken to be a share of the service's speed, where enough weight makes any wait as short as you like. A class whose jobs take most of its limit, or more, can then be given nearly every worker, while the other classes' work piles up without end. The balancer can't tell by itself, since a backlog of 16 looks the same whether it's queueing for one server or in the hands of 16 workers.

Do leave it out for weighted fair queueing, round robin, or slices of a link or a processor. There it would mistake queueing for time in service, and set aside goals that could be met.

### Ratios and dropped work
A ratio can keep a class waiting while workers are idle, but not keep it dropping work. **If a class drops a job while a ratio slows it and workers are spare, that ratio is dormant for the class's next 100 periods that complete jobs.** Then it's tried again. With no workers to spare, it holds as usual.

The limit of this rule is that only a drop shows that a queue is full:
- Each try costs about one period's drops. With room for 20 jobs and a ratio of 1 to 10, a class lost under 1% of its work. In long chains of ratios as steep as 1 to 100, one lost about 4%.
- Any drop counts, even one that the ratio didn't cause. So a slowed class that always turns a few jobs away keeps its ratio dormant.
- It doesn't apply to shares, since a class can always use more of them. There, give a class a minimum that serves what you can't lose.

## Sampling your timings
**Give `mean_wait` in at least one of every ten periods in which the class completes jobs,** or else in none. Check that your sampling doesn't keep missing the periods in which a rare class has its jobs.

Between timings, the class's speed is taken to be what they last showed, unless its queue is long enough to tell from the counts. So with a timing in every fifth report, a change in that speed can take five times as long to be followed. After 100 such periods with no timing, the class is judged by counts alone, and its next timing starts its learning afresh.

## Hung jobs
A limit is on completed work, so a job that never finishes shouldn't draw weight. **If a backlog stands through a period whose completed jobs waited under a quarter as long, it's taken to be hung, and is left out of the predictions.** Periods just before that completed nothing count as part of that one. The backlog also has to be over four times the queue that those waits account for, since a busy class always has some. It counts again once a mean wait is as long as such a period.

The limit of this rule is that only a quick, timed job can tell a hung one from a queue:
- Until the class completes one, a hung job looks like an outage, and can take nearly all the weight. That lasts for good if the class has no more work, or gives no mean waits.
- If the class's other jobs are never that quick, or it drops work in every period, its hung jobs are taken for a queue. Leave them out of the backlog yourself if you can.
- With workers, a hung job is taken to hold none. If yours do, add them to the class's minimum.

## After an outage
An idle class holds the weight that its limit or on-time goal would need, going by its past work. An outage makes that work look slow, so **work that was held up is forgotten 30 periods after the last of it is completed.** The class is then judged by its other work, and gives the weight back to the classes that need it over the next few periods. Work counts as held up if it waited over four times as long as is usual for its class, and either for more than a period or through the end of one in which the class completed nothing. If no usual wait is known yet, the second part is enough. Time alone never ends the hold for other work, however rare it is. For an on-time goal, a period that drops several jobs and completes none is forgotten in the same way.

An outage or a cut in the total can also make a goal seem not to fit, and its class then holds just its minimum while it's idle. Jobs that are slow for that reason aren't held against it, so the goals come to be met again. In the drawn services, that took under 300 periods.

The limit of this rule is that reports can't tell an outage from a slow job:
- A job that really is that slow is forgotten too, so if the next comes over 30 periods later, it may miss its limit. Give such a class a minimum that's enough for it. If all of a class's jobs are slow, only the first is mistaken.
- A smaller delay is taken for slow work, and holds weight until the class completes more. So is a second outage, if the class has had no work outside of the two.
- If a rare class's jobs are far slower for hundreds of periods, that isn't forgotten. With shares, its on-time goal may then seem not to fit for good, and be missed. A minimum that's enough for its usual jobs prevents that.
- Work that's served just after an outage, at the weight that it drew, can leave the class holding a few percent of the total too much.

## Getting good results
- **A limit is on the mean wait, and single periods can miss it.** In the simulated overloads, up to a quarter of the periods did, most where the limit was far shorter than the period. Ratios hold on average too, and drift while a large backlog drains. Leave room if a miss is costly.
- **Leave the service some room if traffic is random.** A class aims at 75% of its limit, and goes up to about 95% if less important goals need the weight to keep up or catch up. Where the limits of two busy classes needed 95% of the shares, a limit of 5 s below one of 20 ms was met in all 100 runs. At 97% it was missed in 6, and at 99% in 80. It takes more room if the lower limit is far under a period, or if the upper class completes only a few items in one: misses then began at 85% to 90%.
- **Choose a period** in which a busy class completes dozens of items, and that's no longer than your tightest limit if you can.
- **Pass `mean_wait` in a report if you time your work,** or in [a sample of them](#sampling-your-timings). Counts alone see a queue only at the ends of a period, so they're noisy for waits much shorter than that. With shares and limits under about a tenth of a period, the weights can swing so far that the less important limits are missed many times over. Counts also miss a batch that comes and goes between reports, and overstate the wait if old work expires.
- **If a class drops work, give it a minimum that serves what you can't lose.** Dropped work counts against no limit or ratio, though it does against [an on-time goal](#on-time-goals). If most of a class's work expires under weighted fair queueing, it may also take weight in spells from the limits below it.
- **Give a class whose work comes in batches a minimum that can clear one.** Weights follow a period behind: with a batch every ten periods, a limit was missed by 20% to 30%. With workers, [give its time in service](#pools-of-workers) too. A rare batch may then also take workers in spells from the limits below it.
- **Under a light load, weighted fair queueing can't hold a ratio,** since classes seldom compete. It may still be listed as kept.
- **With workers, a ratio may keep work waiting while workers are idle.** It's an equality, so one of 1 to 1,000 can hold work for minutes. A more important limit on that class caps the wait.
- **Choose a total in the hundreds or more,** if weights are shares. A ratio can be off by what one unit of weight is worth. One worker is worth a lot if the class has few, or if the period is far longer than its waits: a ratio of 0.5 came to about 0.53 with 20 busy workers, and to between 0.6 and 1 with two.
- **With workers, leave a limit well above a job's time** if job times vary. Otherwise a run of slow jobs sets it aside for a while, with the goals below it.

An update takes about 0.2 ms for 100 classes and 2 ms for 1,000. Classes that are all chained by ratios cost more, by the square of their number: 11 ms for 1,000, and 1 s for 10,000, whose setup needs about 200 MB. With workers, an update takes about 1 ms for 100 classes and 10 ms for 1,000, or 3 s for 10,000 that are all chained. If every class has an on-time goal, 1,000 take about 12 ms with shares and 45 ms with workers, and 10,000 that are all chained take 6 s. While a ratio is giving way to drops, an update can take twice as long. A change of total takes about 1 ms for 10,000 classes.

## What's proved
Of a setup:
- It's accepted exactly if it's well formed and some waits above 0 would satisfy all of its ratios. So ratios that contradict each other are always refused, and those that agree never are. Well formed means that there's at least one class, the names differ, the minimums are at least 1 and fit in the total, and each goal names your classes and has numbers above 0. Each on-time goal also has a part below 1, and the same deadline as any other for its class.
- It ends and doesn't panic, unless memory runs out, or the stack does while it multiplies big integers.

Of an update, with shares or workers:
- It ends and doesn't panic, whatever you report and for however many periods, unless memory runs out.
- It's refused exactly if the period isn't above 0, the number of reports is wrong, a number is negative, or a late count is above the completions or is missing where it's needed. It then changes nothing.
- The weights are whole numbers of at least 1, and add up to the total.
- A class that reports a backlog, an arrival or a completion gets at least its minimum. If it has a limit or an on-time goal that's kept, it also gets the weight that this is predicted to need.
- The goals that are set aside are always the last ones in your list.
- The limits and on-time goals at the top of your list, above any ratio, aren't set aside needlessly. If some split of the total is predicted to meet one of them and all those above it, that goal is kept. The split has to give a class its minimum if it had work or has one of those goals, and otherwise at least 1.
- Only a class with an on-time goal gets `measured_on_time` and `predicted_on_time`. The measured part is the completions that weren't late, divided by the completed and dropped jobs, so a dropped job never counts as on time in it. The predicted part is from 0 to 1.

Of a change of total:
- It ends and doesn't panic, unless memory runs out.
- It's refused exactly if the minimums don't fit in the new total. It then fails with `:minimums_exceed_total`, and changes nothing.
- The weights are at least 1 and add up to the new total, and a class with a backlog in its last report gets at least its minimum. The balancer's own total and weights are the new ones.
- Each weight is less than one unit from the old weight scaled exactly, unless exact scaling would take some class below 1, or one with a backlog below its minimum. Changing to the current total leaves the weights as they are.
- The call leaves the last backlogs and all that was learned as they were. Later updates may fit a first guess at an on-time goal's need to the new total, and that's only tested.

**None of that says that a prediction is right, or that a kept goal is really met.** Working out the weight that a goal needs is only tested, and so are the values in `predicted_waits` and `predicted_on_time`. A wrong prediction can set aside a goal that your service could meet, or keep one that it misses.

## What's only tested
- Where the cut in the goals falls from the first ratio on, and that a kept ratio gets the weights that it's predicted to need. These are compared with a slow model of five classes.
- Idle classes' loans, what an idle class with a limit or an on-time goal holds, and which goals are dormant. These are compared with the same model, and for those two kinds of goal, with every possible split among three classes. Both draw shares and workers, with and without idle classes.
- The measuring and predicting of waits, and their correction for earlier errors, for shares and for workers.
- That real waits come to meet the goals. With shares, this runs against a simulated service with random arrivals, with and without timings, where unused shares are passed on or wasted. Its period is 1 s, and for one overload also 250 ms and 4 s.
- That a pool's waits come to meet the goals, and that no class keeps workers that it can't use while another's work piles up. These run against simulated workers, with even and random traffic, with and without timings. There are 40 drawn pools with a period of 1 s, with and without times in service, and one fixed pool also has 150 ms and 4 s.
- That limits are met when work is turned away, expires or comes in one batch each period, with shares or workers. With workers and no time in service, a batch's limit only has to be met within 1%, or set aside. Expiry and batches are only tested with timings.
- That limits which a fixed split only just meets come to be met, also after a class has fallen behind. There are 20 drawn services each for shares and workers, all with timings.
- That a ratio which no number of workers could reach is dormant, and costs no other goal.
- That a time in service is taken as the jobs' time with workers, and otherwise has no effect.
- That a stall is forgotten once its work is dropped, and an outage 30 periods after its work is completed.
- That a quiet class and a busy one both meet their goals with sampled timings, with hung jobs, and after an outage or a cut. There are 30 drawn services each for shares and workers, all with some timings. Sampling is also run with batches and expiry.
- That a quiet class with even jobs comes down to twice its need at a high part, in 30 drawn services.
- That a ratio gives way to drops while workers are spare, and otherwise holds. In 40 drawn pools, with and without on-time goals, no class loses over 2% more of its jobs than with no ratio.
- That real jobs come to be on time, and that the goal leaves the rest of the weight. There are 60 drawn services each for shares and workers, with and without timings, whose work may come in batches, be turned away or expire. Fixed ones cover ratios, several goals, rare work, fair queueing, spikes and pools with no queue, and drawn outages are run too. Job times are exact or exponential in all of them.
- That with workers, an on-time goal is set aside if too many jobs are too long for it.
- That a late count changes no answer for a class with no on-time goal.
- Which classes get the units that a change of total leaves over, which is compared with a slow model, and who pays for a minimum. Also that changing to the current total, or to a multiple and back, changes no later answer.
- That goals come to be met after changes of total. There are 20 drawn services with an on-time goal each for shares and workers, 40 drawn pools with limits, and fixed ones for overloads and rare work.
- Where the weight goes once the kept goals are paid for.
- Which ratios a refused setup names, and which error a malformed setup or a bad report gets.
