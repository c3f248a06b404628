# Notes

## Rules that must always hold
1. The weights are whole numbers that add up to the total I last chose.
2. A class with a backlog never gets less than its minimum, even from a change of total, and even if all of that backlog is hung.
3. A goal is never set aside while a less important one is kept.
4. A goal is set aside only when the predictions leave no way to keep it, and the goals that are kept get the weight that they need. A ratio that no number of workers could reach costs no other goal.
5. Ratio goals that contradict each other are refused at setup, and those that agree never are.
6. When my service can meet the goals, its measured waits and on-time parts come to meet them. That holds even if the first predictions were wrong or a class has fallen behind, after an outage or a cut, and with hung jobs or sampled timings. It's known to fall short in all the cases under [Limits](README.md#limits) in README.md.
7. No report or change of total causes a panic, and one that's refused changes nothing.
8. No class's work keeps piling up while another class keeps workers, beyond its minimum, that it has no use for. This assumes that I take canceled jobs off the arrivals, as README.md says.
9. No ratio keeps a class dropping work while workers stand idle. Any drop counts, whatever caused it. With shares, a ratio doesn't give way.
10. A dropped job never counts as on time.
11. With no on-time goal, a valid late count changes no answer.
12. A change of total forgets nothing that was learned about a class, or its last backlog.

For a pool of workers, rules 6, 8 and 9 need `unit: :worker`, and for batches, rule 6 needs their time in service.

## Other rules that a user would notice
Setup and changes of total:
- Ratios contradict each other if they disagree by any amount. Repeated goals, and loops of ratios that agree, are accepted.
- If a change of total would leave a class with a backlog below its minimum, or any class at 0, that class gets just its minimum, or 1. The others pay for it in proportion to what they have above their own such floors.

Where the weight goes:
- Weight goes, in this order, to the minimums of classes that have work, the goals that fit, margins on the kept limits and on-time goals, the first goal that's set aside, dormant ratios that may come to hold, idle classes' minimums, and classes whose work is piling up. What's left is divided evenly, as far as the ratios allow.
- A class is idle if its report is all zeros, even if that shows its last backlog to have been dropped. A class with hung jobs isn't idle. An update lends out only an idle class's minimum, and only to goals.
- An idle class with a limit or an on-time goal holds its minimum, and the weight that the goal would need if that fits, at that goal's place in the order. So a less important goal may be set aside for it.
- A class has a use for workers until its jobs queue for under 5% of the time that they take. While another class could use them, it gets more only if a kept goal needs them, or for the margin of a kept on-time goal.
- The first goal that's set aside is relaxed and not dropped. It takes all the weight that's left, so classes that only less important goals name may fall to their minimums. Of workers, it takes only enough to bring its wait within about 15% of a job's time, and then shares the rest with the other classes. If it's an on-time goal, it takes at least the workers that its arrivals would keep busy, dropped or not, if those are spare.

Margins:
- A limit's margin aims at 75% of the limit, or for workers, 75% of the way from a job's time to the limit. An on-time goal's aims at its part being done within 75% of the deadline. Either lets its class give up at most a fifth of its weight in a period, apart from workers that a limited class has no use for. Neither ever costs a goal that fits.
- A margin gives way while its class is beating its goal. It then leaves what the less important limits, and the first goal that's set aside, need in order to keep up and to work off half of a backlog in a period. It leaves nothing for a goal that, beside those above it, would still be short by over 15% of the total. In such an overload, it only yields to the margins of the other kept limits.
- A class is beating its limit while its mean wait, over about its last 20 periods, is under 95% of the way to it. Without timings, only periods that averaged at least one item count toward that mean. It's beating an on-time goal while its recent misses are those of a part that's done within 90% of the deadline. It then gets only a third of that goal's margin, or as much as random traffic would if that's more.

Ratios:
- A ratio is met by speeding up its slower side, and no class is held below its minimum to slow it down.
- A ratio is dormant while its slower side's jobs take longer than the wait that it asks of them in the next period. Its other side is still left to queue, so that the ratio may come to hold, unless any kept limit or on-time goal would stop that queue short. Even a less important one does that, since a dormant ratio costs no goal. An on-time goal acts here as a limit would, at the wait that its weight is predicted to bring.
- A ratio gives way to a class's drops only if it keeps that class, or one that's tied to it by a more important ratio, waiting longer than its workers need to. So in a chain, the others still hold. Workers are spare if some are left once every class has all that it can use, with the ratio or without it.

Reading the reports:
- A report's counts needn't add up, since work may be dropped. Without timings, a class is taken to be served in order, and dropped work to come first from the period's arrivals, and then from the oldest of the backlog.
- A class's first mean wait drops all that was learned from its counts, even at the start.
- Between timings, a class's backlog is taken to be off by as much as it was at the last one. Its counts only tell its speed if that timing showed a queue of at least 5 that roughly matched the reported backlog. `measured_waits` still comes from the counts.
- Timings overrule a backlog that the reports keep catching at a high or a low, if the wait is under a period and the backlog is no more than the period's arrivals.
- Times in service are averaged over about the last 250 jobs, or 12 periods if that's more. One also stands for the next ten periods that complete jobs and don't give one. It's believed even if it's longer than the wait, and a negative one is refused even where it would have no effect.
- Hung jobs count against no on-time goal.

Predictions:
- Predicted waits leave out work that's expected to be dropped. That's as many arrivals as have lately been dropped, and with timings, as much of the backlog as seems to expire.
- A predicted wait that's too long for a Duration is given as the longest Duration.
- Predicted on-time parts count each miss as up to 1.25, so they're a little pessimistic. Like predicted waits, they're for the end of the next period.
- With shares and timings, a class with a short queue is judged by about its last 1,000 items or 20 periods, whichever is less. So a small change in its speed takes that long to be followed, unless it makes the queue grow.
- With shares, an idle class's next job is taken to run at the weight at which it began, or any lower one since. For 20 periods of work after being idle, a class's speed is judged by the weight that it had while it was busy, if that's below its mean weight.
- Without timings, the first guess at what an on-time goal needs goes by the total when its class's first jobs finish, and not by the one at setup. Until a job is missed or timed, it counts for at most twice the largest guess that a smaller total would give. It's restored if the total grows before jobs have shown that less will do.
- For a class's slowest job, a job's need is its wait times its class's weight, over the deadline. Where a period completes several, all that their mean is above the usual is put down to one of them. A late or dropped job needed at least the weight that it had.

What's forgotten:
- If a class stalls, and then drops its whole backlog and ends that period empty, the stall is forgotten. The weight that it drew is free at once.
- For an on-time goal, a spike is forgotten 30 periods later, as an outage is, unless there was another in the last 1,000 periods of work. A spike is a period that misses over a quarter of its jobs, and four times as many as usual, and either completes none or has 40% more arrivals than were expected or completed.
- With shares, a period is also forgotten if it misses every job, at a weight that was predicted to miss over half of them and more than the class's goals allow. If the class was lately idle, such a period doesn't put off the forgetting of an earlier one.
