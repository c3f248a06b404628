# Notes

## Open questions about the spec
- **What is a wait?** It's taken to be a class's mean time in its backlog over one period, and not a percentile or a maximum.
- **Can a less important goal stay when a more important one is out of reach?** "Strictly" is read as no. Once a goal is set aside, so is every goal below it, even one that would have been cheap to keep.
- **What becomes of the minimum of a class with no backlog?** It's lent out only if the class had no work at all in the last period, and only if the goals can use it. Work that then arrives waits on a small weight until the next report.
- **Can a weight be 0?** No, so a minimum is at least 1. Many schedulers reject a weight of 0, and nothing can be learned about a class that's never served.

## Rules that must always hold
1. The weights are whole numbers that add up to the total I chose.
2. A class with a backlog never gets less than its minimum.
3. A goal is never set aside while a less important one is kept.
4. A goal is set aside only when the predictions leave no way to keep it, and the goals that are kept get the weight that they need.
5. Ratio goals that contradict each other are refused at setup, and those that agree never are.
6. When my service can meet the goals, its measured waits come to meet them, even if the first predictions were wrong.
7. A report that's refused changes nothing.

## Other rules that a user would notice
- Weight goes, in this order, to the minimums of classes that have work, the goals that fit, margins on the kept limits, the first goal that's set aside, idle classes' minimums, and classes whose work is piling up. What's left is divided evenly.
- A margin aims at 75% of the limit, and lets a limited class give up at most a fifth of its weight in a period. It never costs a goal that fits.
- The first goal that's set aside is relaxed and not dropped. It takes all the weight that's left, so classes that only less important goals name may fall to their minimums.
- An idle class with a limit holds its minimum, and the weight that the limit would need if that fits, at that goal's place in the order. So a less important goal may be set aside for it.
- A ratio is an equality, and not an upper bound. It's met by speeding up the slower side, and no class is held below its minimum to slow it down.
- Ratios contradict each other if they disagree by any amount. Repeated goals, and loops of ratios that agree, are accepted.
- A report's counts needn't add up, since work may be dropped. Without timings, a class is taken to be served in order, and dropped work to be the newest.
- A predicted wait that's too long for a Duration is given as the longest Duration.
