# Notes

## Open questions about the spec
- **What is a wait?** It's taken to be a class's mean time in its backlog over one period, and not a percentile or a maximum.
- **Can a less important goal stay when a more important one is out of reach?** "Strictly" is read as no. Once a goal is set aside, so is every goal below it, even one that would have been cheap to keep.
- **What becomes of the minimum of a class with no backlog?** It's lent out only if the class had no work at all in the last period, and only if the goals can use it. Work that then arrives waits on a small weight until the next report.
- **Can a weight be 0?** No, so a minimum is at least 1. Many schedulers reject a weight of 0, and nothing can be learned about a class that's never served.

## Rules that must always hold
1. The weights are whole numbers that add up to the total I chose.
2. A class with a backlog never gets less than its minimum.
3. A goal is never set aside while a less important one is kept.
4. A goal is set aside only when the predictions leave no way to keep it, and the goals that are kept get the weight that they need.
5. Ratio goals that contradict each other are refused at setup, and those that agree never are.
6. When my service can meet the goals, its measured waits come to meet them, even if the first predictions were wrong.
7. A report that's refused changes nothing.
