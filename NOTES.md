# Notes

## Open questions
SPEC.md is a brief. These are the readings that change the figures most, and what was chosen.

- **Is a reinstatement counted by amount or by occasion?** By amount, as is usual in the market. One
  reinstatement restores one whole limit, which several small losses may use a part at a time.
- **Do funds carry over from one year to the next?** No. Each year is a separate trial of the coming
  year. It starts with the opening funds and fresh layers, and is followed until its last payment,
  with no income and no new claims after 31 December.
- **Is a long storm one loss?** Only within the plan's hours clause, which is 72 hours unless the plan
  says otherwise. Its later claims make further losses, and the insurer keeps the bottom of each.
  The insurer doesn't get to place the windows to its advantage, as some contracts allow.

## Rules that must always hold
1. Every loss divides exactly, in whole cents, between us and our reinsurers, and nobody's part is
   negative.
2. No layer pays more than its limit on a loss, or is restored more often than its terms allow.
3. A layer pays all that it owes while it has cover left, and earlier losses use it first.
4. A claim belongs to at most one storm, and counts in exactly one loss.
5. All plans face the same years, and the same seed gives those years again.
6. Our funds account for every cent, and never fall lower than the low point that's reported.
