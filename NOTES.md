# Notes

## Open questions
None.

## Rules that must always hold
1. Nothing is recovered twice. Every loss divides exactly, in whole cents, between us and our
   reinsurers, nobody's part is negative, and on no day have the reinsurers paid more than we have.
2. A layer pays nothing for other perils or until its deductible is met. Then it pays all that it owes
   while it has cover left, earliest loss first. It never pays more than its limit on a loss, or is
   restored more often than its terms allow. To a per-claim layer, each claim is a loss.
3. What a per-claim layer pays depends on neither the hours clause nor the per-loss layers.
4. A deadline changes only when its own layer's money moves, and never makes a recovery later. What
   each layer pays and charges in the year, and the closing funds, are the same as without it.
5. A claim belongs to at most one storm, and counts in exactly one loss. In `replay`, an unrelated
   claim never goes by a storm's name.
6. All plans face the same years, and the same seed gives those years again.
7. Our funds account for every cent, and never fall lower than the low point that's reported.
8. Every year that counts in "By 31 Dec" or "Ends short" also counts in "Runs short", and each agrees
   with what `replay` shows for that year and plan.
9. Whether two plans are too close to call depends only on which years each runs short in.
10. Layers add little time for the claims that they don't cover, and a list of perils takes no more
    memory as more years are played.

## Other rules

### The study
- A study is refused if it has an unknown field, no plan, or a repeated name among its perils, its
  plans or one plan's layers.
- A name is refused if it's blank, or has a control character, a line separator or a mark of direction.
  It's blank if it has only white space and zero-width characters, so a lone right-to-left mark isn't,
  and is told that it has an invisible character.
- A layer's `perils` have to match exactly, and can't be storms such as "Gale 1". `null` is refused.
  Two layers that both leave it out count as sharing a peril, even in a study that has none.

### Drawing a year
- A year depends on the order of the perils. Changing a peril's figures, or adding one at the end,
  leaves the others' claims as they were.
- A season that wraps around the new year is the two ends of the same year. There's no 29 February.
- A storm's claims fall at random, evenly over its length. Storms are numbered by peril in the order
  that they start, and one that brings no claims is left out.
- Draws are capped, and then rounded to the nearest cent, day or claim.

### Playing a year
- There's no income and no new event after 31 December. A storm that starts in the year belongs to it,
  and its layers cover all of that storm, even a window that opens after 31 December.
- A loss is dated by its first claim, even if per-claim layers pay all of that claim. Its deadline
  counts from that day, whatever the time of day, and may fall after 31 December.
- A loss takes its cover on its date, even if a later loss is paid sooner. So a layer may pay for a
  later loss before the insurer has paid the earlier ones that it deducted.
- A layer doesn't drop down when the one below is used up.
- A layer's `premium` is what's paid for the share that's placed. A loss uses up its whole slice of the
  limit, whatever the share.

### Reports
- `compare` rounds averages to whole units. It rounds funds down, or shows them to the cent if the
  minimum has cents. It shows "-" for a 1 in N low when fewer than N years were played.
- `replay` can show any year, even one past the study's `years`.
- `replay` adds " (unrelated)" only if the two names are exactly the same, spaces and capitals included.
- A per-claim layer's "Used up on" is the date of a claim, so it may be later than the date of the row
  that's marked "used up:", and rows below that one may have used the layer too.
- `replay`'s chart shows the lowest funds at the end of any day in each month, and January's include
  the opening funds. "Later" covers every day from the next 1 January to the last payment. A row is
  drawn with "!" if it's short, and otherwise with "#".
- In CSV, 1 January is day 1. Names are as they're written, so a spreadsheet would run one that starts
  with "=" as a formula.

### Known limits
- Funds earn no interest, reinsurers always pay, and an insurer that runs short goes on paying.
- Two reinsurers can't share a layer. A second layer for its unplaced share is refused as an overlap.
- Draws have about 15 digits, so a fixed size or a cap above 1e13 may be off by some cents.
- A lognormal whose `sd` is over about 1e154 times its mean stops the run as too large, even with a cap.
- Nothing is cut down to fit. An amount, a year's claims, a layer's cover with its reinstatements and a
  plan's highest cost may each be up to 1e15, a delay or a storm up to 1e9 days, and an hours clause up
  to a year. A year may have 10,000,000 claims, which can take 3 GB for each core, or 8 GB in `replay`.
  A year that passes these stops the run, and `years` may have printed earlier rows by then.
