# Notes

## Open questions
None.

## Rules that must always hold
1. Nothing is recovered twice. Every loss divides exactly, in whole cents, between us and our
   reinsurers, nobody's part is negative, and on no day have the reinsurers paid more than we have.
2. No layer pays more than its limit on a loss (or on a claim, if it's per claim), or is restored more
   often than its terms allow.
3. A layer pays nothing for other perils or until its deductible is met. Then it pays all that it owes
   while it has cover left, and earlier losses (or claims, if it's per claim) use it first.
4. A claim belongs to at most one storm, and counts in exactly one loss.
5. All plans face the same years, and the same seed gives those years again.
6. Our funds account for every cent, and never fall lower than the low point that's reported.
7. Every year that counts in "By 31 Dec" or "Ends short" also counts in "Runs short", and each agrees
   with what `replay` shows for that year and plan.
8. Whether two plans are too close to call depends only on which years each runs short in.
9. What a per-claim layer pays depends on neither the hours clause nor the per-loss layers.
10. A deadline changes only when money moves. What each layer pays and charges in the year, and the
    closing funds, are the same as without it.
11. A deadline never makes a recovery later, and never moves another layer's.
12. In `replay`, an unrelated claim never goes by a storm's name.
13. Layers add little time for the claims that they don't cover, and a list of perils takes no more
    memory as more years are played.

## Other rules
- Reinstatements go by amount. One restores one whole limit, which several small losses may use a part
  at a time.
- Each year is a separate trial of the coming year, so funds don't carry over. It's followed until its
  last payment, with no income and no new events after 31 December.
- A year that first runs short after 31 December still counts as short.
- "By 31 Dec" counts the years whose funds are below the minimum at the start, or at the end of any day
  up to and including the first 31 December. "Ends short" counts those whose closing funds are below it.
- A plan and its rival are too close to call if (A − B)² is at most 4 × (A + B), where A and B are the
  numbers of years in which only the one or only the other runs short. That changes neither the order
  of the ranking nor the choice of rivals.
- A storm's windows are opened by its claims. The insurer doesn't place them, and keeps the bottom of
  each window's loss.
- A layer applies to every loss or claim of its perils, from a storm or not. It doesn't drop down when
  the one below is used up.
- A layer's `perils` are the names of perils, exactly as they're written, and never of storms such as
  "Gale 1". `null` is refused. Two layers that both leave it out count as sharing a peril, even in a
  study that has none.
- Per-loss layers see all of a claim that per-claim layers don't pay: what those deduct, their unplaced
  share, and what they have no cover left for. A claim that they pay in full still opens or joins its
  loss.
- A deductible is met in the order that slices take cover, and not in the order that they're paid. So a
  layer may pay for a later loss before the insurer has paid the earlier ones that it deducted.
- A deadline counts from the day of a loss's first claim, whatever the time of day, and even if
  per-claim layers pay all of that claim. It may fall after 31 December.
- A deadline is no advance. A claim that we pay after it is repaid on the day that we pay.
- Where a reinstatement costs more than the recovery that it comes off, a deadline brings that net
  payment forward too. So a deadline can lower the funds on some days.
- Two reinsurers can't share a layer. A second layer for its unplaced share is refused as an overlap.
- A layer's `premium` is what's paid for the share that's placed. A loss uses up its whole slice of the
  limit, whatever the share.
- A loss is dated by its first claim, and takes its cover then, even if a later loss is paid sooner.
  Losses of the same minute go in the order of their perils, and then of their storms. In a per-claim
  layer each claim goes by its own minute, with ties as `claims` lists them.
- A storm that starts in the year belongs to it, and its layers cover all of that storm, even a window
  that opens after 31 December.
- A season that wraps around the new year is the two ends of the same year. There's no 29 February.
- A storm's claims fall at random, evenly over its length. Storms are numbered by peril in the order
  that they start, and one that brings no claims is left out.
- Draws are capped, and then rounded to the nearest cent, day or claim. They have about 15 digits, so
  a fixed size or a cap above 1e13 may be off by some cents.
- A lognormal whose `sd` is over about 1e154 times its mean stops the run as too large, even with a cap.
- A uniform count or delay is drawn and then rounded, so its two ends come up half as often.
- A reinstatement's whole price is rounded down to a cent, and so is the part of that price that's due.
- Funds earn no interest, reinsurers always pay, and an insurer that runs short goes on paying.
- A year depends on the seed, its number and the perils in their order. Changing a peril's figures, or
  adding one at the end, leaves the others' claims as they were.
- `compare` rounds averages to whole units. It rounds funds down, or shows them to the cent if the
  minimum has cents. It shows "-" for a 1 in N low when fewer than N years were played.
- "1 in N" takes the worse year when N doesn't divide the number of years. With 199 years, "1 in 100"
  is the worst year, and with 200 it's the second worst.
- `replay` puts unrelated claims that reach no layer of their peril into one row. It can show any year,
  even one past the study's `years`.
- `replay` adds " (unrelated)" only if the two names are exactly the same, spaces and capitals included.
- A per-claim layer's "Used up on" is the date of a claim, so it may be later than the date of the row
  that's marked "used up:", and rows below that one may have used the layer too.
- `replay`'s chart shows the lowest funds at the end of any day in each month, and January's include
  the opening funds. "Later" covers every day from the next 1 January to the last payment. A row is
  drawn with "!" if it's short, and otherwise with "#".
- In CSV, 1 January is day 1. Names are as they're written, so a spreadsheet would run one that starts
  with "=" as a formula.
- A study is refused if it has an unknown field, no plan, or a repeated name among its perils, its
  plans or one plan's layers.
- A name is refused if it's blank, or has a control character, a line separator or a mark of direction.
  It's blank if it has only white space and zero-width characters, so a lone right-to-left mark isn't,
  and is told that it has an invisible character.
- Nothing is cut down to fit. An amount, a year's claims, a layer's cover with its reinstatements and a
  plan's highest cost may each be up to 1e15, a delay or a storm up to 1e9 days, and an hours clause up
  to a year. A year may have 10,000,000 claims, which can take 3 GB for each core, or 8 GB in `replay`.
  A year that passes these stops the run, and `years` may have printed earlier rows by then.
