# Notes

## Open questions
SPEC.md is a brief. These are the readings that change the figures most, and what was chosen.

- **Is a reinstatement counted by amount or by occasion?** By amount, as is usual in the market. One
  reinstatement restores one whole limit, which several small losses may use a part at a time.
- **Do funds carry over from one year to the next?** No. Each year is a separate trial of the coming
  year. It starts with the opening funds and fresh layers, and is followed until its last payment,
  with no income and no new events after 31 December.
- **Should a year count as short if that only happens after 31 December?** It does, though a real
  insurer would have the next year's income by then, and its claims. In the example, 116 of the 323
  short years with no cover first run short after the year ends, and 8 of Tower's 119.
- **Is a long storm one loss?** Only within the plan's hours clause, which is 72 hours unless the plan
  says otherwise. Its later claims make further losses, and the insurer keeps the bottom of each.
  The insurer doesn't get to place the windows to its advantage, as some contracts allow.
- **Do this year's layers cover a loss that opens next year?** Yes, if its storm started in this one.
  A long storm from 31 December can recover on a window that opens on 3 January, where a contract may
  cover only the losses that begin in its term.
- **Which year is "1 in N" when N doesn't divide the number of years?** The worse of the two nearest.
  With 199 years, "1 in 100" is the worst year, and with 200 it's the second worst. The other choice
  would make a short run look safer.
- **Should a uniform count or delay make each whole number equally likely?** It's drawn from the whole
  range and rounded, so its two ends come up half as often: 1 to 3 claims gives 2 half of the time.
- **Should the ranking say when two plans are too close to call?** It goes by the years as played, with
  no test of significance. With 200 years of the example, Tower is safer than One shot on four of the
  seeds 1 to 8, and no safer on the others.
- **Will anyone open CSV from someone else's study in a spreadsheet?** It's assumed that they won't.
  Names are written as they are, so a spreadsheet would run one that starts with "=" as a formula.

## Rules that must always hold
1. Every loss divides exactly, in whole cents, between us and our reinsurers, and nobody's part is
   negative.
2. No layer pays more than its limit on a loss, or is restored more often than its terms allow.
3. A layer pays all that it owes while it has cover left, and earlier losses use it first.
4. A claim belongs to at most one storm, and counts in exactly one loss.
5. All plans face the same years, and the same seed gives those years again.
6. Our funds account for every cent, and never fall lower than the low point that's reported.

## Other rules
- Every layer applies to every loss, from a storm or not. A layer doesn't drop down when the one below
  is used up.
- A layer's `premium` is what's paid for the share that's placed. A loss uses up its whole slice of the
  limit, whatever the share.
- A loss is dated by its first claim, and takes its cover then, even if a later loss is paid sooner.
  Losses of the same minute go in the order of their perils, and then of their storms.
- A storm that starts in the year belongs to it, and is covered by its layers, even past 31 December.
- A season that wraps around the new year is the two ends of the same year. There's no 29 February.
- A storm's claims fall at random, evenly over its length. Storms are numbered by peril in the order
  that they start, and one that brings no claims is left out.
- Draws are capped, and then rounded to the nearest cent, day or claim. They have about 15 digits, so
  a fixed size or a cap above 1e13 may be off by some cents.
- A reinstatement's whole price is rounded down to a cent, and so is the part of that price that's due.
- Funds earn no interest, reinsurers always pay, and an insurer that runs short goes on paying.
- A year depends on the seed, its number and the perils in their order. Changing a peril's figures, or
  adding one at the end, leaves the others' claims as they were.
- `compare` rounds averages to whole units. It rounds funds down, or shows them to the cent if the
  minimum has cents. It shows "-" for a 1 in N low when fewer than N years were played.
- `replay` puts unrelated claims that reach no layer into one row. It can show any year, even one past
  the study's `years`.
- `replay`'s chart shows the lowest funds at the end of any day in each month, and January's include
  the opening funds. "Later" covers every day from the next 1 January to the last payment. A row is
  drawn with "!" if it's short, and otherwise with "#".
- In CSV, 1 January is day 1.
- A study is refused if it has an unknown field, no plan, or a repeated name among its perils, its
  plans or one plan's layers.
- Nothing is cut down to fit. An amount, a year's claims, a layer's cover with its reinstatements and a
  plan's highest cost may each be up to 1e15, a delay or a storm up to 1e9 days, and an hours clause up
  to a year. A year may have 10,000,000 claims, which can take 3 GB for each core, or 7 GB in `replay`.
  A year that passes these stops the run, and `years` may have printed earlier rows by then.
