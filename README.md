# stormyears

stormyears is a command that helps an insurer choose its reinsurance. You describe the storms and other
claims that you expect, and the plans of cover that you could buy. It makes up thousands of possible years,
and plays each one through every plan. Then it tells you what each plan costs, how often your funds would
run short under it, and how low they could fall.

## A few terms

A *loss* is the claims that one storm brings within a set number of hours, or one claim that's unrelated
to any storm. A *peril* is a cause of claims, such as hurricanes or fires. A *plan* is a list of layers.

- A **layer** is a contract in which a reinsurer pays a slice of each large loss.
- Its **attachment** is where that slice starts, and its *limit* is how large the slice can be. A layer
  with an attachment of 10 million and a limit of 15 million pays nothing on a loss of 8 million,
  2 million on a loss of 12 million, and 15 million on a loss of 40 million.
- Paying uses up the limit for the rest of the year. A **reinstatement** restores it once, usually for
  a further premium. With one reinstatement, that layer can pay 30 million in a year, and is then
  *used up*.

## First steps

Run these commands in this folder. The first builds the program, with Stet's compiler.

    stet build -o tmp/stormyears

### Compare the plans

A *study* is a file that describes the insurer, its perils and the plans.
[examples/coast.json](examples/coast.json) has four plans, and playing its 10,000 years takes about a
second.

    tmp/stormyears compare examples/coast.json

The report begins with each plan's cost in an average year. Its next table shows how safe each one is:

    Lowest funds (they open at 35,000,000, and are short below 0)
    Plan      Runs short       95% range  By 31 Dec  Ends short     1 in 10     1 in 100     1 in 200         Worst  In year
    No cover       3.23%  2.90% to 3.59%      2.07%       2.96%  23,307,740  -26,254,196  -44,597,288  -143,183,963     8292
    One shot       1.53%  1.31% to 1.79%      1.29%       0.90%  23,837,619   -3,752,935  -12,450,111  -106,386,407     8292
    Low only       2.53%  2.24% to 2.86%      1.76%       2.26%  24,097,415  -19,321,914  -34,361,249  -126,383,963     8292
    Tower          1.19%  1.00% to 1.42%      1.11%       0.21%  23,866,684   -1,449,624   -6,389,684   -81,265,853     8292

With no cover, the funds fall below 0 in 3.23% of the years. The plan named Tower, which has three
layers, brings that down to 1.19%. The report goes on to say how often each layer is used up, and
ranks the plans by cost.

### Replay a bad year

The report names years that are worth a look. Year 8292 is the worst, and year 35 is the first that
uses up Tower's lowest layer. The study's *seed* fixes the random draws, so you can see either again.

    tmp/stormyears replay examples/coast.json 35 --plan Tower

It begins with who paid for each loss. The last three columns are the plan's layers, and "Other claims"
gathers the unrelated claims that reach none of them.

    Date    Loss           Claims          Amount  Insurer keeps                   First         Second           Top
    24 Jan  Winter gale 1     134    1,022,006.44   1,022,006.44                       -              -             -
    6 Aug   Hurricane 1       157    3,415,079.85   3,415,079.85                       -              -             -
    21 Aug  Hurricane 2     2,768   67,926,676.41  10,792,667.65           15,000,000.00  35,000,000.00  7,134,008.76
    6 Sep   Hurricane 3     1,164   27,363,777.28  10,000,000.00  used up: 15,000,000.00   2,363,777.28             -
    8 Oct   Hurricane 4       128    2,869,520.76   2,869,520.76                       -              -             -
    20 Nov  Winter gale 2     333    2,905,627.03   2,905,627.03                       -              -             -
            Other claims      607   14,066,014.66  14,066,014.66                       -              -             -
            Total           5,291  119,568,702.43  45,070,916.39           30,000,000.00  37,363,777.28  7,134,008.76

First is the layer that's described above. Hurricane 2 takes its whole limit, and Hurricane 3 takes its
one reinstatement. The report then adds up the year, and ends with the low point and a chart of the funds:

    Funds are lowest on 25 Oct, at -3,834,193.55. They first run short on 14 Oct.

The year closes with over 16 million. It runs short because the insurer pays its claims before its
reinsurers pay it back.

To try your own figures, copy the example, and edit it as [The study file](#the-study-file) describes.

## What's proved, and what's only tested

The rules on money are proved for any plan and any year's claims, unless the run stops with an error.
Each claim counts in exactly one loss, and each loss divides exactly between the insurer and its
reinsurers. No layer pays beyond its limit, or is restored more than its terms allow. The funds never
end a day below the year's low point. In `compare` and `years`, every plan plays the very same years.

Reading the study, drawing the claims, the statistics and all that's printed are only tested.
[The last section](#the-proofs-and-tests-in-full) has both lists in full.

## The commands

| Command | What it prints |
|-|-|
| `compare STUDY` | Each plan's average cost, chance of running short and low funds, and how often and when each layer is used up |
| `replay STUDY YEAR` | One year, loss by loss and to the cent, with a chart of the funds. `compare` names years that are worth a look |
| `years STUDY` | Each plan's result in each year, as CSV |
| `claims STUDY YEAR` | Every claim of one year, as CSV |

`--seed N` replaces the study's seed, and `compare` and `years` also take `--years N`.

    tmp/stormyears years examples/coast.json --years 1000 > tmp/years.csv
    tmp/stormyears claims examples/coast.json 35 > tmp/claims.csv

The exit code is 1 if a year is too large to count, 2 for a mistake in the study or the command
line, and 3 if the output couldn't be written.

## Reading a comparison

"Runs short" is the share of years whose funds are ever below the minimum, even after 31 December.
Two more columns say what kind of short. Each is a share of all the years played, and a short year
may count in both, in one or in neither.

- "By 31 Dec" counts the years whose funds are below the minimum at the start, or at the end of any
  day up to and including the first 31 December.
- "Ends short" counts those whose closing funds, after the last payment and the last recovery, are
  below the minimum. Funds exactly at the minimum aren't short. The other short years recover, so they
  call for a line of credit and not for more cover.

"1 in 100" is the low that one year in a hundred reaches or passes. If the years don't divide evenly,
it errs on the low side. The 95% range allows only for the limited number of years, and not for
mistaken assumptions.

`compare` ends by ranking the plans from cheapest to dearest, and sets each against its rival, the
safest one before it. They faced the same years, so they're judged year by year. If only the rival runs
short in A years and only this plan in B, and (A − B)² is at most 4 × (A + B), the line ends with "(too
close to call)". So 4 against 0 is too close, and 5 against 0 isn't. The remark speaks only of short
years, and not of cost. Playing more years, with `--years`, may settle it.

## The study file

Start from [examples/coast.json](examples/coast.json), whose figures are made up. Money is in any one
currency, with up to two decimal places. A field is required unless a default is in brackets.

| Part | Fields |
|-|-|
| The study | `insurer`, `perils`, `plans`, `seed` [1], `years` [10000] |
| The insurer | `opening_funds`; `yearly_income`, after expenses and before claims and reinsurance; `minimum_funds` [0], below which it's short |
| A peril | `name`; `per_year`, the average number of events; `size` and `delay_days`, the distributions of a claim's amount and of the wait until it's paid; `season` [all year], as `{"from": "1 Nov", "to": "15 Mar"}`; `swing` [0]; `storm` [none] |
| A storm | `claims` and `hours`, the distributions of how many claims it brings and how long it lasts. Without `storm`, each of a peril's events is one unrelated claim |
| A plan | `name`; `layers`, from the lowest up and not overlapping, with the exceptions [below](#kinds-of-layer); `hours_clause` [72] |
| A layer | `name`; `attachment` and `limit`; `premium`; `share_percent` [100]; `reinstatement_percents` [none]; `recovery_days` [0]; `settle_within_days` [no [deadline](#a-deadline-for-settling)]; `perils` [all]; `per_claim` [false]; `yearly_deductible` [0] |

The number of events in a year is Poisson. `swing` bunches them into bad years: each year's rate is
`per_year` times a lognormal factor whose mean is 1 and whose standard deviation is `swing`.

A distribution is one of these. The last three may have a `cap`, such as a policy limit, and a larger
draw then counts as the cap. A Pareto's `cap` can't be below its `min`, even in a peril that never happens.

    {"kind": "fixed", "value": 30}
    {"kind": "uniform", "min": 12, "max": 96}
    {"kind": "exponential", "mean": 25}
    {"kind": "lognormal", "mean": 8000, "sd": 12000}
    {"kind": "pareto", "min": 500000, "shape": 1.6, "cap": 15000000}

A count of claims or a delay is drawn and then rounded. So the two ends of a uniform one come up half
as often as the numbers between them: 1 to 3 claims gives 2 half of the time.

## Kinds of layer

A layer has three optional fields that may be combined. [examples/programme.json](examples/programme.json)
uses them all. It adds a per-claim fire layer to Tower, and then a layer that waits for a run of storms,
which brings the years that end short down from 0.21% to 0.03%.

    tmp/stormyears compare examples/programme.json
    tmp/stormyears replay examples/programme.json 258 --plan Programme

- **`perils`** is a list of the study's peril names, and the layer ignores every other peril. An empty
  list, a repeated name or an unknown name is refused.
- **`per_claim`**, if it's true, has the layer meet each claim by itself, even within a storm. Its terms
  work as they do for a loss. Claims take its cover in the order of their own dates and times, with ties
  as `claims` lists them, and it pays `recovery_days` after each claim is paid, or sooner under a
  deadline. The other layers are per loss, and see only the *remainder* of each claim: the claim less
  what the per-claim layers pay on it, before any price of reinstatement. That's so whether or not those
  reinsurers have paid yet.
- **`yearly_deductible`** has the insurer keep the first this much of the layer's slices in the year, in
  the order that they take cover. A slice is cut to the limit first, and counts in full whatever the
  share. What's deducted uses no cover and costs no reinstatement. In the slice that finishes the
  deductible, the insurer's earliest payments are the deducted ones. So a layer of 100 above 50, with a
  deductible of 120, pays 0, 40 and 40 on losses of 400, 110 and 90.

Two layers of the same kind (per claim, or per loss) that share a peril see the same amount. So they must
be listed from the lowest up and not overlap, even with others between them. Any other two may overlap,
and come in either order.

Reports keep the plan's order of layers, and a year in which a layer only deducts isn't a "Hit".
`replay` shows whole losses. A per-claim layer's cell is its total for that loss's claims, "used up:" marks
the loss whose claim took its last cover, and "-" means that no cover was used. An unrelated claim has its
own row if it has a slice in a layer that covers its peril, even if that's deducted or finds no cover. If
the plan has a deductible, the table of layers shows how much each layer "Deducted".

If an unrelated claim's peril has the name of one of that year's storms, such as "Winter gale 1", `replay`
adds " (unrelated)" to the name in its row. `claims` doesn't, as it gives each claim's kind.

## A deadline for settling

A layer's `settle_within_days` is a whole number from 0 to 1,000,000,000, which may be less or more than
its `recovery_days`. Its deadline for a loss is that many days after the loss's date, so 0 means that
very day. Each of a storm's losses has its own, and a per-claim layer counts from each claim's own date.

A recovery that would come after the deadline is brought forward to it, along with the price of
reinstatement that comes off it. But **a reinsurer never pays before the insurer has**, so a claim that's
paid after the deadline is repaid on the day that it's paid. With `recovery_days` of 30 and
`settle_within_days` of 40, a loss of 1 March has a deadline of 10 April:

| The insurer pays a claim on | Repaid without the deadline | Repaid with it |
|-|-|-|
| 5 March | 4 April | 4 April |
| 25 March | 24 April | 10 April |
| 20 April | 20 May | 20 April |

A deadline changes only when its layer's money moves. So it can change the lows, the short years and the
chart, but not the costs or "Ends short". To see what one is worth, compare a plan with a copy that has
it. In the second example, a deadline of 30 days on all of Programme's layers takes its short years from
1.15% to 0.05%, and one of 60 days takes them only to 1.04%.

## How a year is played

1. The year starts with the opening funds and fresh layers. Premiums are paid on 1 January, and income
   arrives evenly over 365 days.
2. Claims are grouped into losses. A storm's first claim opens a window of `hours_clause` hours, and
   that storm's claims within it are one loss. Its next claim opens another. An unrelated claim is a
   loss by itself.
3. Claims meet the per-claim layers of their peril in date order, each as if it were a loss. Then what
   remains of each loss meets the per-loss layers of its peril, in date order. A layer's slice is the
   part above its `attachment`, up to its `limit`. After any deductible, it covers as much of that as it
   has cover left for. The reinsurer pays `share_percent` of what's covered, rounded down to a cent, and
   the insurer keeps all the rest.
4. Used cover is restored at once, while reinstatements last. `[100, 50]` restores two whole limits,
   the first for 100% of the premium and the second for 50%. Small losses use one a part at a time, and
   a part of one costs that part of its price.
5. The insurer pays each claim after its delay. As its payments on a loss climb through a layer, the
   reinsurer pays it back `recovery_days` later, less the price of the reinstatement. If that's after
   the layer's deadline for the loss, it pays on the deadline, or on the day that the insurer pays if
   that's later still. Only the remainder of each claim climbs through the per-loss layers.
6. The year runs short if the funds are below the minimum at the start or at the end of any day,
   up to its last payment. So a year can run short while it waits for a reinsurer.

## The proofs and tests in full

These rules are proved for any plan and any year's claims, unless the run stops with an error.

**Claims and losses**

- Each claim divides exactly between the per-claim layers and its remainder, which keeps the claim's
  dates. Each loss then divides exactly between the insurer and the per-loss layers. Nobody's part is
  negative, and the parts add up to the year's claims.
- Each claim counts in exactly one loss, which is of its own storm. No loss runs past the hours clause
  or is closed before it, and an unrelated claim is a loss by itself.
- Losses take cover in date order. Ties within a minute go by peril and then by storm.

**Layers**

- A layer pays nothing for other perils, or until the year's slices have met its deductible. A slice
  counts from the date of its loss, even if the insurer hasn't paid it yet.
- After that it pays its share of each loss's slice, for as long as it has cover. It's used up on the
  date of the loss that takes the last of that cover.
- It never pays more than its limit on a loss, or more in a year than its limit and its reinstatements.
  No more is restored than those allow.
- A per-claim layer does all of that with each claim in place of a loss, and takes ties in the order
  that the year's claims are listed. Neither the hours clause nor any other layer changes what it pays.
- Reinstatements cost what step 4 says, with each whole price and then its part rounded down. They
  never cost more than all their percentages of the premium. Cover that isn't used isn't charged for.
- The check on overlaps refuses exactly the plans that break the [rule above](#kinds-of-layer).

**When money moves**

- Income, claims and recoveries move on the days that steps 1 and 5 give.
- A reinsurer never pays before the insurer has, even to meet a deadline. On no day have the reinsurers
  together sent more than the insurer has paid. What they send is net of the price of reinstatement.
- A deadline never makes a recovery later, and never moves another layer's. With it or without it, each
  layer pays and charges the same, and the funds close the same. It can still lower the funds for a
  time, if a reinstatement costs more than the recovery that it comes off.

**Funds and short years**

- The low point is the lowest of the opening funds and the funds at the end of each day, and its date
  is the first time that they reach it. "By 31 Dec" goes by the same low over just the first 365 days.
- The closing funds are the opening funds and the income, less the claims kept, the premiums and the
  reinstatements.
- `compare` counts a year as "Runs short", "By 31 Dec" or "Ends short" exactly when its low point, its
  low by 31 December or its closing funds are below the minimum. A year that counts in either of the
  last two also runs short.
- In `compare` and `years`, every plan plays the very same year, which depends only on the perils, the
  seed and the year's number.

[src/owed.stet](src/owed.stet) defines what a layer owes for these proofs. They start from a year's
claims, and stop at its figures and whether it counts as short. All that comes before and after is only
tested:

- **The draws:** each distribution's shape and cap, the rounding, each claim's peril and the day that it
  falls due, the spread of events over a season and of claims over a storm, and that perils, years and
  seeds don't move together. The statistical tests use fixed seeds and allow about four standard errors,
  so a small bias could pass. The examples have to give the figures that are shown above.
- **Reading the study,** including that a layer's perils are the study's, that a Pareto's cap isn't below
  its min, and what a refused name is told.
- **The statistics and all that's printed.** That includes that `compare` counts each year once, whether
  two plans are too close to call, and the verdicts on running short in `years` and `replay`. It also
  includes `replay`'s row for each loss and the name on it, the daily funds behind its chart, and that
  `replay` and `claims` show the same year that `compare` played.

test/audit.py takes the claims that the built program lists for 300 years of three studies. From those
it works out again the figures in `years` and `compare`, and in `replay` for some years, including all
that run short. Playing a year is also compared with a slow model that hands out cover a cent at a time.

test/growth.py checks that each command takes under a minute on a study that's
very large in one way and tiny in the others. test/cost_of_layers.py checks that layers add little time for
the claims that they don't cover, whether those are of another peril or below the attachment.
test/cost_of_terms.py checks that a long list of perils or reinstatements adds little time, and takes no
more memory as more years are played. Time still grows with the number of layers that each loss reaches.

Checked as it runs: the study's ranges, that layers don't overlap, that no sum overflows, and that the
lowest row of `replay`'s chart is the low point above it, in the same month.
