# Reviews

## 7 January 2027, at cacafa6
No wrong figure, panic or lost data was found. One bug was, which is of speed.

### Bug: plans with layers for many named perils take minutes
**Input.** This adds 500 insured sites to the second example, and gives each its own fire layer in
Programme. That's about 5 more claims a year, and each can reach just one of the new layers.

    python3 - > tmp/sites.json <<'END'
    import json
    study = json.load(open("examples/programme.json"))
    fire, layers = study["perils"][2], study["plans"][2]["layers"]
    for name in (f"Site {i}" for i in range(500)):
        study["perils"].append({**fire, "name": name, "per_year": 0.01})
        layers.append({**layers[0], "name": name, "perils": [name]})
    print(json.dumps(study))
    END
    tmp/main compare tmp/sites.json

**The right answer** is a report in seconds. With the 500 perils and without their layers it takes
2.6 s, and those layers ignore more than 99% of the claims.

**What it did.** It took 173 s on 4 cores, and 37 s with 100 sites. Per-loss layers are slow too. With
10,000 small Everyday claims a year and 10 more hurricane regions, the example took 33 s. Giving every
plan four layers for each region took that to 252 s, though no layer covered Everyday.

### For the owner to decide
NOTES.md names each of these, and the program does as it says.

- **Should a deadline hold for a claim that we pay after it?** The ticket brings every later recovery
  forward, and the program doesn't. Take funds of 0, a fully covered claim of 100 on 1 March that's paid
  on 20 April, and a deadline of 40 days. An uncovered claim of 50 on 15 April finds funds of 0, where
  the ticket's words give 100. This is the open question in NOTES.md, and is still unanswered.
- **Should a deadline bring forward a payment to the reinsurer?** It can make a safe year run short.
  Take funds of 270 and a claim of 200 that's paid at once. One layer of 100 has a premium of 60, a
  reinstatement at 200% and `recovery_days` of 90, and a free layer of 100 above it pays in 30 days. The
  low is 10, and with a deadline of 0 on the first layer it's -10. This needs a reinstatement that
  costs more than the recovery, which is rare.
- **Should a reinsurer pay before we've paid the deductible?** A layer of 100 with a deductible of 100
  repaid a claim of 1 April that same day, though the deducted claim of 1 March wasn't paid until
  17 September. If the contract counts only paid claims, the reported lows are too hopeful.

### What was tried
- A separate model, written from README.md, on 3,000 random studies, or about 30,000 years of a plan.
  They mixed deadlines, deductibles, shares, named perils, per-claim layers, ties, storms that cross the
  new year, and amounts from a cent to 1e10. It agreed with `years`, with `replay`'s storm rows, layers
  and chart, and with `compare`'s net costs and three kinds of short. The 24 given cases match too.
- About 100 odd studies: numbers at and past each limit, `null`, repeated and misspelled fields, bad
  dates, names with commas, quotes and other scripts, and files that are empty, cut short or doubled.
  One message misleads, on input that nobody would have: a capped lognormal with a mean of 1e-200 is
  told to set a cap.
- A study from a pipe, a full or closed output, extreme seeds and year numbers, a year that's too large
  partway through a run, and one core against four, which print the same bytes.
- Large studies: 50 plans, 20,000 perils, 10,000 reinstatements, 50,000 claims a year and 300,000 years
  take time in step with their size. Four years of nearly 10,000,000 claims took 12 s and 7 GB.

## 7 January 2027, a second review, at a91574f
This looked where the first didn't, and found no wrong figure, panic or lost data. It found one more bug,
of memory and speed. The code hasn't changed, so the first review's bug and questions still stand.

### Bug: a few layers that each name many perils take gigabytes
**Input.** This splits the second example's hurricanes into a catalogue of 10,000 rare scenarios, has
Tower cover just those, and compares ten hours clauses. Unlike in the first review's bug, each plan has
only three layers. The file is 12 MB, and a year has as many claims as before, on average.

    python3 - > tmp/scenarios.json <<'END'
    import json
    study = json.load(open("examples/programme.json"))
    hurricane, tower = study["perils"].pop(0), study["plans"][0]
    names = [f"Hurricane scenario {i}" for i in range(10000)]
    study["perils"] += [{**hurricane, "name": name, "per_year": 0.00007} for name in names]
    for layer in tower["layers"]: layer["perils"] = names
    study["plans"] = [{**tower, "name": f"{h} hours", "hours_clause": h} for h in range(72, 82)]
    print(json.dumps(study))
    END
    /usr/bin/time tmp/main compare tmp/scenarios.json

**The right answer** is a report in seconds and well under a gigabyte, as it is without the layers'
`perils`. NOTES.md warns of gigabytes only for a year with millions of claims.

**What it did,** on 4 cores:

| | Without the layers' `perils` | With them |
|-|-|-|
| As above | 2.0 s, under 0.1 GB | 24 s, 7.1 GB |
| With `--years 50000` | 9.6 s, under 0.1 GB | 116 s, 7.1 GB |
| With 30 plans | 3.2 s, under 0.1 GB | Passed 15 GB in 4 s, so I stopped it |

With the three other perils removed, naming the scenarios changes no byte of the report, and still takes
it from 1.2 s to 24 s and 7.1 GB.

### For the owner to decide
The program does as README.md says in each of these.

- **Should per-loss layers wait on a per-claim reinsurer that hasn't paid yet?** They see only the
  remainder from the start, so free extra cover can make a plan less safe. Give the second example's Tower
  a per-claim layer for 30% of every Hurricane claim, with no premium and `recovery_days` of 365. Its short
  years rise from 1.19% to 1.73%, though those that end short fall from 0.21% to 0.09%.
- **Should a Pareto `cap` below its `min` be refused?** Every draw is then the cap, without a warning,
  though a uniform `min` above its `max` is refused. Writing Large fire's cap as 15, for 15 million,
  takes the second example's average claims from 26,085,466 to 22,372,426.
- **Should two reinsurers be able to share a layer?** Adding a copy of Top for its unplaced 10% is refused
  as an overlap. So a deadline that only one of a layer's reinsurers offers can't be valued.

### What was tried
- The draws, which the first review took as given. Nine sets of 300,000 sizes fit their exact curves,
  including very heavy tails. Counts of events have the right mean and variance over 200,000 years, with
  and without `swing`, and years don't move together. Seasons of one day, of the whole year and across the
  new year fill the right number of days. None of 255,000 years repeats, over 85 seeds and three places in
  the list of perils. Changing one peril and adding another left the others' claims alone.
- The rest of `compare`, worked out again from `years` on 500 random studies of 1 to 20,001 years: costs,
  the 95% range, "1 in N", the worst year, the ranking, rivals and close calls. For studies of up to 32
  years, the table of layers was worked out from `replay` of every year. All agreed, once my script
  rounded a tie such as 28.125% up, as the program does.
- Names that look like the program's own ("Total", "Deducted", "Hurricane 1", "--help"), a byte-order
  mark, Windows line ends, numbers as a spreadsheet might write them, a link, a folder, and the program's
  own output as a study. One message misleads: a Hebrew name that ends in an invisible right-to-left mark
  is told that it "must be a line of text that isn't blank".
- 3,000,000 small years took 7 s and 0.2 GB. `replay` of nearly 10,000,000 claims that all reach a
  per-claim layer took about 11 s and 7.2 GB, which is within what NOTES.md says.
