# Reviews

## 7 January 2027, at cacafa6
No wrong figure, panic or lost data was found. One bug was, which is of speed.

### Bug: plans with layers for many named perils take minutes
**Input.** This adds 500 insured sites to the second example, and gives each its own fire layer in
Programme. That's about 5 more claims a year, and each can reach just one of the new layers.

    python3 - > tmp/sites.json <<'END'
    import json
    study = json.load(open("examples/programme.json"))
    fire, layers = study["perils"][2], study["plans"][2]["layers"]
    for name in (f"Site {i}" for i in range(500)):
        study["perils"].append({**fire, "name": name, "per_year": 0.01})
        layers.append({**layers[0], "name": name, "perils": [name]})
    print(json.dumps(study))
    END
    tmp/main compare tmp/sites.json

**The right answer** is a report in seconds. With the 500 perils and without their layers it takes
2.6 s, and those layers ignore more than 99% of the claims.

**What it did.** It took 173 s on 4 cores, and 37 s with 100 sites. Per-loss layers are slow too. With
10,000 small Everyday claims a year and 10 more hurricane regions, the example took 33 s. Giving every
plan four layers for each region took that to 252 s, though no layer covered Everyday.

### For the owner to decide
NOTES.md names each of these, and the program does as it says.

- **Should a deadline hold for a claim that we pay after it?** The ticket brings every later recovery
  forward, and the program doesn't. Take funds of 0, a fully covered claim of 100 on 1 March that's paid
  on 20 April, and a deadline of 40 days. An uncovered claim of 50 on 15 April finds funds of 0, where
  the ticket's words give 100. This is the open question in NOTES.md, and is still unanswered.
- **Should a deadline bring forward a payment to the reinsurer?** It can make a safe year run short.
  Take funds of 270 and a claim of 200 that's paid at once. One layer of 100 has a premium of 60, a
  reinstatement at 200% and `recovery_days` of 90, and a free layer of 100 above it pays in 30 days. The
  low is 10, and with a deadline of 0 on the first layer it's -10. This needs a reinstatement that
  costs more than the recovery, which is rare.
- **Should a reinsurer pay before we've paid the deductible?** A layer of 100 with a deductible of 100
  repaid a claim of 1 April that same day, though the deducted claim of 1 March wasn't paid until
  17 September. If the contract counts only paid claims, the reported lows are too hopeful.

### What was tried
- A separate model, written from README.md, on 3,000 random studies, or about 30,000 years of a plan.
  They mixed deadlines, deductibles, shares, named perils, per-claim layers, ties, storms that cross the
  new year, and amounts from a cent to 1e10. It agreed with `years`, with `replay`'s storm rows, layers
  and chart, and with `compare`'s net costs and three kinds of short. The 24 given cases match too.
- About 100 odd studies: numbers at and past each limit, `null`, repeated and misspelled fields, bad
  dates, names with commas, quotes and other scripts, and files that are empty, cut short or doubled.
  One message misleads, on input that nobody would have: a capped lognormal with a mean of 1e-200 is
  told to set a cap.
- A study from a pipe, a full or closed output, extreme seeds and year numbers, a year that's too large
  partway through a run, and one core against four, which print the same bytes.
- Large studies: 50 plans, 20,000 perils, 10,000 reinstatements, 50,000 claims a year and 300,000 years
  take time in step with their size. Four years of nearly 10,000,000 claims took 12 s and 7 GB.
