#!/bin/sh
# Plays a year with nearly the most claims and money that a year may have, and one with too many.
set -eu

study() {
  cat <<STUDY
{"years": 1,
 "insurer": {"opening_funds": 1e15, "yearly_income": 1e15},
 "perils": [{"name": "Flood of claims", "per_year": $1,
             "size": {"kind": "fixed", "value": 1e8},
             "delay_days": {"kind": "uniform", "min": 0, "max": 1e9}}],
 "plans": [{"name": "Huge", "layers": [{"name": "All", "attachment": 0, "limit": 2.5e14,
            "premium": 5e14, "reinstatement_percents": [100], "recovery_days": 1000000000}]}]}
STUDY
}

study 9980000 > full.json
"$PROGRAM" years full.json > out
grep -q ',500000000000000.00,500000000000000.00,500000000000000.00,.*,1$' out

# The longest deadline changes nothing but the low point and its day.
cut -d, -f1-7,10- out > waits
sed 's/"recovery_days"/"settle_within_days": 1000000000, &/' full.json > deadline.json
"$PROGRAM" years deadline.json > out
cut -d, -f1-7,10- out | diff waits -

# A per-claim layer pays half of every claim, after its deductible.
sed 's/"layers": \[/&{"name": "Each", "per_claim": true, "perils": ["Flood of claims"], "attachment": 0,\
  "limit": 1e15, "share_percent": 50, "premium": 0, "yearly_deductible": 1e14},/' full.json > each.json
"$PROGRAM" years each.json > out
claims=$(sed -n 's/^1,Huge,\([0-9]*\).*/\1/p' out)
recovered=$(((claims - 100000000000000) / 2 + 500000000000000))
grep -q ",$((claims - recovered)).00,$recovered.00," out

study 1e15 > over.json
code=0
"$PROGRAM" compare over.json > out 2> err || code=$?
[ "$code" = 1 ]
[ ! -s out ]
grep -q 'more than 10,000,000 claims' err
