#!/usr/bin/env python3
"""Runs each command on studies that are very large in one way. It has to take seconds, not minutes."""
from decimal import Decimal

from large_studies import MANY, layer, peril, plan, play, storm

play("storms", [peril(per_year=MANY, storm=storm(1, 0))])
play("losses in a storm", [peril(per_year=3, storm=storm(MANY // 3, 1e7))])
play("days of payment on a loss",
     [peril(per_year=3, storm=storm(MANY // 3, 0), delay_days={"kind": "uniform", "min": 0, "max": 1e8})],
     [plan(layers=[layer(limit=MANY)])])
play("perils", [peril(str(i)) for i in range(MANY)])
play("layers", plans=[plan(layers=[layer(str(i), attachment=i) for i in range(MANY)])])
play("plans", plans=[plan(str(i)) for i in range(MANY)])
play("years", years=MANY)

# A working layer with no real limit on its reinstatements, which every claim uses one of.
row = play("reinstatements", [peril(per_year=MANY)],
           [plan(layers=[layer(reinstatement_percents=[100] * 2 * MANY)])])
assert Decimal(row["claims"]) > MANY * 0.99
assert row["claims"] == row["recovered"] == row["reinstatements"], row

# Layers that name their perils, or are per claim.
play("perils in a layer", [peril(str(i)) for i in range(MANY)],
     [plan(layers=[layer(perils=[str(i) for i in range(MANY)])])])
play("layers side by side", [peril(str(i), per_year=0 if i else 9) for i in range(MANY)],
     [plan(layers=[layer(str(i), perils=[str(i)], per_claim=i % 2 == 0) for i in range(MANY)])])
play("claims that a per-claim layer pays", [peril(per_year=3, storm=storm(MANY // 3, 1e4))],
     [plan(layers=[layer(per_claim=True, yearly_deductible=9, reinstatement_percents=[100] * MANY)])])
