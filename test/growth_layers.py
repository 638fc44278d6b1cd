#!/usr/bin/env python3
"""Does what growth.py does, for layers that name their perils or are per claim."""
from large_studies import MANY, layer, peril, plan, play, storm

play("perils in a layer", [peril(str(i)) for i in range(MANY)],
     [plan(layers=[layer(perils=[str(i) for i in range(MANY)])])])
play("layers side by side", [peril(str(i), per_year=0 if i else 9) for i in range(MANY)],
     [plan(layers=[layer(str(i), perils=[str(i)], per_claim=i % 2 == 0) for i in range(MANY)])])
play("claims that a per-claim layer pays", [peril(per_year=3, storm=storm(MANY // 3, 1e4))],
     [plan(layers=[layer(per_claim=True, yearly_deductible=9, reinstatement_percents=[100] * MANY)])])
