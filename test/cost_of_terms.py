#!/usr/bin/env python3
"""Checks that a layer's terms cost time and memory as they're read, and not again for each year."""
from large_studies import cost, expect_little_more_time, second_example


def scenarios(is_named):
    """Splits Hurricane into 10,000 scenarios, and tries Tower with ten hours clauses."""
    study = second_example(years=2000)
    hurricane, tower = study["perils"].pop(0), study["plans"][0]
    names = [f"Hurricane scenario {i}" for i in range(10_000)]
    study["perils"] += [{**hurricane, "name": name, "per_year": 0.00007} for name in names]
    if is_named:
        tower["layers"] = [{**layer, "perils": names} for layer in tower["layers"]]
    study["plans"] = [{**tower, "name": f"{hours} hours", "hours_clause": hours} for hours in range(72, 82)]
    return study


named = cost(scenarios(True))
expect_little_more_time("naming 10,000 scenarios", cost(scenarios(False)), named)
assert named.megabytes < 300, named
