#!/usr/bin/env python3
"""Checks that layers add little time for the claims that they don't cover."""
from itertools import product

from large_studies import (bare_study, cost, expect_little_more_time, fixed, layer, peril, plan,
                           second_example, storm)


def sites(is_covered):
    """Adds 500 sites that seldom burn, each with its own per-claim layer."""
    study = second_example(years=1000)
    fire, layers = study["perils"][2], study["plans"][2]["layers"]
    for name in (f"Site {i}" for i in range(500)):
        study["perils"].append({**fire, "name": name, "per_year": 0.01})
        if is_covered:
            layers.append({**layers[0], "name": name, "perils": [name]})
    return study


def regions(is_covered):
    """Adds ten hurricane regions with four per-loss layers each, among many small claims."""
    study = second_example(years=200)
    study["perils"][3]["per_year"] = 10_000
    names = [f"Region {i}" for i in range(10)]
    study["perils"] += [{**study["perils"][0], "name": name} for name in names]
    for each_plan in study["plans"]:
        layers = each_plan["layers"]
        layers[:] = [{"perils": ["Hurricane", "Winter gale"], **old} for old in layers]
        if is_covered:
            layers += [{**layers[-1], "name": f"{name} {i}", "perils": [name], "attachment": i * 10**7,
                        "limit": 10**7} for name in names for i in range(1, 5)]
    return study


expect_little_more_time("layers for 500 sites", cost(sites(False)), cost(sites(True)))
expect_little_more_time("layers for ten regions", cost(regions(False)), cost(regions(True)))

# Each of these gives a year much to look at, beside the few fires that the layers are for.
CROWDS = {
    "unrelated claims": (5, [peril("Crowd", per_year=100_000)]),
    "claims in storms": (20, [peril("Crowd", per_year=5, storm=storm(20_000, 0))]),
    "perils that don't happen": (500, [peril(str(i), per_year=0) for i in range(5000)]),
}
MISSES = {"are for another peril": {"perils": ["Fire"]}, "attach too high": {}}


def crowded(years, crowd, layers):
    fire = peril(per_year=3, size=fixed(2e6))
    return bare_study(years, [fire, *crowd], [plan(str(i), layers) for i in range(30)])


for (what, (years, crowd)), command in product(CROWDS.items(), [["compare"], ["replay", "1"]]):
    bare = cost(crowded(years, crowd, []), *command)
    for (why, terms), per_claim in product(MISSES.items(), [False, True]):
        layers = [layer(str(i), attachment=10**6 + i, per_claim=per_claim, **terms) for i in range(100)]
        expect_little_more_time(f"{command[0]}, {what}, layers that {why}, per claim: {per_claim}",
                                bare, cost(crowded(years, crowd, layers), *command))
