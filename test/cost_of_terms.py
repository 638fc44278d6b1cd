#!/usr/bin/env python3
"""Checks that a layer's terms cost time and memory as they're read, and not again for each year."""
from large_studies import bare_study, cost, expect_little_more_time, layer, peril, plan, second_example, storm


def scenarios(is_named):
    """Splits Hurricane into 10,000 scenarios, and tries Tower with ten hours clauses."""
    study = second_example(years=2000)
    hurricane, tower = study["perils"].pop(0), study["plans"][0]
    names = [f"Hurricane scenario {i}" for i in range(10_000)]
    study["perils"] += [{**hurricane, "name": name, "per_year": 0.00007} for name in names]
    if is_named:
        tower["layers"] = [{**layer, "perils": names} for layer in tower["layers"]]
    study["plans"] = [{**tower, "name": f"{hours} hours", "hours_clause": hours} for hours in range(72, 82)]
    return study


named = cost(scenarios(True))
expect_little_more_time("naming 10,000 scenarios", cost(scenarios(False)), named)
assert named.megabytes < 300, named


def with_terms(years, plan_name="Plan", **terms):
    perils = [peril(per_year=9)] + [peril(name, per_year=0, storm=storm(1, 1)) for name in RARE]
    plans = [plan(f"{plan_name} {i}", [layer(per_claim=i == 0, **terms)]) for i in range(2)]
    return bare_study(years, perils, plans)


# These are all the parts of a plan that can be of any length, apart from its list of layers.
RARE = [str(i) for i in range(5000)]
LONG_TERMS = {
    "a long list of perils": {"perils": ["Fire", *RARE]},
    "a long list of reinstatements": {"reinstatement_percents": [100] * 100_000},
    "a layer's long name": {"name": "n" * 1_000_000},
    "a plan's long name": {"plan_name": "n" * 1_000_000},
}

plain = cost(with_terms(3000))
for what, terms in LONG_TERMS.items():
    once, often = cost(with_terms(1, **terms)), cost(with_terms(3000, **terms))
    assert often.megabytes < once.megabytes + plain.megabytes + 50, f"{what}: {once} grew to {often}"
    expect_little_more_time(what, plain, often)
