#!/usr/bin/env python3
"""Runs each command on studies that are very large in one way. It has to take seconds, not minutes."""
import csv
import json
import os
import subprocess
from decimal import Decimal

# Work that grows with the square of this takes many minutes, and other work about a second.
MANY = 300_000
SECONDS = 60


def fixed(value):
    return {"kind": "fixed", "value": value}


def peril(name="Fire", per_year=1, **fields):
    return {"name": name, "per_year": per_year, "size": fixed(1), "delay_days": fixed(0), **fields}


def storm(claims, hours):
    return {"claims": fixed(claims), "hours": fixed(hours)}


def layer(name="All", attachment=0, limit=1, **fields):
    return {"name": name, "attachment": attachment, "limit": limit, "premium": 1, **fields}


def plan(name="Plan", layers=(layer(),)):
    return {"name": name, "layers": layers, "hours_clause": 1}


def run(command, *arguments):
    return subprocess.check_output([os.environ["PROGRAM"], command, "study.json", *arguments],
                                   text=True, timeout=SECONDS)


def play(what, perils=(peril(per_year=9),), plans=(plan(),), years=1):
    """Runs every command, and returns the first row of `years`."""
    print("many", what, flush=True)
    with open("study.json", "w") as file:
        json.dump({"years": years, "insurer": {"opening_funds": 0, "yearly_income": 0},
                   "perils": perils, "plans": plans}, file)
    run("compare")
    run("replay", "1", "--plan", plans[0]["name"])
    run("claims", "1")
    rows = list(csv.DictReader(run("years").splitlines()))
    assert len(rows) == years * len(plans) and Decimal(rows[0]["recovered"]) > 0, rows[0]
    return rows[0]


play("storms", [peril(per_year=MANY, storm=storm(1, 0))])
play("losses in a storm", [peril(per_year=3, storm=storm(MANY // 3, 1e7))])
play("days of payment on a loss",
     [peril(per_year=3, storm=storm(MANY // 3, 0), delay_days={"kind": "uniform", "min": 0, "max": 1e8})],
     [plan(layers=[layer(limit=MANY)])])
play("perils", [peril(str(i)) for i in range(MANY)])
play("layers", plans=[plan(layers=[layer(str(i), attachment=i) for i in range(MANY)])])
play("perils in a layer", [peril(str(i)) for i in range(MANY)],
     [plan(layers=[layer(perils=[str(i) for i in range(MANY)])])])
play("layers side by side", [peril(str(i), per_year=0 if i else 9) for i in range(MANY)],
     [plan(layers=[layer(str(i), perils=[str(i)], per_claim=i % 2 == 0) for i in range(MANY)])])
play("claims that a per-claim layer pays", [peril(per_year=3, storm=storm(MANY // 3, 1e4))],
     [plan(layers=[layer(per_claim=True, yearly_deductible=9, reinstatement_percents=[100] * MANY)])])
play("plans", plans=[plan(str(i)) for i in range(MANY)])
play("years", years=MANY)

# A working layer with no real limit on its reinstatements, which every claim uses one of.
row = play("reinstatements", [peril(per_year=MANY)],
           [plan(layers=[layer(reinstatement_percents=[100] * 2 * MANY)])])
assert Decimal(row["claims"]) > MANY * 0.99
assert row["claims"] == row["recovered"] == row["reinstatements"], row
