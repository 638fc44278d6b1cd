#!/usr/bin/env python3
"""Plays a study that's very large in one way, which has to take seconds and not minutes."""
import csv
import json
import os
import subprocess
from decimal import Decimal

# Work that grows with the square of this takes many minutes, and other work about a second.
MANY = 500_000
SECONDS = 60


def fixed(value):
    return {"kind": "fixed", "value": value}


def run(*arguments):
    return subprocess.check_output([os.environ["PROGRAM"], *arguments], text=True, timeout=SECONDS)


# A working layer with no real limit on its reinstatements, which every claim uses one of.
peril = {"name": "Fire", "per_year": MANY, "size": fixed(1), "delay_days": fixed(0)}
layer = {"name": "All", "attachment": 0, "limit": 1, "premium": 1, "reinstatement_percents": [100] * 2 * MANY}
with open("study.json", "w") as file:
    json.dump({"years": 1, "insurer": {"opening_funds": 0, "yearly_income": 0},
               "perils": [peril], "plans": [{"name": "Plan", "layers": [layer]}]}, file)

[row] = csv.DictReader(run("years", "study.json").splitlines())
assert Decimal(row["claims"]) > MANY * 0.99
assert row["claims"] == row["recovered"] == row["reinstatements"], row
