"""Builds and runs studies that are very large in one way, for the growth scripts."""
import csv
import json
import os
import subprocess
from decimal import Decimal

# Work that grows with the square of this takes many minutes, and other work about a second.
MANY = 300_000
SECONDS = 60


def fixed(value):
    return {"kind": "fixed", "value": value}


def peril(name="Fire", per_year=1, **fields):
    return {"name": name, "per_year": per_year, "size": fixed(1), "delay_days": fixed(0), **fields}


def storm(claims, hours):
    return {"claims": fixed(claims), "hours": fixed(hours)}


def layer(name="All", attachment=0, limit=1, **fields):
    return {"name": name, "attachment": attachment, "limit": limit, "premium": 1, **fields}


def plan(name="Plan", layers=(layer(),)):
    return {"name": name, "layers": layers, "hours_clause": 1}


def run(command, *arguments):
    return subprocess.check_output([os.environ["PROGRAM"], command, "study.json", *arguments],
                                   text=True, timeout=SECONDS)


def play(what, perils=(peril(per_year=9),), plans=(plan(),), years=1):
    """Runs every command, and returns the first row of `years`."""
    print("many", what, flush=True)
    with open("study.json", "w") as file:
        json.dump({"years": years, "insurer": {"opening_funds": 0, "yearly_income": 0},
                   "perils": perils, "plans": plans}, file)
    run("compare")
    run("replay", "1", "--plan", plans[0]["name"])
    run("claims", "1")
    rows = list(csv.DictReader(run("years").splitlines()))
    assert len(rows) == years * len(plans) and Decimal(rows[0]["recovered"]) > 0, rows[0]
    return rows[0]
