"""Builds and runs studies that are very large in one way, for the scripts on growth and cost."""
import csv
import json
import os
import subprocess
from collections import namedtuple
from decimal import Decimal

# Work that grows with the square of this takes many minutes, and other work about a second.
MANY = 300_000
SECONDS = 60

# These are seconds of processor time, which a busy machine changes far less than the clock's.
Cost = namedtuple("Cost", "seconds megabytes")


def fixed(value):
    return {"kind": "fixed", "value": value}


def peril(name="Fire", per_year=1, **fields):
    return {"name": name, "per_year": per_year, "size": fixed(1), "delay_days": fixed(0), **fields}


def storm(claims, hours):
    return {"claims": fixed(claims), "hours": fixed(hours)}


def layer(name="All", attachment=0, limit=1, **fields):
    return {"name": name, "attachment": attachment, "limit": limit, "premium": 1, **fields}


def plan(name="Plan", layers=(layer(),)):
    return {"name": name, "layers": layers, "hours_clause": 1}


def bare_study(years, perils, plans):
    """Its insurer has no funds and no income."""
    return {"years": years, "insurer": {"opening_funds": 0, "yearly_income": 0},
            "perils": perils, "plans": plans}


def save(study):
    with open("study.json", "w") as file:
        json.dump(study, file)


def run(command, *arguments):
    return subprocess.check_output([os.environ["PROGRAM"], command, "study.json", *arguments],
                                   text=True, timeout=SECONDS)


def play(what, perils=(peril(per_year=9),), plans=(plan(),), years=1):
    """Runs every command, and returns the first row of `years`."""
    print("many", what, flush=True)
    save(bare_study(years, perils, plans))
    run("compare")
    run("replay", "1", "--plan", plans[0]["name"])
    run("claims", "1")
    rows = list(csv.DictReader(run("years").splitlines()))
    assert len(rows) == years * len(plans) and Decimal(rows[0]["recovered"]) > 0, rows[0]
    return rows[0]


def second_example(**fields):
    with open(os.path.join(os.path.dirname(__file__), "../examples/programme.json")) as file:
        return {**json.load(file), **fields}


def cost(study, command="compare", *arguments):
    save(study)
    child = subprocess.Popen([os.environ["PROGRAM"], command, "study.json", *arguments],
                             stdout=subprocess.DEVNULL)
    _, status, usage = os.wait4(child.pid, 0)
    assert status == 0, status
    return Cost(round(usage.ru_utime + usage.ru_stime, 2), usage.ru_maxrss // 1024)


def expect_little_more_time(what, plain, loaded):
    print(f"{what}: {plain} without, and {loaded} with", flush=True)
    assert loaded.seconds < 2 * plain.seconds + 0.5, f"{what} took too long"
